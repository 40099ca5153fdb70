// Opens the built site in Chromium, and runs code in it through the DevTools protocol.
import { spawn } from "node:child_process";
import { once } from "node:events";
import { mkdtemp, readFile, rm } from "node:fs/promises";
import { createServer } from "node:http";
import { tmpdir } from "node:os";
import { extname, join } from "node:path";

const contentTypes = { ".html": "text/html", ".css": "text/css", ".js": "text/javascript" };

// Gives `use` a tab. Its `load` opens the page afresh, with `preload` run first, and its `run`
// calls a function there. Its `send` takes any command of the protocol.
export async function withBrowser(preload, use) {
  const server = await serve(process.env.SITE);
  const profile = await mkdtemp(join(tmpdir(), "theremin-"));

  // It loads only our own site, and its sandbox can't start in a container.
  const chromium = spawn(
    process.env.CHROME_PATH ?? process.env.CHROME ?? "chromium",
    ["--headless", "--no-sandbox", "--remote-debugging-pipe", `--user-data-dir=${profile}`],
    { stdio: ["ignore", "ignore", "ignore", "pipe", "pipe"], timeout: 300_000 },
  );

  const closed = once(chromium, "close");
  const { send, next } = connect(chromium, closed);
  try {
    const { targetId } = await send("Target.createTarget", { url: "about:blank" });
    const { sessionId } = await send("Target.attachToTarget", { targetId, flatten: true });
    const page = (method, params) => send(method, params, sessionId);
    await page("Page.enable");
    await page("Page.addScriptToEvaluateOnNewDocument", { source: preload });
    const url = `http://127.0.0.1:${server.address().port}/`;
    await use({
      send: page,
      load: () => Promise.all([next("Page.loadEventFired"), page("Page.navigate", { url })]),
      async run(steps, argument) {
        const reply = await page("Runtime.evaluate", {
          expression: `(${steps})(${JSON.stringify(argument)})`,
          awaitPromise: true,
          returnByValue: true,
        });

        if (reply.exceptionDetails) throw new Error(reply.result.description);
        return reply.result.value;
      },
    });
  } finally {
    chromium.kill();
    server.close();
    await closed;
    await rm(profile, { recursive: true, force: true, maxRetries: 10 });
  }
}

async function serve(folder) {
  const server = createServer(async (request, response) => {
    const path = join(folder, request.url === "/" ? "index.html" : request.url);
    const body = await readFile(path).catch(() => null);
    const type = contentTypes[extname(path)] ?? "application/octet-stream";
    response.writeHead(body ? 200 : 404, { "content-type": type }).end(body);
  });

  await once(server.listen(0, "127.0.0.1"), "listening");
  return server;
}

// Each message is JSON, and ends with a zero byte. A reply has an id, and an event has a method.
function connect(chromium, closed) {
  const waiting = new Map();
  let unread = "";
  let lastId = 0;
  chromium.stdio[4].setEncoding("utf8").on("data", (text) => {
    const parts = (unread + text).split("\0");
    unread = parts.pop();
    for (const message of parts.map((part) => JSON.parse(part))) {
      waiting.get(message.id ?? message.method)?.(message);
    }
  });

  async function next(key) {
    const arrival = new Promise((resolve) => waiting.set(key, resolve));
    const message = await Promise.race([arrival, closed.then(() => ({ error: "Chromium quit" }))]);
    if (message.error) throw new Error(JSON.stringify(message.error));
    return message.result;
  }

  function send(method, params, sessionId) {
    chromium.stdio[3].write(JSON.stringify({ id: ++lastId, method, params, sessionId }) + "\0");
    return next(lastId);
  }

  return { send, next };
}
