// What the scripts share: a way to run their steps in the page, and checks of what they find.
import { readFileSync } from "node:fs";
import { withBrowser } from "./browser.mjs";

export const voices = ["Classic", "Glass", "Singer", "Bowed"];
export const usual = { key: "C", scale: "Major pentatonic", voice: "Classic" };

// Gives `use` a function that runs `steps(setup)` in a newly loaded page, where it can use `studio`
// and `ear` but nothing else from its own file.
export function withStudio(use) {
  const preload = ["studio.js", "ear.js"]
    .map((name) => readFileSync(new URL(name, import.meta.url), "utf8"))
    .join("\n");

  return withBrowser(preload, (tab) => {
    return use(async (steps, setup) => {
      await tab.load();
      return tab.run(steps, setup);
    });
  });
}

// A failed check fails the script, but lets the others run.
export function expect(holds, complaint) {
  if (holds) return;
  console.error(complaint);
  process.exitCode = 1;
}

export function expectNear(what, found, wanted, tolerance) {
  expect(Math.abs(found - wanted) <= tolerance, `${what} is ${found}, and should be ${wanted}`);
}

export const centsAbove = (base, hertz) => 1200 * Math.log2(hertz / base);
