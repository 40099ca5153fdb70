// Runs in the page before it loads, to play it and record what would reach the speakers.
//
// The page gets an offline audio context, whose clock also drives the frames. So a recording is the
// same on a slow machine as on a fast one.
const studio = (() => {
  let context, makeContext;
  let frameCallbacks = new Map();
  let lastFrameId = 0;

  window.AudioContext = function () {
    return (context = makeContext());
  };

  window.requestAnimationFrame = (callback) => {
    frameCallbacks.set(++lastFrameId, callback);
    return lastFrameId;
  };

  window.cancelAnimationFrame = (id) => frameCallbacks.delete(id);

  const settle = () => scheduler.postTask(() => {});

  function find(selector, text) {
    const found = [...document.querySelectorAll(selector)].find((it) => it.textContent === text);
    if (!found) throw new Error(`the page has no ${selector} that says ${text}`);
    return found;
  }

  async function choose(text) {
    const option = find("option", text);
    option.selected = true;
    option.parentElement.dispatchEvent(new Event("change", { bubbles: true }));
    await settle();
  }

  // Points this many cents above the line that's labeled with the note. The field spans 2700.
  function point(type, note, cents = 0) {
    const field = document.querySelector("#field");
    const box = field.getBoundingClientRect();
    const clientX = box.left + box.width * 0.7;
    const clientY = find(".line", note).getBoundingClientRect().top - (box.height * cents) / 2700;
    const pointer = { pointerId: 1, pointerType: "mouse", isPrimary: true, bubbles: true };
    field.dispatchEvent(new PointerEvent(type, { ...pointer, clientX, clientY }));
  }

  // `play` is given the time of each frame, and has to start the sound at 0. Returns the left ear.
  async function record({ key, scale, voice, seconds, rate, framesASecond = 60 }, play) {
    while (!document.querySelector("#field")) await settle();
    await choose(key);
    await choose(scale);
    find("button", voice).click();
    makeContext = () => {
      const offline = new OfflineAudioContext(2, seconds * rate, rate);
      return Object.defineProperty(offline, "state", { value: "running" });
    };

    play(0);
    await settle();
    let rendering;
    for (let frame = 1; frame < seconds * framesASecond; frame++) {
      const time = frame / framesASecond;
      const paused = context.suspend(time);
      if (rendering) context.resume();
      rendering ??= context.startRendering();
      await paused;
      play(time);
      const due = frameCallbacks;
      frameCallbacks = new Map();
      due.forEach((callback) => callback(time * 1000));
      await settle();
    }

    context.resume();
    const samples = (await rendering).getChannelData(0);
    return (from, to) => samples.subarray(Math.round(from * rate), Math.round(to * rate));
  }

  return { point, record };
})();
