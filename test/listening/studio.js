// Runs in the page before it loads, to play it and capture what would reach the speakers.
//
// The page gets an offline audio context, whose clock also drives the frames and the page's own
// clock. So what it captures is the same on a slow machine as on a fast one.
const studio = (() => {
  let context, makeContext;
  let frameCallbacks = new Map();
  let lastFrameId = 0;
  let now = 0;

  performance.now = () => now * 1000;

  window.AudioContext = function () {
    return (context = makeContext());
  };

  window.requestAnimationFrame = (callback) => {
    frameCallbacks.set(++lastFrameId, callback);
    return lastFrameId;
  };

  window.cancelAnimationFrame = (id) => frameCallbacks.delete(id);

  const settle = () => scheduler.postTask(() => {});

  function find(selector, text) {
    const found = [...document.querySelectorAll(selector)].find((it) => it.textContent === text);
    if (!found) throw new Error(`the page has no ${selector} that says ${text}`);
    return found;
  }

  async function choose(text) {
    const option = find("option", text);
    option.selected = true;
    option.parentElement.dispatchEvent(new Event("change", { bubbles: true }));
    await settle();
  }

  // Points this many cents above the line that's labeled with the note. The field spans 2700.
  function point(type, note, cents = 0) {
    const box = document.querySelector("#field").getBoundingClientRect();
    const line = (find(".line", note).getBoundingClientRect().top - box.top) / box.height;
    pointAt(type, 0.7, line - cents / 2700);
  }

  // Points at these fractions of the field's width and height.
  function pointAt(type, across, down) {
    const field = document.querySelector("#field");
    const box = field.getBoundingClientRect();
    const [clientX, clientY] = [box.left + box.width * across, box.top + box.height * down];
    const pointer = { pointerId: 1, pointerType: "mouse", isPrimary: true, bubbles: true };
    field.dispatchEvent(new PointerEvent(type, { ...pointer, clientX, clientY }));
  }

  async function forgive(percent) {
    while (!document.querySelector("#forgiveness")) await settle();
    const slider = document.querySelector("#forgiveness");
    slider.value = percent;
    slider.dispatchEvent(new Event("input", { bubbles: true }));
  }

  const click = (text) => find("button", text).click();
  const flip = (text) => find("label", text).control.click();

  // Returns a function that cuts a stretch from the left ear, or from the right if it's given a 1.
  function cutter(sound) {
    const at = (time) => Math.round(time * sound.sampleRate);
    return (from, to, side = 0) => sound.getChannelData(side).subarray(at(from), at(to));
  }

  // `play` is given the time of each frame, and has to start the sound at 0.
  async function capture({ key, scale, voice, seconds, rate, framesASecond = 60 }, play) {
    while (!document.querySelector("#field")) await settle();
    await choose(key);
    await choose(scale);
    click(voice);
    makeContext = () => {
      const offline = new OfflineAudioContext(2, seconds * rate, rate);
      return Object.defineProperty(offline, "state", { value: "running" });
    };

    play(0);
    await settle();
    let rendering;
    for (let frame = 1; frame < seconds * framesASecond; frame++) {
      const time = frame / framesASecond;
      const paused = context.suspend(time);
      if (rendering) context.resume();
      rendering ??= context.startRendering();
      await paused;
      now = time;
      play(time);
      const due = frameCallbacks;
      frameCallbacks = new Map();
      due.forEach((callback) => callback(time * 1000));
      await settle();
    }

    context.resume();
    return cutter(await rendering);
  }

  // Presses Save sound, and has the browser's own decoder read the file in place of downloading it.
  async function save() {
    HTMLAnchorElement.prototype.click = () => {};
    const file = await new Promise((resolve) => {
      URL.createObjectURL = (blob) => (resolve(blob), "about:blank");
      click("Save sound");
    });

    const decoder = new OfflineAudioContext(2, 1, 44100);
    const sound = await decoder.decodeAudioData(await file.arrayBuffer());
    return { seconds: sound.duration, cut: cutter(sound) };
  }

  return { capture, choose, click, flip, forgive, point, pointAt, save };
})();
