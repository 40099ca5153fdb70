#!/usr/bin/env node
// Gives the built page two mishaps that a page test can't cause: a window that loses the focus
// while it stays in view, and a browser that can't make the sound file.
import { withBrowser } from "./listening/browser.mjs";
import { expect, usual, withStudio } from "./listening/session.mjs";

// The next three functions run in the page.

// Records 6540 for a second, and never lifts the pointer.
async function loseFocus(setup) {
  await studio.capture({ ...setup, seconds: 1.5 }, (time) => {
    if (time === 0) (studio.click("Record"), studio.pointAt("pointerdown", 0.5, 2010 / 2700));
    if (time === 1) dispatchEvent(new Event("blur"));
  });

  const texts = (selector) => [...document.querySelectorAll(selector)].map((it) => it.textContent);
  return {
    tab: document.visibilityState,
    reading: texts(".reading strong"),
    take: texts(".deck .state"),
    storedTicks: JSON.parse(localStorage.getItem("take"))?.ticks.length,
    notes: texts("#notes b, #notes small"),
  };
}

// Waits for an element that has these words in it, and returns its box once it has stopped moving.
async function boxOf({ selector, words = "" }) {
  let before;
  for (let tries = 0; tries < 200; tries++) {
    const all = [...document.querySelectorAll(selector)];
    const found = all.find((it) => it.textContent.includes(words));
    const box = JSON.stringify(found?.getBoundingClientRect());
    if (box && box === before) return JSON.parse(box);
    before = box;
    for (let frame = 0; frame < 5; frame++) await new Promise(requestAnimationFrame);
  }

  throw new Error(`the page has no ${selector} that says ${words}`);
}

function takeKept() {
  return [document.querySelector(".deck .state").textContent, localStorage.getItem("take")];
}

function expectSame(what, found, wanted) {
  const [is, should] = [found, wanted].map((it) => JSON.stringify(it));
  expect(is === should, `${what} is ${is}, and should be ${should}`);
}

const overlap = (a, b) =>
  a.left < b.right && b.left < a.right && a.top < b.bottom && b.top < a.bottom;

async function touch(tab, target, meanwhile = () => {}) {
  const box = await tab.run(boxOf, target);
  const finger = { x: box.x + box.width / 2, y: box.y + box.height / 4 };
  await tab.send("Input.dispatchTouchEvent", { type: "touchStart", touchPoints: [finger] });
  await meanwhile();
  await tab.send("Input.dispatchTouchEvent", { type: "touchEnd", touchPoints: [] });
}

await withStudio(async (perform) => {
  const page = await perform(loseFocus, { ...usual, rate: 44100 });
  expectSame("After losing the focus, the page", page, {
    tab: "visible",
    reading: ["Silent"],
    take: ["1.0 seconds in C major pentatonic"],
    storedTicks: 100,
    notes: ["E4", "+140¢"],
  });
});

const failings = {
  "With no offline audio": "delete window.OfflineAudioContext",
  "When rendering fails":
    "OfflineAudioContext.prototype.startRendering = () => Promise.reject(new Error('no memory'))",
};

for (const [name, preload] of Object.entries(failings)) {
  await withBrowser(preload, async (tab) => {
    const phone = { width: 375, height: 629, deviceScaleFactor: 1, mobile: true };
    await tab.send("Emulation.setDeviceMetricsOverride", phone);
    await tab.send("Emulation.setTouchEmulationEnabled", { enabled: true });
    await tab.load();
    const button = (words) => ({ selector: ".deck button", words });
    await touch(tab, button("Record"));
    await touch(tab, { selector: "#field" }, () => tab.run(boxOf, { selector: "#notes li" }));
    await touch(tab, button("Stop"));
    await tab.run(boxOf, { selector: ".deck .state", words: "seconds in C major pentatonic" });
    const recorded = await tab.run(takeKept);

    await touch(tab, button("Save sound"));
    const words = "This browser couldn't make the sound file.";
    const notice = await tab.run(boxOf, { selector: ".toast", words });
    const isInView =
      0 <= notice.left && notice.right <= 375 && 0 <= notice.top && notice.bottom <= 629;
    expect(isInView, `${name}, the notice is out of view, at ${JSON.stringify(notice)}`);
    for (const selector of [".deck .buttons", "#field"]) {
      const box = await tab.run(boxOf, { selector });
      expect(!overlap(notice, box), `${name}, the notice covers ${selector}`);
    }

    expect(recorded[1] !== null, `${name}, no take was stored`);
    expectSame(`${name}, the take`, await tab.run(takeKept), recorded);
  });
}
