#!/usr/bin/env node
// Records takes on the built page in Chromium, and measures the sound that comes out.
import { readFileSync } from "node:fs";
import { withBrowser } from "./listening/browser.mjs";

// The echo rings at some pitches. These are each voice's loudest, from its response at every cent,
// and then the top of the instrument, where Singer's resonance is strongest.
const loudest = [
  { voice: "Classic", rate: 44100, pitch: 8151 },
  { voice: "Classic", rate: 48000, pitch: 7921 },
  { voice: "Glass", rate: 48000, pitch: 7770 },
  { voice: "Singer", rate: 44100, pitch: 7654 },
  { voice: "Singer", rate: 48000, pitch: 7801 },
  { voice: "Bowed", rate: 44100, pitch: 7137 },
  { voice: "Singer", rate: 48000, pitch: 8795 },
];

// The functions up to `expectNear` run in the page.

// Records a note at the right edge, plays the take alone, and then adds the hand and the drone.
async function playLoudly(take) {
  const slider = document.querySelector("#forgiveness");
  slider.value = 0;
  slider.dispatchEvent(new Event("input", { bubbles: true }));

  // In E♭, the top of the field is 8850 cents.
  const touch = (type) => studio.pointAt(type, 1, (8850 - take.pitch) / 2700);
  const steps = {
    0: () => (studio.click("Record"), touch("pointerdown")),
    1.5: () => (studio.click("Stop"), touch("pointerup")),
    3: () => studio.click("Play take"),
    5: () => document.querySelector("[aria-label=Drone]").click(),
    7: () => (studio.click("Play take"), touch("pointerdown")),
  };

  const settings = { ...take, key: "E♭", scale: "Chromatic", seconds: 8.5, framesASecond: 10 };
  const cut = await studio.record(settings, (time) => steps[time]?.());
  const peak = (from, to) => Math.max(ear.peak(cut(from, to, 0)), ear.peak(cut(from, to, 1)));
  return {
    hertz: ear.hertz(cut(4.3, 4.4), take.rate),
    hand: peak(0, 3),
    replayed: peak(3, 5),
    drone: peak(6.5, 7),
    together: peak(7, 8.5),
  };
}

function expectNear(what, found, wanted, tolerance) {
  expect(Math.abs(found - wanted) <= tolerance, `${what} is ${found}, and should be ${wanted}`);
}

function expect(holds, complaint) {
  if (holds) return;
  console.error(complaint);
  process.exitCode = 1;
}

const cents = (hertz) => 6900 + 1200 * Math.log2(hertz / 440);

const preload = ["studio.js", "ear.js"]
  .map((name) => readFileSync(new URL(`listening/${name}`, import.meta.url), "utf8"))
  .join("\n");

await withBrowser(preload, async (evaluate) => {
  const perform = (steps, take) => evaluate(`(${steps})(${JSON.stringify(take)})`);
  for (const take of loudest) {
    const name = `${take.voice} at ${take.pitch}`;
    const { hertz, hand, replayed, drone, together } = await perform(playLoudly, take);
    expectNear(`${name}: the take's pitch`, cents(hertz), take.pitch, 1);
    expectNear(`${name}: the take's share of the hand's peak`, replayed / hand, 1, 0.03);

    // The waves can meet in any phase, so their peaks have to fit even if they all coincide.
    const worst = Math.max(hand + replayed + drone, together);
    expect(hand > 0.2 && drone > 0.02 && worst < 0.9, `${name}: the peaks come to ${worst}`);
  }
});
