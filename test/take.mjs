#!/usr/bin/env node
// Records takes on the built page in Chromium, and measures the sound that comes out.
import { centsAbove, expect, expectNear, usual, voices, withStudio } from "./listening/session.mjs";

// The echo rings at some pitches. These are each voice's loudest, from its response at every cent,
// and then the top of the instrument, where Singer's resonance is strongest.
const loudest = [
  { voice: "Classic", rate: 44100, pitch: 8151 },
  { voice: "Classic", rate: 48000, pitch: 7921 },
  { voice: "Glass", rate: 48000, pitch: 7770 },
  { voice: "Singer", rate: 44100, pitch: 7654 },
  { voice: "Singer", rate: 48000, pitch: 7801 },
  { voice: "Bowed", rate: 44100, pitch: 7137 },
  { voice: "Singer", rate: 48000, pitch: 8795 },
];

// The functions up to `cents` run in the page.

// Records a note at the right edge, plays the take alone, and then adds the hand and the drone.
async function playLoudly(setup) {
  await studio.forgive(0);

  // In E♭, the top of the field is 8850 cents.
  const touch = (type) => studio.pointAt(type, 1, (8850 - setup.pitch) / 2700);
  const steps = {
    0: () => (studio.click("Record"), touch("pointerdown")),
    1.5: () => (studio.click("Stop"), touch("pointerup")),
    3: () => studio.click("Play take"),
    5: () => document.querySelector("[aria-label=Drone]").click(),
    7: () => (studio.click("Play take"), touch("pointerdown")),
  };

  const settings = { ...setup, key: "E♭", scale: "Chromatic", seconds: 8.5, framesASecond: 10 };
  const cut = await studio.capture(settings, (time) => steps[time]?.());
  const peak = (from, to) => Math.max(ear.peak(cut(from, to, 0)), ear.peak(cut(from, to, 1)));
  return {
    hertz: ear.hertz(cut(4.3, 4.4), setup.rate),
    hand: peak(0, 3),
    replayed: peak(3, 5),
    drone: peak(6.5, 7),
    together: peak(7, 8.5),
  };
}

// Records three seconds of an A that's 40 cents sharp over the drone, and saves it in D and Glass.
async function saveNote(setup) {
  await studio.forgive(100);
  const live = await studio.capture({ ...setup, seconds: 3.2 }, (time) => {
    if (time === 0) {
      document.querySelector("[aria-label=Drone]").click();
      studio.click("Record");
      studio.point("pointerdown", "A4", 40);
    }

    if (time === 3) studio.click("Stop");
  });

  await studio.choose("D");
  studio.click("Glass");
  const { seconds, cut } = await studio.save();
  const strengths = (from) => [130.8, 440, 880].map((it) => ear.strength(from(2, 3), 44100, it));
  return {
    seconds,
    hertz: ear.hertz(cut(2, 3), 44100),
    live: strengths(live),
    saved: strengths(cut),
    end: ear.peak(cut(seconds - 0.05, seconds)),
  };
}

// Records three seconds of an A that's 40 cents sharp, and flips Unaided on and off as it plays
// again. Then it saves the take both ways, and flips the switch while each file is being made.
async function compareUnaided(setup) {
  // The echo would mix in earlier pitches, so the room is left unplugged.
  ConvolverNode.prototype.connect = (destination) => destination;
  await studio.forgive(100);
  const touch = (type) => studio.pointAt(type, 0.7, (8550 - 6940) / 2700);
  const steps = {
    0: () => (studio.click("Record"), touch("pointerdown")),
    3: () => (studio.click("Stop"), touch("pointerup")),
    3.5: () => studio.click("Play take"),
    4.5: () => studio.flip("Unaided"),
    5.5: () => studio.flip("Unaided"),
  };

  const settings = { ...setup, seconds: 6.6, framesASecond: 20 };
  const live = await studio.capture(settings, (time) => steps[time]?.());
  const files = [];
  for (const _ of ["aided", "unaided"]) {
    const saving = studio.save();
    studio.flip("Unaided");
    const { seconds, cut } = await saving;
    files.push({ seconds, hertz: ear.hertz(cut(2, 3), 44100) });
  }

  return { files, live: [4.3, 4.7, 5.7].map((time) => ear.hertz(live(time, time + 0.1), 44100)) };
}

// Plays a note, a rest and a swelling slide that changes voice. Measures the page and the file.
async function savePhrase(setup) {
  // The echo would mix in earlier pitches, so the room is left unplugged.
  ConvolverNode.prototype.connect = (destination) => destination;
  const live = await studio.capture({ ...setup, seconds: 3.2 }, (time) => {
    if (time === 0) (studio.click("Record"), studio.point("pointerdown", "E4", 140));
    if (time === 1) studio.point("pointerup", "E4", 140);
    if (time >= 1.5 && time <= 2.5) {
      const type = { 1.5: "pointerdown", 2.5: "pointerup" }[time] ?? "pointermove";
      studio.pointAt(type, time - 1.5, (2550 - 1200 * (time - 1.5)) / 2700);
    }

    if (time === 2) studio.click("Glass");
    if (time === 3) studio.click("Stop");
  });

  const { cut } = await studio.save();
  const measure = (from, time) => {
    const samples = from(time, time + 0.02);
    const hertz = ear.hertz(samples, 44100);
    const [first, second] = [1, 2].map((it) => ear.strength(samples, 44100, it * hertz));
    const level = 20 * Math.log10(ear.peak(samples));
    return { pitch: 1200 * Math.log2(hertz), level, overtone: second / first };
  };

  const times = [0.1, 0.3, 0.9, 1.1, 1.7, 1.9, 2.1, 2.4, 2.6];
  return times.map((time) => ({
    time,
    live: [-0.05, 0.05].map((slack) => measure(live, time + slack)),
    saved: measure(cut, time),
  }));
}

// Stores a minute that leaps about at full loudness in every voice, as another tab might.
async function saveLongest(voices) {
  await studio.forgive(100);
  const ticks = Array.from({ length: 6000 }, (_, at) => ({
    pitch: at < 3000 ? 5105 + ((Math.floor(at / 40) * 1543) % 3690) : 7600 + (at % 1195),
    correction: 0,
    loudness: 100,
    voice: voices[Math.floor(at / 170) % 4].toLowerCase(),
    begins_sound: at === 0,
  }));

  localStorage.setItem("take", JSON.stringify({ scale: {}, ticks }));
  dispatchEvent(new StorageEvent("storage", { key: "take", storageArea: localStorage }));
  while (!document.body.textContent.includes("60.0 seconds")) await new Promise(setTimeout);
  const began = Date.now();
  const { seconds, cut } = await studio.save();
  const waited = (Date.now() - began) / 1000;
  const peak = Math.max(...[0, 1].map((side) => ear.peak(cut(0, seconds, side))));
  return { seconds, waited, peak };
}

const cents = (hertz) => 6900 + centsAbove(440, hertz);

await withStudio(async (perform) => {
  for (const setup of loudest) {
    const name = `${setup.voice} at ${setup.pitch}`;
    const { hertz, hand, replayed, drone, together } = await perform(playLoudly, setup);
    expectNear(`${name}: the take's pitch`, cents(hertz), setup.pitch, 1);
    expectNear(`${name}: the take's share of the hand's peak`, replayed / hand, 1, 0.03);

    // The waves can meet in any phase, so their peaks have to fit even if they all coincide.
    const worst = Math.max(hand + replayed + drone, together);
    expect(hand > 0.2 && drone > 0.02 && worst < 0.9, `${name}: the peaks come to ${worst}`);
  }

  const atFileRate = { ...usual, rate: 44100 };
  const note = await perform(saveNote, atFileRate);
  expectNear("The file's length", note.seconds, 5.6, 0.01);
  expectNear("The file's pitch", cents(note.hertz), 6900, 2);
  expect(note.live[0] > 0.005, "The page has no drone");
  expect(note.saved[0] < 0.00001, "The file has the drone");
  for (const harmonic of [1, 2]) {
    const share = note.saved[harmonic] / note.live[harmonic];
    expectNear(`The file's share of harmonic ${harmonic}`, share, 1, 0.02);
  }

  expect(note.end < 0.001, `The file ends at a level of ${note.end}`);

  const compared = await perform(compareUnaided, atFileRate);
  for (const [at, pitch] of [6900, 6940, 6900].entries()) {
    expectNear(`After ${at} flips, the take's pitch`, cents(compared.live[at]), pitch, 1);
  }

  const [aided, unaided] = compared.files;
  expectNear("The aided file's pitch", cents(aided.hertz), cents(440), 2);
  expectNear("The unaided file's pitch", cents(unaided.hertz), cents(450.3), 2);
  expectNear("The unaided file's length", unaided.seconds, aided.seconds, 0);

  for (const { time, live, saved } of await perform(savePhrase, atFileRate)) {
    // The file has what the page had within 0.05 seconds. These are cents, decibels and a ratio.
    for (const [what, tolerance] of Object.entries({ pitch: 1, level: 0.2, overtone: 0.01 })) {
      const [before, after] = live.map((it) => it[what]);
      const reach = Math.abs(after - before) / 2 + tolerance;
      expectNear(`At ${time}, the file's ${what}`, saved[what], (before + after) / 2, reach);
    }
  }

  const longest = await perform(saveLongest, voices);
  expectNear("The longest file's length", longest.seconds, 62.6, 0.01);
  expect(longest.waited < 30, `Saving a minute took ${longest.waited} seconds`);

  // Two such parts and the drone would still fit.
  expect(longest.peak > 0.2 && longest.peak < 0.45, `The longest file's peak is ${longest.peak}`);
});
