#!/usr/bin/env node
// Plays the built page in Chromium, and measures the pitch of the sound that comes out.
import { readFileSync } from "node:fs";
import { withBrowser } from "./listening/browser.mjs";

const voices = ["Classic", "Glass", "Singer", "Bowed"];

// Between them, the lowest key and the highest have every note of the instrument, by semitones.
// The top ones are played at both sample rates, which have different echoes. There, Singer's
// resonance makes the second harmonic up to twice as strong as the first.
const registers = [
  { key: "E", rate: 44100, from: 155.563, notes: "D♯3 E3 F3 F♯3 G3 G♯3 A3 A♯3 B3 C4 C♯4 D4" },
  { key: "E♭", rate: 48000, from: 311.127, notes: "E♭4 E4 F4 G♭4 G4 A♭4 A4 B♭4 B4 C5 D♭5 D5" },
  { key: "E♭", rate: 44100, from: 622.254, notes: "E♭5 E5 F5 G♭5 G5 A♭5 A5" },
  { key: "E♭", rate: 48000, from: 932.328, notes: "B♭5 B5 C6 D♭6 D6 E♭6 E6" },
  { key: "E♭", rate: 44100, from: 932.328, notes: "B♭5 B5 C6 D♭6 D6 E♭6 E6" },
];

// The next three functions run in the page.

// Holds each note 30 cents flat, until it's tuned and the last one's echo has died away.
async function holdNotes(take) {
  const notes = take.notes.split(" ");
  const settings = { ...take, scale: "Chromatic", seconds: 1.5 * notes.length, framesASecond: 10 };
  const cut = await studio.record(settings, (time) => {
    studio.point(time === 0 ? "pointerdown" : "pointermove", notes[Math.floor(time / 1.5)], -30);
  });

  return notes.map((_, i) => ear.hertz(cut(1.5 * i + 1.3, 1.5 * i + 1.4), take.rate));
}

// Wobbles 100 cents wide, five times a second, around a center that's 60 cents sharp of A5.
async function playVibrato(take) {
  // The echo would mix in earlier pitches, so the room is left unplugged.
  ConvolverNode.prototype.connect = (destination) => destination;
  const cut = await studio.record({ ...take, seconds: 2 }, (time) => {
    const cents = 60 + 50 * Math.sin(2 * Math.PI * 5 * time);
    studio.point(time === 0 ? "pointerdown" : "pointermove", "A5", cents);
  });

  const times = Array.from({ length: 80 }, (_, i) => 1.5 + i * 0.005);
  return times.map((time) => ear.hertz(cut(time, time + 0.01), take.rate));
}

// For each of the drone's notes, finds the strongest frequency within a semitone and a half.
async function playDrone(take) {
  const cut = await studio.record({ ...take, seconds: 2, framesASecond: 10 }, (time) => {
    if (time === 0) document.querySelector("[aria-label=Drone]").click();
  });

  return take.notes.map((note) => {
    const nearby = Array.from({ length: 301 }, (_, i) => note * 2 ** ((i - 150) / 1200));
    const strengths = nearby.map((frequency) => ear.strength(cut(1.5, 2), take.rate, frequency));
    return nearby[strengths.indexOf(Math.max(...strengths))];
  });
}

const centsAbove = (base, hertz) => 1200 * Math.log2(hertz / base);

function expectNear(what, cents, wanted, tolerance) {
  if (Math.abs(cents - wanted) <= tolerance) return;
  console.error(`${what} is ${cents.toFixed(1)} cents, and should be ${wanted}`);
  process.exitCode = 1;
}

const preload = ["studio.js", "ear.js"]
  .map((name) => readFileSync(new URL(`listening/${name}`, import.meta.url), "utf8"))
  .join("\n");

await withBrowser(preload, async (evaluate) => {
  const perform = (steps, take) => evaluate(`(${steps})(${JSON.stringify(take)})`);
  const usual = { key: "C", scale: "Major pentatonic", voice: "Classic", rate: 48000 };
  for (const voice of voices) {
    for (const register of registers) {
      const heard = await perform(holdNotes, { ...register, voice });
      register.notes.split(" ").forEach((note, i) => {
        expectNear(`${voice} ${note}'s error`, centsAbove(register.from, heard[i]) - 100 * i, 0, 1);
      });
    }

    const heard = await perform(playVibrato, { ...usual, voice });
    const [low, high] = [Math.min(...heard), Math.max(...heard)].map((it) => centsAbove(880, it));
    expectNear(`${voice} vibrato's width`, high - low, 100, 10);
    expectNear(`${voice} vibrato's center`, (low + high) / 2, 0, 3);
  }

  const notes = [130.813, 195.998];
  const heard = await perform(playDrone, { ...usual, notes });
  notes.forEach((note, i) => expectNear("The drone's error", centsAbove(note, heard[i]), 0, 1));
});
