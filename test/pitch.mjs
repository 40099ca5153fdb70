#!/usr/bin/env node
// Plays the built page in Chromium, and measures the pitch of the sound that comes out.
import { centsAbove, expectNear, usual, voices, withStudio } from "./listening/session.mjs";

// Between them, the lowest key and the highest have every note of the instrument, by semitones.
// The top ones are played at both sample rates, which have different echoes. There, Singer's
// resonance makes the second harmonic up to twice as strong as the first.
const registers = [
  { key: "E", rate: 44100, from: 155.563, notes: "D♯3 E3 F3 F♯3 G3 G♯3 A3 A♯3 B3 C4 C♯4 D4" },
  { key: "E♭", rate: 48000, from: 311.127, notes: "E♭4 E4 F4 G♭4 G4 A♭4 A4 B♭4 B4 C5 D♭5 D5" },
  { key: "E♭", rate: 44100, from: 622.254, notes: "E♭5 E5 F5 G♭5 G5 A♭5 A5" },
  { key: "E♭", rate: 48000, from: 932.328, notes: "B♭5 B5 C6 D♭6 D6 E♭6 E6" },
  { key: "E♭", rate: 44100, from: 932.328, notes: "B♭5 B5 C6 D♭6 D6 E♭6 E6" },
];

// The next three functions run in the page.

// Holds each note 30 cents flat, until it's tuned and the last one's echo has died away.
async function holdNotes(setup) {
  const notes = setup.notes.split(" ");
  const settings = { ...setup, scale: "Chromatic", seconds: 1.5 * notes.length, framesASecond: 10 };
  const cut = await studio.capture(settings, (time) => {
    studio.point(time === 0 ? "pointerdown" : "pointermove", notes[Math.floor(time / 1.5)], -30);
  });

  return notes.map((_, i) => ear.hertz(cut(1.5 * i + 1.3, 1.5 * i + 1.4), setup.rate));
}

// Wobbles 100 cents wide, five times a second, around a center that's 60 cents sharp of A5.
async function playVibrato(setup) {
  // The echo would mix in earlier pitches, so the room is left unplugged.
  ConvolverNode.prototype.connect = (destination) => destination;
  const cut = await studio.capture({ ...setup, seconds: 2 }, (time) => {
    const cents = 60 + 50 * Math.sin(2 * Math.PI * 5 * time);
    studio.point(time === 0 ? "pointerdown" : "pointermove", "A5", cents);
  });

  const times = Array.from({ length: 80 }, (_, i) => 1.5 + i * 0.005);
  return times.map((time) => ear.hertz(cut(time, time + 0.01), setup.rate));
}

// For each of the drone's notes, finds the strongest frequency within a semitone and a half.
async function playDrone(setup) {
  const cut = await studio.capture({ ...setup, seconds: 2, framesASecond: 10 }, (time) => {
    if (time === 0) document.querySelector("[aria-label=Drone]").click();
  });

  return setup.notes.map((note) => {
    const nearby = Array.from({ length: 301 }, (_, i) => note * 2 ** ((i - 150) / 1200));
    const strengths = nearby.map((frequency) => ear.strength(cut(1.5, 2), setup.rate, frequency));
    return nearby[strengths.indexOf(Math.max(...strengths))];
  });
}

// Every check is in cents.
await withStudio(async (perform) => {
  for (const voice of voices) {
    for (const register of registers) {
      const heard = await perform(holdNotes, { ...register, voice });
      register.notes.split(" ").forEach((note, i) => {
        expectNear(`${voice} ${note}'s error`, centsAbove(register.from, heard[i]) - 100 * i, 0, 1);
      });
    }

    const heard = await perform(playVibrato, { ...usual, voice, rate: 48000 });
    const [low, high] = [Math.min(...heard), Math.max(...heard)].map((it) => centsAbove(880, it));
    expectNear(`${voice} vibrato's width`, high - low, 100, 10);
    expectNear(`${voice} vibrato's center`, (low + high) / 2, 0, 3);
  }

  const notes = [130.813, 195.998];
  const heard = await perform(playDrone, { ...usual, notes, rate: 48000 });
  notes.forEach((note, i) => expectNear("The drone's error", centsAbove(note, heard[i]), 0, 1));
});
