// Vibrato that swells, dies away or pauses, played through the whole instrument.
import ./moves { Center, FastRate, Percent, Pixel, even_wobble, in_pixels, ramp, still, swell }
import ./outcome { play }
import ./scale { Pitch, Scale }

test "a vibrato that swells out of a held note keeps its tuning, and is one note" {
  (width, hertz, growth, reach) = each((150, 5.0, 50, 85), (100, 6.0, 30, 60))
  swings = swell(6490, ramp(0, width, growth, 150), hertz, each(0.5, 0.0))
  outcome = play(in_pixels(still(6490, 100) + swings, each(1, 5)))
  for sound in outcome.sounds[100..] {
    expect sound.gesture is not :slide and (sound.heard() - 6400).abs() <= reach
  }

  expect outcome.written() == [(64, true)] and (outcome.notes[0].miss - 90).abs() <= 10
}

test "a vibrato that bursts out of a sway too small to have turns keeps its center" {
  hand = still(5600, 100)
    + even_wobble(5600, 16, 6.5, 50)
    + even_wobble(5600, 104, 6.5, 60)[each(0..15)..]
  expect play(hand).sounds[100..].all(sound => sound.aim?.center == 5600)
}

test "a pause in a fast vibrato isn't the crest of a slow one" {
  outcome = play(
    still(6490, 100)
      + even_wobble(6490, 50, 4.0, 113)
      + still(6490, 20)
      + even_wobble(6490, 50, 4.0, 100)
  )
  expect outcome.sounds[100..].all(sound => sound.correction == -90)
}

type Swing = Int where 0 <= it <= 200
type Growth = Int where 0 <= it <= 150
type Spell = Int where 30 <= it <= 80
type Pause = Int where 4 <= it <= 60

// The width changes steadily to `width`, and stays there for `stay` ticks.
data Stage { width: Swing, growth: Growth, stay: Spell }

// It begins from a still hand, at any point of its round, and stops dead for `pause` ticks.
data Burst { phase: Percent, first: Stage, second: Stage, third: Stage, pause: Pause }

fn Burst.perform(self, center: Pitch, rate: FastRate) -> List<Pitch> {
  var widths = List<Int>()
  for stage in [@first, @second, @third] {
    widths += ramp(widths.last() else 0, stage.width, stage.growth, stage.stay)
  }

  swell(center, widths, F64(rate) / 10.0, F64(@phase) / 100.0) + still(center, @pause)
}

test "any even vibrato around a held note keeps it and its correction, as it comes and goes" (
  scale: Scale,
  center: Center,
  rate: FastRate,
  bursts: (Burst, Burst),
  pixel: Pixel,
) {
  hand = still(center, 100) + bursts.0.perform(center, rate) + bursts.1.perform(center, rate)
  outcome = play(in_pixels(hand, pixel), scale: scale)
  held = outcome.sounds[99]
  for sound in outcome.sounds[100..] {
    expect sound.aim?.note == held.aim?.note and (sound.correction - held.correction).abs() <= 10
  }

  expect outcome.notes.map(note => some(Int(note.note))) == [held.aim?.note]
}
