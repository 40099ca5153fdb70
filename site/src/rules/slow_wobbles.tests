// Slow wobbles, and the moves that look like them, played through the whole instrument.
import math { pi }
import random
import ./moves { Center, Opening, Pixel, Width, even_wobble, in_pixels, slide, still }
import ./notebook { HeldNote }
import ./outcome { heard, is_vibrato, play, suits, width_and_center }
import ./scale { Pitch, Scale }

test "a slow wobble from the press keeps its width, and is one note" {
  (miss, played, hertz) = each((0, 120, 1.5), (0, 60, 1.5), (50, 120, 2.0))
  outcome = play(even_wobble(6400 + miss, played, hertz, 400))
  (width, center) = heard(outcome.sounds[200..])
  expect (width - played).abs() <= played / 10
  expect (center - 6400).abs() <= 10
  expect outcome.sounds[200..].all(is_vibrato)
  expect outcome.written() == [(64, true)]
  expect outcome.notes[0].ms >= 3000 and (outcome.notes[0].miss - miss).abs() <= 10
}

test "a slow wobble in whole pixels that ends a slide keeps its width, and is one note" {
  outcome = play(in_pixels(slide(6000, 6450, 30) + even_wobble(6450, 60, 2.0, 400), 5))
  (width, center) = heard(outcome.sounds[230..])
  expect 54 <= width <= 66
  expect (center - 6400).abs() <= 10
  expect outcome.written() == [(64, true)]
}

test "a slow wobble that grows out of a held note marks that note with vibrato" {
  outcome = play(still(6450, 100) + even_wobble(6450, 60, 1.5, 300))
  expect heard(outcome.sounds[300..]) == (60, 6400)
  expect outcome.notes == [HeldNote { note: 64, ms: 4000, miss: 50, has_vibrato: true }]
}

test "a tune that rests on two notes a semitone apart isn't vibrato" {
  up = still(6400, 45) + slide(6400, 6500, 5) + still(6500, 45)
  outcome = play(up + slide(6500, 6400, 5) + up, scale: Scale { mode: :major })
  expect not outcome.sounds.any(is_vibrato)
  expect outcome.written() == [(64, false), (65, false), (64, false), (65, false)]
}

test "a wide, slow swoop is a slide throughout" {
  outcome = play(even_wobble(7000, 600, 1.5, 400))
  expect outcome.sounds.all(sound => sound.gesture is :slide and sound.correction == 0)
  expect outcome.notes == []
}

type TenthsOfHertz = Int where 15 <= it <= 30

// An uneven wobble has a size and a speed for each half, up to 15% and 10% from the usual ones.
data SlowWobble { center: Center, width: Width, rate: TenthsOfHertz, is_uneven: Bool }

// `opening_ticks` is how many ticks came before the wobble, and `ms` is how long its note lasted.
data Performance { pitches: List<Pitch>, opening_ticks: Int, ms: Int }

// Four seconds of the wobble, after its opening. The seed chooses which way it starts, and where
// in a swing a press or a slide joins it.
fn SlowWobble.perform(self, opening: Opening, pixel: Pixel, seed: u16) -> Performance {
  var dice = random.new(seed), swings = List<Pitch>()
  var halves = if opening is :held_note { F64(dice.below(2)) } else { 2.0 * dice.float() }
  spread = if @is_uneven { 2.0 } else { 0.0 }
  while swings.size < 400 {
    size = F64(@width) / 2.0 * (1.0 + 0.15 * spread * (dice.float() - 0.5))
    speed = F64(@rate) / 500.0 * (1.0 + 0.1 * spread * (dice.float() - 0.5))
    end = halves.floor() + 1.0
    while halves < end and swings.size < 400 {
      swings.push(Pitch(@center + (size * (pi * halves).sin()).round().to_int_clamped()))
      halves += speed
    }
  }

  before: List<Pitch> = match opening {
    :press => []
    :slide => {
      distance = (200 + dice.below(600)) * (2 * dice.below(2) - 1)
      slide(Pitch(swings[0] + distance), swings[0], 10 + dice.below(50))
    }
    :held_note => still(@center, 40 + dice.below(100))
  }

  ms = 4000 + if opening is :held_note { 10 * before.size } else { 0 }
  Performance { pitches: in_pixels(before + swings, pixel), opening_ticks: before.size, ms }
}

test "any slow wobble settles in two seconds as vibrato, tuned and at the hand's width" (
  scale: Scale,
  wobble: SlowWobble,
  opening: Opening,
  pixel: Pixel,
  seed: u16,
) {
  performance = wobble.perform(opening, pixel, seed)
  settled = play(performance.pitches, scale: scale).sounds[performance.opening_ticks + 200..]
  period = Int(1100).ceil_div(wobble.rate)
  for start in 0..settled.size - period by 10 {
    one_wobble = settled[start..start + period]
    (played, _) = width_and_center(one_wobble.map(sound => Int(sound.hand.pitch)))
    expect (heard(one_wobble).0 - played).abs() <= played / 10
  }

  for sound in settled {
    expect is_vibrato(sound)
    note = sound.aim?.note else panic("vibrato has an aim")
    expect suits(scale, wobble.center, note)

    // Half the gap falls short of the further neighbor.
    shortfall = max((wobble.center - note * 100).abs() - scale.half_gap(wobble.center), 0)
    expect (wobble.center + sound.correction - note * 100).abs() <= shortfall + 10
  }
}

test "any slow wobble is written as one note, with vibrato, for about as long as it lasted" (
  scale: Scale,
  wobble: SlowWobble,
  opening: Opening,
  pixel: Pixel,
  seed: u16,
) {
  performance = wobble.perform(opening, pixel, seed)
  notes = play(performance.pitches, scale: scale).notes
  expect notes.size == 1
  expect suits(scale, wobble.center, notes[0].note) and notes[0].has_vibrato
  expect (notes[0].ms - performance.ms).abs() <= 400
}
