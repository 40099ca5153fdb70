// Slides with vibrato on them, played through the whole instrument.
import ./instrument { Sound }
import ./moves { Center, FastRate, Width, in_pixels, slide, still, with_vibrato }
import ./outcome { heard, is_vibrato, play, suits }
import ./scale { Pitch, Scale }

fn is_left_alone(sound: Sound) -> Bool { sound.gesture is :slide and sound.correction == 0 }

test "a slide with vibrato on it is left alone, and writes only the note that it set off from" {
  hand = with_vibrato(still(6400, 100) + slide(6400, 7200, 400), 70, 5.0)
  outcome = play(in_pixels(hand, each(1, 5, 10)))
  expect outcome.written() == [(64, true)]
  expect outcome.sounds[200..].all(is_left_alone)
}

test "a wobble that stops traveling is tuned again, at its own width" {
  centers = still(7200, 100) + slide(7200, 6440, 190) + still(6440, 200)
  outcome = play(with_vibrato(centers, 150, 6.0))
  expect outcome.written() == [(72, true), (64, true)]
  (width, center) = heard(outcome.sounds[440..])
  expect (width - 150).abs() <= 15 and (center - 6400).abs() <= 10
}

test "a wobble that drifts across its note is vibrato, and is one note" {
  outcome = play(with_vibrato(slide(6360, 6440, 200), 70, 5.5))
  expect outcome.sounds[50..].all(is_vibrato)
  expect outcome.written() == [(64, true)]
}

test "a rising scale with vibrato isn't a slide" {
  var centers = still(6000, 60)
  for pitch in [6200, 6400, 6500, 6700] {
    centers += slide(centers[centers.size - 1], pitch, 10) + still(pitch, 60)
  }

  outcome = play(with_vibrato(centers, 70, 5.0), scale: Scale { mode: :major })
  expect outcome.written() == [(60, true), (62, true), (64, true), (65, true), (67, true)]
}

type Depth = Int where 0 <= it <= 150
type CentsASecond = Int where 200 <= it <= 1500

// This sets where in its round a wobble is as it sets off.
type Delay = Int where 0 <= it <= 25
type Outset = press | vibrato | held_note

// The center travels for a second and a half, and then stays where it is for as long again.
data Journey {
  outset: Outset,
  from: Center,
  speed: CentsASecond,
  is_up: Bool,
  width: Depth,
  rate: FastRate,
  delay: Delay,
}

fn Journey.to(self) -> Pitch {
  @from + (if @is_up { 3 } else { -3 }) * @speed / 2
}

// The pitches before it sets off, and those from then on.
fn Journey.perform(self) -> (List<Pitch>, List<Pitch>) {
  opening_ticks = if @outset is :held_note { 0 } else { 100 + @delay }
  centers = still(@from, opening_ticks) + slide(@from, @to(), 150) + still(@to(), 150)
  pitches = with_vibrato(centers, @width, F64(@rate) / 10.0)
  before: List<Pitch> = match @outset {
    :press => []
    :vibrato => pitches[..opening_ticks]
    :held_note => still(@from, 100)
  }

  (before, pitches[opening_ticks..])
}

test "any traveling wobble is a slide within 0.6 seconds, and writes no note that it passes" (
  scale: Scale,
  journey: Journey,
) {
  (before, after) = journey.perform()
  outcome = play(before + after[..150], scale: scale)
  sounds = outcome.sounds[before.size..]
  for tick in 59..150 {
    expect sounds[tick].gesture is :slide
    expect sounds[tick].correction.abs() == max(sounds[tick - 1].correction.abs() - 6, 0)
  }

  expect outcome.notes.size <= 1
  expect outcome.notes.all(held => suits(scale, journey.from, held.note))
}

test "any vibrato is tuned again within a second of the end of its travel" (
  scale: Scale,
  journey: Journey,
  width: Width,
) {
  (before, after) = Journey { ..journey, width }.perform()
  for sound in play(before + after, scale: scale).sounds[before.size + 249..] {
    expect is_vibrato(sound)
    expect sound.aim is some(aim) and suits(scale, journey.to(), aim.note)
  }
}

type Drift = Int where -50 <= it <= 50

test "any wobble that drifts by half a semitone a second or less is vibrato" (
  scale: Scale,
  from: Center,
  drift: Drift,
  width: Width,
  rate: FastRate,
  delay: Delay,
) {
  hand = with_vibrato(slide(from, from + 3 * drift, 300), width, F64(rate) / 10.0)
  expect play(hand[delay..], scale: scale).sounds[50..].all(is_vibrato)
}
