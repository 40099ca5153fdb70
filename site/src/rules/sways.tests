// Sways, which are too narrow to be vibrato, played through the whole instrument.
import ./instrument { Sound }
import ./moves { Center, FastRate, Opening, Percent, Width, even_wobble, slide, still, swell }
import ./outcome { is_vibrato, play }
import ./scale { Pitch, Scale }

// Once it has read as a held note, it does so to the end.
fn is_held_steadily(sounds: [Sound]) -> Bool {
  first = sounds.find_where(sound => sound.gesture is not :slide) else return false
  sounds[first..].all(sound => sound.gesture is :hold(_))
}

test "a sway of under 20 cents is a plain held note, and one of 30 is vibrato" {
  (width, hertz) = each((10, 2.7), (14, 6.0), (18, 5.0), (30, 5.0))
  outcome = play(even_wobble(6470, width, hertz, 300))
  expect outcome.written() == [(64, width == 30)]
  expect is_held_steadily(outcome.sounds) == (width < 30)
  expect outcome.sounds[50..].all(is_vibrato) == (width == 30)
  expect outcome.sounds[150..].all(sound => (sound.correction + 70).abs() <= 2)
}

type SwayWidth = Int where 0 <= it < 20
type AnyRate = Int where 1 <= it <= 300

// It's as wide as it says, even if that's an odd number of cents. A jerky one has only two places.
data Sway { bottom: Center, width: SwayWidth, rate: AnyRate, phase: Percent, is_jerky: Bool }

fn Sway.perform(self, ticks: Size) -> List<Pitch> {
  swell(6000, List.filled(ticks, 200), F64(@rate) / 10.0, F64(@phase) / 100.0).map(pitch => {
    percent = if @is_jerky { (pitch / 6000) * 100 } else { (pitch - 5900) / 2 }
    Pitch(@bottom + (@width * percent + 50) / 100)
  })
}

test "any sway of under 20 cents reads steadily as a held note, and is written as a plain one" (
  scale: Scale,
  hand: Sway,
  opening: Opening,
) {
  pitches = hand.perform(300)
  before: List<Pitch> = match opening {
    :press => []
    :slide => slide(hand.bottom - 300, pitches[0], 30)
    :held_note => still(pitches[0], 50)
  }

  outcome = play(before + pitches, scale: scale)
  sounds = outcome.sounds[before.size..]
  expect sounds[29..].all(sound => sound.gesture is :hold(_))

  // Until then, the end of a slide is part of what's being read.
  expect opening is :slide or is_held_steadily(sounds)
  expect not outcome.notes.is_empty() and not outcome.notes.any(held => held.has_vibrato)
}

test "a sway that hops between two places is a steady, plain held note" {
  rate = each(17, 35)
  pitches = Sway { bottom: 6389, width: 18, rate, phase: each(0..100), is_jerky: true }.perform(300)
  outcome = play(pitches)
  expect is_held_steadily(outcome.sounds) and outcome.sounds[29].gesture is :hold(_)
  expect outcome.written() == [(64, false)]
}

test "a sway isn't vibrato for having begun with one wider swing" {
  before = each(even_wobble(5608, 30, 5.1, 100), slide(5400, 5625, 20))
  hand = before + even_wobble(5608, 18, each(1.0, 2.0, 5.0), 200)[each(0, 10, 25)..]
  expect play(hand).sounds[before.size + 39..].all(sound => sound.gesture is :hold(_))
  expect play(hand).notes.map(held => held.has_vibrato) == [before.size == 100]
}

test "any vibrato that dies down to a sway is a held note within 0.4 seconds" (
  hand: Sway,
  width: Width,
  rate: FastRate,
) {
  vibrato = even_wobble(hand.bottom + hand.width / 2, width, F64(rate) / 10.0, 100)
  expect play(vibrato + hand.perform(150)).sounds[139..].all(sound => sound.gesture is :hold(_))
}
