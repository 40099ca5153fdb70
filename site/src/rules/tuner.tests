import random
import ./moves { Device, even_wobble, slide, still }

type Center = Int where 5200 <= it <= 8700
type Width = Int where 4 <= it <= 290
type TenthsOfHertz = Int where 30 <= it <= 90

fn heard(scale: Scale, pitches: [Pitch], forgiveness: Forgiveness = 100) -> List<Int> {
  var tuner = Tuner(scale), found = List<Int>()
  for pitch in pitches { found.push(tuner.tune(pitch, forgiveness)) }
  found
}

fn spread(pitches: [Int]) -> Int { (pitches.max() else 0) - (pitches.min() else 0) }

test "a held note is exactly in tune after 0.7 seconds" (scale: Scale, center: Center) {
  expect heard(scale, still(center, 70)).last() == scale.nearest(center) * 100
}

test "forgiveness sets how much of the miss is made up" {
  (forgiveness, pitch) = each((0, 6460), (50, 6430), (100, 6400))
  expect heard(Scale {}, still(6460, 100), forgiveness: forgiveness).last() == pitch
}

test "a fast slide is heard exactly as it's played" (scale: Scale) {
  swoop = slide(6010, 8000, 60) + slide(8000, 5500, 40)
  expect heard(scale, swoop) == swoop.map(pitch => Int(pitch))
}

test "a slide of a semitone and a half a second is left alone in whole pixels" {
  device = Device { pixel: each(4.0, 5.1, 8.0, 10.0), frames_a_second: each(30, 60, 100, 120) }
  hand = device.slide(6000, 7200, 150)
  expect heard(Scale {}, hand) == hand.map(pitch => Int(pitch))
}

type TenthsOfCent = Int where 10 <= it <= 100
type ReportRate = Int where 60 <= it <= 1000
type FrameRate = Int where 30 <= it <= 240
type Speed = Int where 150 <= it <= 300

test "any steady slide is left alone, from the press or from a note" (
  from: Center,
  speed: Speed,
  is_up: Bool,
  pixel: TenthsOfCent,
  reports_a_second: ReportRate,
  frames_a_second: FrameRate,
) {
  device = Device { pixel: F64(pixel) / 10.0, reports_a_second, frames_a_second }
  hand = device.slide(from, from + if is_up { 400 } else { -400 }, speed)
  played = hand.map(pitch => Int(pitch))
  expect heard(Scale {}, hand) == played

  // The note is let go within 0.4 seconds, and its correction fades in another 0.25.
  expect heard(Scale {}, still(hand[0], 70) + hand)[135..] == played[65..]
}

test "a slide sheds a correction of 150 cents within a third of a second" {
  hand = still(6550, 100) + slide(6550, 8550, 80)
  sound = heard(Scale {}, hand)
  expect sound[99] == 6400
  for tick in 133..180 { expect sound[tick] == hand[tick] }
}

test "even vibrato keeps its width, and is centered on a note" (
  scale: Scale,
  center: Center,
  width: Width,
  rate: TenthsOfHertz,
) {
  hand = even_wobble(center, width, F64(rate) / 10.0, 250)
  sound = heard(scale, hand)
  expect spread(sound[150..]) == spread(hand[150..].map(pitch => Int(pitch)))

  // Near the halfway point the further note may have been chosen, and half the gap falls short.
  middle = center + sound[249] - hand[249]
  note = scale.nearest(middle) * 100
  shortfall = max((center - note).abs() - scale.half_gap(center), 0)
  expect shortfall <= 10
  expect (middle - note).abs() <= shortfall + 2 + width / 30
}

test "vibrato that grows out of a tuned note keeps its width from the first swing" (
  scale: Scale,
  center: Center,
  width: Width,
  rate: TenthsOfHertz,
) {
  hand = still(center, 70) + even_wobble(center, width, F64(rate) / 10.0, 150)
  sound = heard(scale, hand)
  for tick in 70..220 { expect sound[tick] - sound[69] == hand[tick] - center }
}

// Each wobble here has a width, a rate and a center of its own, as a beginner's would.
test "uneven vibrato keeps each wobble's width to within a tenth" (seed: u16) {
  var dice = random.new(seed), tuner = Tuner(Scale {})
  for count in 0..20 {
    ticks = 15 + dice.below(10)
    hand = even_wobble(6455 + dice.below(11), 80 + dice.below(41), 100.0 / F64(ticks), ticks)
    sound = hand.map(pitch => tuner.tune(pitch, 100))
    played = spread(hand.map(pitch => Int(pitch)))
    if count >= 5 { expect (spread(sound) - played).abs() <= played / 10 }
  }
}

test "a hand that drifts across the halfway point isn't thrown between two notes" {
  sound = heard(Scale {}, still(6095, 80) + still(6108, 80) + still(6090, 80) + still(6112, 120))
  expect [sound[79], sound[159], sound[239], sound[359]] == [6000, 6008, 6000, 6200]
}

test "a note in a narrow gap is tuned after one that needed all of a wide gap" {
  // C hirajoshi has nothing between E♭ and G, and then A♭ is a semitone higher.
  sound = heard(Scale { mode: :hirajoshi }, still(6510, 80) + still(6730, 80))
  expect (sound[79], sound[159]) == (6700, 6700)
}

test "a slow wobble is tuned to the note nearest its center, wherever its crests reach" {
  (width, hertz) = (each(30, 60, 150), each(1.5, 2.0, 3.0))
  (center, note) = each((6445, 6400), (6455, 6500))
  hand = even_wobble(center, width, hertz, 300)
  expect heard(Scale { mode: :chromatic }, hand)[299] - hand[299] == note - center
}

test "a slow wobble keeps the note that it grew out of, though that has crept past halfway" {
  hand = still(6440, 80) + still(6455, 80) + even_wobble(6455, each(60, 150), 1.5, 300)
  expect heard(Scale { mode: :chromatic }, hand)[459] - hand[459] == -50
}

test "a fast slide isn't bent by the note that it paused on" {
  hand = still(6540, 15) + slide(6540, 7020, 60)
  sound = heard(Scale {}, hand)
  bends = List.filled_by(hand.size, tick => (sound[tick] - hand[tick]).abs())

  // The pause has one tick of easing, and the slide has two before it's 16 cents away.
  expect bends.max() == 18
}
