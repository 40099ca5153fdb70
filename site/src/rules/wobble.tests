// Slow wobbles, traveling ones, swelling ones, and the moves that look like them, played through
// the whole instrument.
import math { pi }
import random
import ./instrument { Sound }
import ./moves { even_wobble, in_pixels, ramp, slide, still, swell, with_vibrato }
import ./notebook { HeldNote }
import ./outcome { play }
import ./scale { Scale }

fn width_and_center(pitches: [Int]) -> (Int, Int) {
  (some(low), some(high)) = (pitches.min(), pitches.max()) else panic("nothing was played")
  (high - low, (low + high) / 2)
}

fn heard(sounds: [Sound]) -> (Int, Int) { width_and_center(sounds.map(sound => sound.heard())) }

fn is_vibrato(sound: Sound) -> Bool { sound.gesture is :vibrato(_, _) }

test "a slow wobble from the press keeps its width, and is one note" {
  (miss, played, hertz) = each((0, 120, 1.5), (0, 60, 1.5), (50, 120, 2.0))
  outcome = play(even_wobble(6400 + miss, played, hertz, 400))
  (width, center) = heard(outcome.sounds[200..])
  expect (width - played).abs() <= played / 10
  expect (center - 6400).abs() <= 10
  expect outcome.sounds[200..].all(is_vibrato)
  expect outcome.written() == [(64, true)]
  expect outcome.notes[0].ms >= 3000 and (outcome.notes[0].miss - miss).abs() <= 10
}

test "a slow wobble in whole pixels that ends a slide keeps its width, and is one note" {
  outcome = play(in_pixels(slide(6000, 6450, 30) + even_wobble(6450, 60, 2.0, 400), 5))
  (width, center) = heard(outcome.sounds[230..])
  expect 54 <= width <= 66
  expect (center - 6400).abs() <= 10
  expect outcome.written() == [(64, true)]
}

test "a slow wobble that grows out of a held note marks that note with vibrato" {
  outcome = play(still(6450, 100) + even_wobble(6450, 60, 1.5, 300))
  expect heard(outcome.sounds[300..]) == (60, 6400)
  expect outcome.notes == [HeldNote { note: 64, ms: 4000, miss: 50, has_vibrato: true }]
}

test "a tune that rests on two notes a semitone apart isn't vibrato" {
  up = still(6400, 45) + slide(6400, 6500, 5) + still(6500, 45)
  outcome = play(up + slide(6500, 6400, 5) + up, scale: Scale { mode: :major })
  expect not outcome.sounds.any(is_vibrato)
  expect outcome.written() == [(64, false), (65, false), (64, false), (65, false)]
}

test "a wide, slow swoop is a slide throughout" {
  outcome = play(even_wobble(7000, 600, 1.5, 400))
  expect outcome.sounds.all(sound => sound.gesture is :slide and sound.correction == 0)
  expect outcome.notes == []
}

// The claim about fast slides relies on this. A sine wave's crests would stay within 5 cents for
// about 8, 18 and 4 ticks.
test "a stay is a rest once it has outlasted any smooth crest" {
  (period, width, ticks) = each((60, 120, 16), (80, 40, 40), (31, 150, 15))
  for stay in [ticks - 1, ticks] {
    pitches = still(6380, 1) + still(6400, stay) + still(6380, 1)
    expect end_of_last_rest(pitches, period, width) == if stay == ticks { stay } else { none }
  }
}

type Center = Int where 5600 <= it <= 8300
type Width = Int where 30 <= it <= 150
type TenthsOfHertz = Int where 15 <= it <= 30

// A pixel is 10 cents on the shortest field that the page allows.
type Pixel = Int where 1 <= it <= 10
type Opening = press | slide | held_note

// An uneven wobble has a size and a speed for each half, up to 15% and 10% from the usual ones.
data SlowWobble { center: Center, width: Width, rate: TenthsOfHertz, is_uneven: Bool }

// `opening_ticks` is how many ticks came before the wobble, and `ms` is how long its note lasted.
data Performance { pitches: List<Pitch>, opening_ticks: Int, ms: Int }

// Four seconds of the wobble, after its opening. The seed chooses which way it starts, and where
// in a swing a press or a slide joins it.
fn SlowWobble.perform(self, opening: Opening, pixel: Pixel, seed: u16) -> Performance {
  var dice = random.new(seed), swings = List<Pitch>()
  var halves = if opening is :held_note { F64(dice.below(2)) } else { 2.0 * dice.float() }
  spread = if @is_uneven { 2.0 } else { 0.0 }
  while swings.size < 400 {
    size = F64(@width) / 2.0 * (1.0 + 0.15 * spread * (dice.float() - 0.5))
    speed = F64(@rate) / 500.0 * (1.0 + 0.1 * spread * (dice.float() - 0.5))
    end = halves.floor() + 1.0
    while halves < end and swings.size < 400 {
      swings.push(Pitch(@center + (size * (pi * halves).sin()).round().to_int_clamped()))
      halves += speed
    }
  }

  before: List<Pitch> = match opening {
    :press => []
    :slide => {
      distance = (200 + dice.below(600)) * (2 * dice.below(2) - 1)
      slide(Pitch(swings[0] + distance), swings[0], 10 + dice.below(50))
    }
    :held_note => still(@center, 40 + dice.below(100))
  }

  ms = 4000 + if opening is :held_note { 10 * before.size } else { 0 }
  Performance { pitches: in_pixels(before + swings, pixel), opening_ticks: before.size, ms }
}

// Whether a center may be tuned to this note. Near the halfway point, either neighbor will do.
fn suits(scale: Scale, center: Pitch, note: Int) -> Bool {
  note == scale.nearest(center - 20) or note == scale.nearest(center + 20)
}

test "any slow wobble settles in two seconds as vibrato, tuned and at the hand's width" (
  scale: Scale,
  wobble: SlowWobble,
  opening: Opening,
  pixel: Pixel,
  seed: u16,
) {
  performance = wobble.perform(opening, pixel, seed)
  settled = play(performance.pitches, scale: scale).sounds[performance.opening_ticks + 200..]
  period = Int(1100).ceil_div(wobble.rate)
  for start in 0..settled.size - period by 10 {
    one_wobble = settled[start..start + period]
    (played, _) = width_and_center(one_wobble.map(sound => Int(sound.hand.pitch)))
    expect (heard(one_wobble).0 - played).abs() <= played / 10
  }

  for sound in settled {
    expect is_vibrato(sound)
    note = sound.aim?.note else panic("vibrato has an aim")
    expect suits(scale, wobble.center, note)

    // Half the gap falls short of the further neighbor.
    shortfall = max((wobble.center - note * 100).abs() - scale.half_gap(wobble.center), 0)
    expect (wobble.center + sound.correction - note * 100).abs() <= shortfall + 10
  }
}

test "any slow wobble is written as one note, with vibrato, for about as long as it lasted" (
  scale: Scale,
  wobble: SlowWobble,
  opening: Opening,
  pixel: Pixel,
  seed: u16,
) {
  performance = wobble.perform(opening, pixel, seed)
  notes = play(performance.pitches, scale: scale).notes
  expect notes.size == 1
  expect suits(scale, wobble.center, notes[0].note) and notes[0].has_vibrato
  expect (notes[0].ms - performance.ms).abs() <= 400
}

fn is_left_alone(sound: Sound) -> Bool { sound.gesture is :slide and sound.correction == 0 }

test "a slide with vibrato on it is left alone, and writes only the note that it set off from" {
  hand = with_vibrato(still(6400, 100) + slide(6400, 7200, 400), 70, 5.0)
  outcome = play(in_pixels(hand, each(1, 5, 10)))
  expect outcome.written() == [(64, true)]
  expect outcome.sounds[200..].all(is_left_alone)
}

test "a wobble that stops traveling is tuned again, at its own width" {
  centers = still(7200, 100) + slide(7200, 6440, 190) + still(6440, 200)
  outcome = play(with_vibrato(centers, 150, 6.0))
  expect outcome.written() == [(72, true), (64, true)]
  (width, center) = heard(outcome.sounds[440..])
  expect (width - 150).abs() <= 15 and (center - 6400).abs() <= 10
}

test "a wobble that drifts across its note is vibrato, and is one note" {
  outcome = play(with_vibrato(slide(6360, 6440, 200), 70, 5.5))
  expect outcome.sounds[50..].all(is_vibrato)
  expect outcome.written() == [(64, true)]
}

test "a rising scale with vibrato isn't a slide" {
  var centers = still(6000, 60)
  for pitch in [6200, 6400, 6500, 6700] {
    centers += slide(centers[centers.size - 1], pitch, 10) + still(pitch, 60)
  }

  outcome = play(with_vibrato(centers, 70, 5.0), scale: Scale { mode: :major })
  expect outcome.written() == [(60, true), (62, true), (64, true), (65, true), (67, true)]
}

type Depth = Int where 0 <= it <= 150
type FastRate = Int where 40 <= it <= 90
type CentsASecond = Int where 200 <= it <= 1500

// This sets where in its round a wobble is as it sets off.
type Delay = Int where 0 <= it <= 25
type Outset = press | vibrato | held_note

// The center travels for a second and a half, and then stays where it is for as long again.
data Journey {
  outset: Outset,
  from: Center,
  speed: CentsASecond,
  is_up: Bool,
  width: Depth,
  rate: FastRate,
  delay: Delay,
}

fn Journey.to(self) -> Pitch {
  @from + (if @is_up { 3 } else { -3 }) * @speed / 2
}

// The pitches before it sets off, and those from then on.
fn Journey.perform(self) -> (List<Pitch>, List<Pitch>) {
  opening_ticks = if @outset is :held_note { 0 } else { 100 + @delay }
  centers = still(@from, opening_ticks) + slide(@from, @to(), 150) + still(@to(), 150)
  pitches = with_vibrato(centers, @width, F64(@rate) / 10.0)
  before: List<Pitch> = match @outset {
    :press => []
    :vibrato => pitches[..opening_ticks]
    :held_note => still(@from, 100)
  }

  (before, pitches[opening_ticks..])
}

test "any traveling wobble is a slide within 0.6 seconds, and writes no note that it passes" (
  scale: Scale,
  journey: Journey,
) {
  (before, after) = journey.perform()
  outcome = play(before + after[..150], scale: scale)
  sounds = outcome.sounds[before.size..]
  for tick in 59..150 {
    expect sounds[tick].gesture is :slide
    expect sounds[tick].correction.abs() == max(sounds[tick - 1].correction.abs() - 6, 0)
  }

  expect outcome.notes.size <= 1
  expect outcome.notes.all(held => suits(scale, journey.from, held.note))
}

test "any vibrato is tuned again within a second of the end of its travel" (
  scale: Scale,
  journey: Journey,
  width: Width,
) {
  (before, after) = Journey { ..journey, width }.perform()
  for sound in play(before + after, scale: scale).sounds[before.size + 249..] {
    expect is_vibrato(sound)
    expect sound.aim is some(aim) and suits(scale, journey.to(), aim.note)
  }
}

type Drift = Int where -50 <= it <= 50

test "any wobble that drifts by half a semitone a second or less is vibrato" (
  scale: Scale,
  from: Center,
  drift: Drift,
  width: Width,
  rate: FastRate,
  delay: Delay,
) {
  hand = with_vibrato(slide(from, from + 3 * drift, 300), width, F64(rate) / 10.0)
  expect play(hand[delay..], scale: scale).sounds[50..].all(is_vibrato)
}

test "a vibrato that swells out of a held note keeps its tuning, and is one note" {
  (width, hertz, growth, reach) = each((150, 5.0, 50, 85), (100, 6.0, 30, 60))
  swings = swell(6490, ramp(0, width, growth, 150), hertz, each(0.5, 0.0))
  outcome = play(in_pixels(still(6490, 100) + swings, each(1, 5)))
  for sound in outcome.sounds[100..] {
    expect sound.gesture is not :slide and (sound.heard() - 6400).abs() <= reach
  }

  expect outcome.written() == [(64, true)] and (outcome.notes[0].miss - 90).abs() <= 10
}

test "so does one that bursts out of a sway too small to have turns" {
  hand = still(5600, 100)
    + even_wobble(5600, 16, 6.5, 50)
    + even_wobble(5600, 104, 6.5, 60)[each(0..15)..]
  expect play(hand).sounds[100..].all(sound => sound.aim?.center == 5600)
}

test "a pause in a fast vibrato isn't the crest of a slow one" {
  outcome = play(
    still(6490, 100)
      + even_wobble(6490, 50, 4.0, 113)
      + still(6490, 20)
      + even_wobble(6490, 50, 4.0, 100)
  )
  expect outcome.sounds[100..].all(sound => sound.correction == -90)
}

type Swing = Int where 0 <= it <= 200
type Growth = Int where 0 <= it <= 150
type Spell = Int where 30 <= it <= 80
type Pause = Int where 4 <= it <= 60
type Percent = Int where 0 <= it < 100

// The width changes steadily to `width`, and stays there for `stay` ticks.
data Stage { width: Swing, growth: Growth, stay: Spell }

// It begins from a still hand, at any point of its round, and stops dead for `pause` ticks.
data Burst { phase: Percent, first: Stage, second: Stage, third: Stage, pause: Pause }

fn Burst.perform(self, center: Pitch, rate: FastRate) -> List<Pitch> {
  var widths = List<Int>()
  for stage in [@first, @second, @third] {
    widths += ramp(widths.last() else 0, stage.width, stage.growth, stage.stay)
  }

  swell(center, widths, F64(rate) / 10.0, F64(@phase) / 100.0) + still(center, @pause)
}

test "any even vibrato around a held note keeps it and its correction, as it comes and goes" (
  scale: Scale,
  center: Center,
  rate: FastRate,
  bursts: (Burst, Burst),
  pixel: Pixel,
) {
  hand = still(center, 100) + bursts.0.perform(center, rate) + bursts.1.perform(center, rate)
  outcome = play(in_pixels(hand, pixel), scale: scale)
  held = outcome.sounds[99]
  for sound in outcome.sounds[100..] {
    expect sound.aim?.note == held.aim?.note and (sound.correction - held.correction).abs() <= 10
  }

  expect outcome.notes.map(note => some(Int(note.note))) == [held.aim?.note]
}

// Once it has read as a held note, it does so to the end.
fn is_held_steadily(sounds: [Sound]) -> Bool {
  first = sounds.find_where(sound => sound.gesture is not :slide) else return false
  sounds[first..].all(sound => sound.gesture is :hold(_))
}

test "a sway of under 20 cents is a plain held note, and one of 30 is vibrato" {
  (width, hertz) = each((10, 2.7), (14, 6.0), (18, 5.0), (30, 5.0))
  outcome = play(even_wobble(6470, width, hertz, 300))
  expect outcome.written() == [(64, width == 30)]
  expect is_held_steadily(outcome.sounds) == (width < 30)
  expect outcome.sounds[50..].all(is_vibrato) == (width == 30)
  expect outcome.sounds[150..].all(sound => (sound.correction + 70).abs() <= 2)
}

type SwayWidth = Int where 0 <= it < 20
type AnyRate = Int where 1 <= it <= 300

// It's as wide as it says, even if that's an odd number of cents. A jerky one has only two places.
data Sway { bottom: Center, width: SwayWidth, rate: AnyRate, phase: Percent, is_jerky: Bool }

fn Sway.perform(self, ticks: Size) -> List<Pitch> {
  swell(6000, List.filled(ticks, 200), F64(@rate) / 10.0, F64(@phase) / 100.0).map(pitch => {
    percent = if @is_jerky { (pitch / 6000) * 100 } else { (pitch - 5900) / 2 }
    Pitch(@bottom + (@width * percent + 50) / 100)
  })
}

test "any sway of under 20 cents reads steadily as a held note, and is written as a plain one" (
  scale: Scale,
  hand: Sway,
  opening: Opening,
) {
  pitches = hand.perform(300)
  before: List<Pitch> = match opening {
    :press => []
    :slide => slide(hand.bottom - 300, pitches[0], 30)
    :held_note => still(pitches[0], 50)
  }

  outcome = play(before + pitches, scale: scale)
  sounds = outcome.sounds[before.size..]
  expect sounds[29..].all(sound => sound.gesture is :hold(_))

  // Until then, the end of a slide is part of what's being read.
  expect opening is :slide or is_held_steadily(sounds)
  expect not outcome.notes.is_empty() and not outcome.notes.any(held => held.has_vibrato)
}

test "so is one that hops between two places" {
  rate = each(17, 35)
  pitches = Sway { bottom: 6389, width: 18, rate, phase: each(0..100), is_jerky: true }.perform(300)
  outcome = play(pitches)
  expect is_held_steadily(outcome.sounds) and outcome.sounds[29].gesture is :hold(_)
  expect outcome.written() == [(64, false)]
}

test "a sway isn't vibrato for having begun with one wider swing" {
  before = each(even_wobble(5608, 30, 5.1, 100), slide(5400, 5625, 20))
  hand = before + even_wobble(5608, 18, each(1.0, 2.0, 5.0), 200)[each(0, 10, 25)..]
  expect play(hand).sounds[before.size + 39..].all(sound => sound.gesture is :hold(_))
  expect play(hand).notes.map(held => held.has_vibrato) == [before.size == 100]
}

test "any vibrato that dies down to such a sway is a held note within 0.4 seconds" (
  hand: Sway,
  width: Width,
  rate: FastRate,
) {
  vibrato = even_wobble(hand.bottom + hand.width / 2, width, F64(rate) / 10.0, 100)
  expect play(vibrato + hand.perform(150)).sounds[139..].all(sound => sound.gesture is :hold(_))
}
