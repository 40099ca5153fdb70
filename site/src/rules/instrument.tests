import ./moves { FastRate, Width, even_wobble, slide, still, with_vibrato }
import ./outcome { play }

test "held notes are written, and the notes that a slide passes aren't" {
  notes = play(still(6030, 50) + slide(6030, 6880, 40) + even_wobble(6880, 60, 5.0, 100)).notes
  expect notes.map(held => (Int(held.note), held.miss, held.has_vibrato))
    == [(60, 30, false), (69, -20, true)]
}

test "a note is written once it has lasted 0.35 seconds" {
  expect play(still(6400, 34)).notes == []
  expect play(still(6400, 35)).notes == [HeldNote { note: 64, ms: 350 }]
}

test "a note that's only a semitone from the one before is written once it has lasted 0.35 seconds" {
  (before, major) = (still(6400, 50), Scale { mode: :major })
  expect play(before + still(6500, 34), scale: major).notes == [HeldNote { note: 64, ms: 500 }]
  expect play(before + still(6500, 35), scale: major).notes
    == [HeldNote { note: 64, ms: 500 }, HeldNote { note: 65, ms: 350 }]
}

test "a note that sways too far to be still is written from its start" {
  expect play(even_wobble(6400, 18, each(7.0, 9.0), 35)).notes == [HeldNote { note: 64, ms: 350 }]
}

test "a hesitation in a slide isn't written" {
  expect play(slide(6000, 6400, 40) + still(6400, 18) + slide(6400, 6900, 50)).notes == []
}

test "a note is written once, though its vibrato comes and goes" {
  notes = play(still(6420, 50) + even_wobble(6420, 120, 5.0, 100) + still(6420, 50)).notes
  expect notes == [HeldNote { note: 64, ms: 2000, miss: 20, has_vibrato: true }]
}

test "changing the scale ends the note, and the sound waits for the hand to lift" {
  var instrument = Instrument()
  (hand, chromatic) = (Hand { pitch: 6540, loudness: 50 }, Scale { mode: :chromatic })
  for _ in 0..100 { _ = instrument.play(hand, Scale {}, 100) }
  expect instrument.sound?.correction == -140

  expect instrument.play(hand, chromatic, 100).map(held => held.note) == [64]
  _ = instrument.play(hand, chromatic, 100)
  expect instrument.sound is none

  _ = instrument.play(none, chromatic, 100)
  _ = instrument.play(hand, chromatic, 100)
  expect instrument.sound?.correction == 0
}

type Place = Int where 6000 <= it <= 7200
type Ticks = Int where 1 <= it <= 70

test "whatever is played, every note that's written is in the scale" (
  scale: Scale,
  moves: List<(Place, u8, Ticks)>,
) {
  pitches = moves.flat_map(((place, width, ticks)) => even_wobble(place, width, 5.0, ticks))
  expect play(pitches, scale: scale).notes.all(held => scale.has(held.note))
}

test "a note that's broken off by a slow wobble's first swings is written once, in full" {
  notes = play(still(6420, 100) + even_wobble(6420, 150, 1.5, 300)).notes
  expect notes == [HeldNote { note: 64, ms: 4000, miss: 20, has_vibrato: true }]
}

test "a slow wobble's first crest isn't written as the next note" {
  notes = play(even_wobble(6445, 30, 1.5, 400), scale: Scale { mode: :major }).notes
  expect notes == [HeldNote { note: 64, ms: 4000, miss: 45, has_vibrato: true }]
}

test "a slow wobble doesn't swallow a short note just before it" {
  hand = still(6430, 40) + slide(6430, 6480, 5) + even_wobble(6480, 150, each(1.5, 2.0, 3.0), 300)
  notes = play(hand, scale: Scale { mode: :major }).notes
  expect notes.map(held => (Int(held.note), held.has_vibrato)) == [(64, false), (65, true)]
  expect notes.sum(held => held.ms) == 3450
}

test "a note that's left and come back to is written twice" {
  again = each(still(6400, 50), even_wobble(6400, 60, 1.5, 300), even_wobble(6400, 60, 5.0, 100))
  notes = play(still(6400, 50) + slide(6400, 6580, 30) + slide(6580, 6400, 30) + again).notes
  expect notes.map(held => Int(held.note)) == [64, 64]
}

test "a note that's left for just a flick is written twice" {
  note = each(still(6400, 60), even_wobble(6400, 80, 5.0, 60))
  notes = play(note + slide(6400, 6800, 3) + slide(6800, 6400, 3) + note).notes
  expect notes.map(held => Int(held.note)) == [64, 64]
}

test "a note is final once the hand is a whole tone away" {
  var instrument = Instrument()
  for pitch in still(6420, 50) + slide(6420, 6619, 40) {
    expect instrument.play(Hand { pitch, loudness: 50 }, Scale {}, 100) == []
  }

  expect instrument.scribe.holding() is none and instrument.scribe.drafts.notes().size == 1
  expect instrument.play(Hand { pitch: 6620, loudness: 50 }, Scale {}, 100).map(held => held.note)
    == [64]
  expect instrument.scribe.drafts.notes() == []
}

test "a held note is still joined to a wobble whose second crest lasted long enough to be written" {
  notes = play(still(6400, 100) + even_wobble(6400, each(40, 50, 60), 1.3, 300)).notes
  expect notes == [HeldNote { note: 64, ms: 4000, has_vibrato: true }]
}

fn lengths(notes: [HeldNote]) -> List<Int> { notes.map(held => Int(held.ms)) }

test "a note ends where the next one begins, though it's tuned for a little longer" {
  up = still(6400, 45) + slide(6400, 6500, 5) + still(6500, 45)
  notes = play(up + slide(6500, 6400, 5) + up, scale: Scale { mode: :major }).notes
  expect lengths(notes) == [490, 500, 500, 460]
}

test "a fast vibrato isn't written from before the press" {
  expect lengths(play(even_wobble(6400, 80, 9.0, 100)).notes) == [1000]
  expect play(even_wobble(6400, 80, 9.0, 34)).notes == []
}

// These are close together, so that one note is often still being tuned as the next begins.
type Nearby = Int where 6300 <= it <= 6600
type TenthsOfHertz = Int where 10 <= it <= 90
type Stay = Int where 1 <= it <= 200

type Move =
  | rest(Nearby, Ticks)
  | wobble(Nearby, u8, TenthsOfHertz, Stay)
  | glide(Nearby, Ticks)
  | lift

test "what's written never lasts longer than the sound has" (scale: Scale, moves: List<Move>) {
  var hands = List<Hand?>()
  for move in moves + [:lift] {
    pitches: List<Pitch> = match move {
      :rest(place, ticks) => still(place, ticks)
      :wobble(place, width, rate, ticks) => even_wobble(place, width, F64(rate) / 10.0, ticks)
      :glide(place, ticks) => slide((hands.last() else none)?.pitch else 6000, place, ticks)
      :lift => []
    }

    hands += if move is :lift {
      [none]
    } else {
      pitches.map(pitch => some(Hand { pitch, loudness: 50 }))
    }
  }

  var instrument = Instrument(), final = List<HeldNote>(), played_ms = 0
  for hand in hands {
    final += instrument.play(hand, scale, 100)
    if hand is not none { played_ms += 10 }
    written = lengths(final + instrument.scribe.drafts.notes())
    expect written.sum() <= played_ms and written.all(ms => ms >= 350)
    if hand is none { (final, played_ms) = ([], 0) }
  }
}

type Rest = Int where 35 <= it <= 150
type Passage = Int where 1 <= it <= 10
type Interval = Int where -3 <= it <= 3 and it != 0
type Melody = List<(Interval, Passage, Rest)> where it.size <= 8

test "each note of a tune lasts as long as its rest, and at most the moves on either side more" (
  melody: Melody,
) {
  var pitches = still(6400, 50), notes: List<Int> = [64]
  for (interval, passage, rest) in melody {
    from = notes[notes.size - 1]
    notes.push(from + interval)
    pitches += slide(from * 100, (from + interval) * 100, passage)
      + still((from + interval) * 100, rest)
  }

  written = play(pitches, scale: Scale { mode: :chromatic }).notes
  expect written.map(held => Int(held.note)) == notes
  for i, (_, before, rest) in melody {
    after = melody.get(i + 1)?.1 else 0
    expect 10 * rest <= written[i + 1].ms <= 10 * (before + rest + after)
  }
}

test "leaving a vibrato doesn't write it a second time" {
  first = even_wobble(6400, 126, 4.6, 104)
  hand = first + slide(first[103], 6500, 5) + even_wobble(6500, 148, 7.3, 80)
  expect play(hand, scale: Scale { mode: :major }).notes.map(held => Int(held.note)) == [64, 65]
}

test "a wide vibrato that has been left doesn't take the place of the next note" {
  first = even_wobble(6514, 212, 6.9, 230)
  hand = first + slide(first[229], 6712, 5) + still(6712, 48)
  expect play(hand).notes.map(held => Int(held.note)) == [64, 67]
}

test "a narrow vibrato is written once, though it was first read with a wide one's swings" {
  first = even_wobble(6700, 147, 4.0, 62)
  hand = first + slide(first[61], 6800, 6) + even_wobble(6800, 32, 4.2, 74)
  expect play(hand, scale: Scale { mode: :minor }).notes.map(held => Int(held.note)) == [67, 68]
}

type Length = Int where 55 <= it <= 120

data Sung { interval: Interval, passage: Passage, width: Width, rate: FastRate, ticks: Length }

type Song = List<Sung> where it.size <= 12

test "a tune that's played with vibrato is written as just its notes" (song: Song) {
  var pitches = still(6400, 50), notes: List<Int> = [64]
  for sung in song {
    note = notes[notes.size - 1] + sung.interval
    notes.push(note)
    pitches += slide(pitches[pitches.size - 1], note * 100, sung.passage)
      + even_wobble(note * 100, sung.width, F64(sung.rate) / 10.0, sung.ticks)
  }

  expect play(pitches, scale: Scale { mode: :chromatic }).notes.map(held => Int(held.note)) == notes
}

test "a shake of 0.17 seconds in a slide isn't written" {
  shake = even_wobble(6400, 80, 9.0, 17)
  expect play(slide(5800, 6400, 30) + shake + slide(shake[16], 7000, 30)).notes == []
}

test "a vibrato is written from no earlier than the hand came within its width" (
  from: Place,
  arrival: Ticks,
  width: Width,
  rate: FastRate,
  ticks: Ticks,
) {
  hand = slide(from, 5700, arrival) + even_wobble(5700, width, F64(rate) / 10.0, ticks)
  notes = play(hand).notes

  // An odd width is played a cent wider, since each crest is rounded outward.
  expect lengths(notes).sum() <= 10 * hand.count(pitch => pitch <= 5700 + width + width % 2)
  if ticks >= 45 { expect notes.map(held => Int(held.note)) == [57] }
}

test "a slow glide away from a note doesn't change its miss" {
  (from, stay, glide) = each((6700, 300, 200), (6730, 100, 300))
  notes = play(still(from, stay) + slide(from, 6900, glide) + still(6900, 100)).notes
  expect notes.map(held => Int(held.note)) == [67, 69]
  expect notes[0].miss == from - 6700 and notes[1].miss.abs() <= 10
}

type GlideSpeed = Int where 50 <= it <= 300
type Distance = Int where -250 <= it <= 250
type LongStay = Int where 100 <= it <= 200
type WobbleWidth = Int where 0 <= it <= 150

// `speed` is in cents a second.
data Glide { distance: Distance, speed: GlideSpeed }

fn Glide.ticks(self) -> Size { @distance.abs() * 100 / @speed }

test "any glide to or from a place that's held for a second leaves its miss within 10 cents" (
  scale: Scale,
  place: Place,
  stay: LongStay,
  arrival: Glide,
  departure: Glide,
  width: WobbleWidth,
  rate: FastRate,
) {
  centers = slide(place + arrival.distance, place, arrival.ticks())
    + still(place, stay)
    + slide(place, place + departure.distance, departure.ticks())
  hand = with_vibrato(centers, each(0, Int(width)), F64(rate) / 10.0)
  expect play(hand, scale: scale).notes
    .any(held => (held.note * 100 + held.miss - place).abs() <= 10)
}

test "a note that's held in several places has the miss of the one where it stayed longest in all" {
  (middle, miss) = each((90, -40), (140, 50))
  hand = still(6660, 60)
    + slide(6660, 6750, 90)
    + still(6750, middle)
    + slide(6750, 6660, 90)
    + still(6660, 60)
  expect play(hand).notes.map(held => (Int(held.note), Int(held.miss))) == [(67, miss)]
}

test "a note that a slow wobble takes up again keeps the miss of its longer rest" {
  hand =
    still(6400, 400) + slide(6400, 6450, 80) + still(6450, 50) + even_wobble(6450, 150, 1.5, 200)
  expect play(hand).notes.map(held => (Int(held.note), Int(held.miss))) == [(64, 0)]
}
