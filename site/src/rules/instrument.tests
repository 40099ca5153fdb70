import ./moves { slide, still, sway }

// Plays the pitches and lifts the hand.
fn notes_of(pitches: [Pitch], scale: Scale = Scale {}) -> List<HeldNote> {
  var instrument = Instrument()
  hands = pitches.map(pitch => some(Hand { pitch, loudness: 50 })) + [none]
  hands.flat_map(hand => instrument.play(hand, scale, 100))
}

test "held notes are written, and the notes that a slide passes aren't" {
  notes = notes_of(still(6030, 50) + slide(6030, 6880, 40) + sway(6880, 60, 5.0, 100))
  expect notes.map(held => (Int(held.note), held.miss, held.has_vibrato))
    == [(60, 30, false), (69, -20, true)]
}

test "a note is written once it has lasted 0.35 seconds" {
  expect notes_of(still(6400, 34)) == []
  expect notes_of(still(6400, 35)) == [HeldNote { note: 64, ms: 350 }]
}

test "a hesitation in a slide isn't written" {
  expect notes_of(slide(6000, 6400, 40) + still(6400, 18) + slide(6400, 6900, 50)) == []
}

test "a note is written once, though its vibrato comes and goes" {
  notes = notes_of(still(6420, 50) + sway(6420, 120, 5.0, 100) + still(6420, 50))
  expect notes == [HeldNote { note: 64, ms: 2000, miss: 20, has_vibrato: true }]
}

test "changing the scale ends the note, and the sound waits for the hand to lift" {
  var instrument = Instrument()
  (hand, chromatic) = (Hand { pitch: 6540, loudness: 50 }, Scale { mode: :chromatic })
  for _ in 0..100 { _ = instrument.play(hand, Scale {}, 100) }
  expect instrument.sound?.correction == -140

  expect instrument.play(hand, chromatic, 100).map(held => held.note) == [64]
  _ = instrument.play(hand, chromatic, 100)
  expect instrument.sound is none

  _ = instrument.play(none, chromatic, 100)
  _ = instrument.play(hand, chromatic, 100)
  expect instrument.sound?.correction == 0
}

type Place = Int where 6000 <= it <= 7200
type Ticks = Int where 1 <= it <= 70

test "whatever is played, every note that's written is in the scale" (
  scale: Scale,
  moves: List<(Place, u8, Ticks)>,
) {
  pitches = moves.flat_map(((place, width, ticks)) => sway(place, width, 5.0, ticks))
  expect notes_of(pitches, scale: scale).all(held => scale.has(held.note))
}

test "a note that's broken off by a slow wobble's first swings is written once, in full" {
  notes = notes_of(still(6420, 100) + sway(6420, 150, 1.5, 300))
  expect notes == [HeldNote { note: 64, ms: 4000, miss: 20, has_vibrato: true }]
}

test "a slow wobble's first crest isn't written as the next note" {
  notes = notes_of(sway(6445, 30, 1.5, 400), scale: Scale { mode: :major })
  expect notes == [HeldNote { note: 64, ms: 4000, miss: 45, has_vibrato: true }]
}

test "a slow wobble doesn't swallow a short note just before it" {
  hand = still(6430, 40) + slide(6430, 6480, 5) + sway(6480, 150, each(1.5, 2.0, 3.0), 300)
  notes = notes_of(hand, scale: Scale { mode: :major })
  expect notes.map(held => (Int(held.note), held.has_vibrato)) == [(64, false), (65, true)]
  expect notes.sum(held => held.ms) == 3450
}

test "a note that's left and come back to is written twice" {
  again = each(still(6400, 50), sway(6400, 60, 1.5, 300), sway(6400, 60, 5.0, 100))
  notes = notes_of(still(6400, 50) + slide(6400, 6580, 30) + slide(6580, 6400, 30) + again)
  expect notes.map(held => Int(held.note)) == [64, 64]
}

test "a note is final once the hand is a whole tone away" {
  var instrument = Instrument()
  for pitch in still(6420, 50) + slide(6420, 6619, 40) {
    expect instrument.play(Hand { pitch, loudness: 50 }, Scale {}, 100) == []
  }

  expect instrument.holding() is none and instrument.drafts.notes().size == 1
  expect instrument.play(Hand { pitch: 6620, loudness: 50 }, Scale {}, 100).map(held => held.note)
    == [64]
  expect instrument.drafts.notes() == []
}

test "a held note is still joined to a wobble whose second crest lasted long enough to be written" {
  notes = notes_of(still(6400, 100) + sway(6400, each(40, 50, 60), 1.3, 300))
  expect notes == [HeldNote { note: 64, ms: 4000, has_vibrato: true }]
}
