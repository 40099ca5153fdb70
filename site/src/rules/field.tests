import ./tune { Tune }

test "the middle of the field is the middle tonic, at half loudness" {
  expect hand_at(:c, Position { across: 0.5, down: 0.5 }) == Hand { pitch: 7200, loudness: 50 }
  expect hand_at(:g, Position { across: 0.5, down: 0.5 }).pitch == 6700
  expect percent_down(:g, 6700) == 50.0
}

test "a hand that's dragged off the field stays at its edge" {
  expect hand_at(:c, Position { across: 3.0, down: -1.0 }) == Hand { pitch: 8495, loudness: 100 }
  expect hand_at(:c, Position { across: -3.0, down: 2.0 }) == Hand { pitch: 5905, loudness: 0 }
}

test "wherever the hand is, its nearest note is in view" (scale: Scale, position: Position) {
  expect notes(scale).has(scale.nearest(hand_at(scale.key, position).pitch))
}

// This would fail for a tune with a note next to a home note, since both have to keep their labels.
test "at every step of every lesson, the spaced notes have its note and are a whole tone apart" {
  tune = each(Tune.all)
  scale = Scale { key: each(Key.all), mode: tune.mode }
  for next in tune.notes(scale) {
    spaced = spaced_notes(scale, next).sorted()
    expect [next, scale.key.tonic, scale.key.tonic + 12, scale.key.tonic + 24].all(
      note => spaced.has(note)
    )
    for i in 1..spaced.size { expect spaced[i] - spaced[i - 1] >= 2 }
  }
}
