// Slow wobbles, and the moves that look like them, played through the whole instrument.
import ./instrument { Hand, Instrument, Sound }
import ./moves { in_pixels, slide, still, sway }
import ./notebook { HeldNote }
import ./scale { Scale }

data Recording { sounds: List<Sound>, notes: List<HeldNote> }

// Plays the pitches at full forgiveness, and lifts the hand.
fn record(pitches: [Pitch], scale: Scale = Scale {}) -> Recording {
  var theremin = Instrument(), recording = Recording { sounds: [], notes: [] }
  for hand in pitches.map(pitch => some(Hand { pitch, loudness: 50 })) + [none] {
    if theremin.play(hand, scale, 100) is some(held) { recording.notes.push(held) }
    if theremin.sound is some(sound) { recording.sounds.push(sound) }
  }

  recording
}

fn Recording.written(self) -> List<(Int, Bool)> {
  @notes.map(held => (Int(held.note), held.has_vibrato))
}

fn width_and_center(pitches: [Int]) -> (Int, Int) {
  (some(low), some(high)) = (pitches.min(), pitches.max()) else panic("nothing was played")
  (high - low, (low + high) / 2)
}

fn heard(sounds: [Sound]) -> (Int, Int) { width_and_center(sounds.map(sound => sound.heard())) }

fn is_vibrato(sound: Sound) -> Bool { sound.gesture is :vibrato(_, _) }

test "a slow wobble from the press keeps its width, and is one note" {
  (miss, played, hertz) = each((0, 120, 1.5), (0, 60, 1.5), (50, 120, 2.0))
  recording = record(sway(6400 + miss, played, hertz, 400))
  (width, center) = heard(recording.sounds[200..])
  expect (width - played).abs() <= played / 10
  expect (center - 6400).abs() <= 10
  expect recording.sounds[200..].all(is_vibrato)
  expect recording.written() == [(64, true)]
  expect recording.notes[0].ms >= 3000 and (recording.notes[0].miss - miss).abs() <= 10
}

test "a slow wobble in whole pixels that ends a slide keeps its width, and is one note" {
  recording = record(in_pixels(slide(6000, 6450, 30) + sway(6450, 60, 2.0, 400), 5))
  (width, center) = heard(recording.sounds[230..])
  expect 54 <= width <= 66
  expect (center - 6400).abs() <= 10
  expect recording.written() == [(64, true)]
}

test "a slow wobble that grows out of a held note marks that note with vibrato" {
  recording = record(still(6450, 100) + sway(6450, 60, 1.5, 300))
  expect heard(recording.sounds[300..]) == (60, 6400)
  expect recording.notes == [HeldNote { note: 64, ms: 4000, miss: 50, has_vibrato: true }]
}

test "a tune that rests on two notes a semitone apart isn't vibrato" {
  up = still(6400, 45) + slide(6400, 6500, 5) + still(6500, 45)
  recording = record(up + slide(6500, 6400, 5) + up, scale: Scale { mode: :major })
  expect not recording.sounds.any(is_vibrato)
  expect recording.written() == [(64, false), (65, false), (64, false), (65, false)]
}

test "a wide, slow swoop is a slide throughout" {
  recording = record(sway(7000, 600, 1.5, 400))
  expect recording.sounds.all(sound => sound.gesture is :slide and sound.correction == 0)
  expect recording.notes == []
}
