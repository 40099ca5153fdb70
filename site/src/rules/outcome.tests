// Plays the whole instrument for other tests, at full forgiveness, and lifts the hand at the end.
import ./ghost { Ghost }
import ./instrument { Hand, Instrument, Sound }
import ./notebook { HeldNote }
import ./scale { Pitch, Scale }

// There's a sound for each tick that had one.
pub data Outcome { sounds: List<Sound>, notes: List<HeldNote> }

pub fn play(pitches: [Pitch], scale: Scale = Scale {}) -> Outcome {
  play_hands(pitches.map(pitch => some(Hand { pitch, loudness: 50 })), scale)
}

pub fn recite(take ghost: Ghost, scale: Scale) -> Outcome {
  var hands = List<Hand?>()
  while not ghost.is_finished() { hands.push(ghost.next()) }
  play_hands(hands, scale)
}

fn play_hands(hands: [Hand?], scale: Scale) -> Outcome {
  var theremin = Instrument(), outcome = Outcome { sounds: [], notes: [] }
  for hand in hands + [none] {
    outcome.notes += theremin.play(hand, scale, 100)
    if theremin.sound is some(sound) { outcome.sounds.push(sound) }
  }

  outcome
}

// Each note, and whether it has a vibrato mark.
pub fn Outcome.written(self) -> List<(Int, Bool)> {
  @notes.map(held => (Int(held.note), held.has_vibrato))
}

pub fn width_and_center(pitches: [Int]) -> (Int, Int) {
  (some(low), some(high)) = (pitches.min(), pitches.max()) else panic("nothing was played")
  (high - low, (low + high) / 2)
}

pub fn heard(sounds: [Sound]) -> (Int, Int) { width_and_center(sounds.map(sound => sound.heard())) }

pub fn is_vibrato(sound: Sound) -> Bool { sound.gesture is :vibrato(_, _) }

// Whether a center may be tuned to this note. Near the halfway point, either neighbor will do.
pub fn suits(scale: Scale, center: Pitch, note: Int) -> Bool {
  note == scale.nearest(center - 20) or note == scale.nearest(center + 20)
}
