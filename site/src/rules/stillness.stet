// How long the hand has stayed in one place, and how nearly.
import ./scale { Pitch }
import ./wobble

// A hand that stays within this is still. One that's only swaying may go a little further.
pub const still_cents = 16
pub const sway_cents = wobble.narrowest - 1

// The hand has stayed within `cents` for the last `ticks`.
pub table Stillness     | ticks: Size | cents: Int {
  // Either of these is enough to begin a held note.
  still                 | 15          | still_cents
  swaying               | 30          | sway_cents

  // A narrow wobble on a slide hesitates at each crest, but is never as still as either of these.
  dead_still            | 16          | 0
  still_past_hesitation | 22          | still_cents

  // No swing's crest lasts this long, so the hand has settled.
  still_past_crest      | 30          | still_cents

  // This is a whole round of any fast wobble, so a vibrato has died down.
  swaying_for_a_round   | 40          | sway_cents
}

pub fn has_been(pitches: [Pitch], kind: Stillness) -> Bool { range_if(pitches, kind) is not none }

// The lowest and the highest pitch in that time, if the hand has been that still.
pub fn range_if(pitches: [Pitch], kind: Stillness) -> (Pitch, Pitch)? {
  range_within(pitches, kind.ticks, kind.cents)
}

pub fn range_within(pitches: [Pitch], ticks: Size, cents: Int) -> (Pitch, Pitch)? {
  claim if result is not none {
    0 < ticks <= pitches.size
      and (pitches[pitches.size - 1] - pitches[pitches.size - ticks]).abs() <= cents
  }

  (low, high) = try recent_range(pitches, ticks)
  if pitches.size >= ticks and high - low <= cents { (low, high) } else { none }
}

pub fn recent_range(pitches: [Pitch], ticks: Size) -> (Pitch, Pitch)? {
  recent = pitches.last_items(ticks)
  (try recent.min(), try recent.max())
}
