// The playing field, where height is pitch and distance to the right is loudness. It spans two
// octaves of the key, so every key has its notes in the same places.
import ./instrument { Hand }
import ./scale { Key, Scale, semitone }

const semitones = 24

// The hand can go a little past the outer tonics, to leave room for vibrato there. It stops short
// of a semitone, so that the nearest note is always one that's in view.
const hand_margin = 95
const view_margin = 150
const edge = view_margin - hand_margin

// The field's height, in cents.
pub const height = semitones * semitone + 2 * view_margin

// A place on the field, as fractions of its width and height from the top left corner.
pub data Position { across: F64, down: F64 }

pub fn hand_at(key: Key, position: Position) -> Hand {
  Hand {
    pitch: top(key) - position.cents_down(),
    loudness: (position.across * 100.0).round().to_int_clamped(0, 100),
  }
}

// How far apart the pitches at two places are.
pub fn Position.cents_from(self, other: Position) -> Int {
  (@cents_down() - other.cents_down()).abs()
}

fn Position.cents_down(self) -> Int {
  (@down * F64(height)).round().to_int_clamped(edge, height - edge)
}

// The nearest place from which a hand can swing this many cents each way.
pub fn Position.with_room_for(self, cents: F64) -> Position {
  room = (F64(edge) + cents) / F64(height)
  Position { ..self, down: @down.clamp(room, 1.0 - room) }
}

// How many cents a pitch is below the top of the field.
pub fn depth(key: Key, pitch: Int) -> Int { top(key) - pitch }

pub fn percent_down(key: Key, pitch: Int) -> F64 { F64(depth(key, pitch)) * 100.0 / F64(height) }

// The scale's notes that are in view, from the lowest.
pub fn notes(scale: Scale) -> List<Int> {
  List.filled_by(semitones + 3, step => scale.key.tonic - 1 + step).filter(note => scale.has(note))
}

// A short field has no room for two labels a semitone apart, so only these notes keep theirs.
// `next` is the note that a lesson is waiting for.
pub fn spaced_notes(scale: Scale, next: Int?) -> List<Int> {
  var spaced = notes(scale).filter(note => scale.is_home(note) or next == note)
  for note in notes(scale) {
    if spaced.all(other => (other - note).abs() > 1) { spaced.push(note) }
  }

  spaced
}

fn top(key: Key) -> Int { (key.tonic + semitones) * semitone + view_margin }
