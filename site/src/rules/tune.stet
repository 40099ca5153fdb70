// The openings of some slow, well-known tunes, to listen to and to learn.
import ./ghost { Ghost, Move }
import ./scale { Mode, Scale, semitone }

const beat_ms = 500

// How far the demonstration's hand lands from each note in turn, as a percentage of the most
// that it could get away with.
const misses = [45, -55, 35, -30, 50, -45, 60, -40, 30]

pub table Tune  | title: Str      | mode: Mode {
  amazing_grace | "Amazing Grace" | :major_pentatonic
  ode_to_joy    | "Ode to Joy"    | :major
  sakura        | "Sakura"        | :hirajoshi
  swan_lake     | "Swan Lake"     | :minor
}

// Each note is in semitones from the tonic in the middle of the field.
table steps_of(tune: Tune) -> List<Int> {
  :amazing_grace => [-5, 0, 4, 0, 4, 2, 0, -3, -5, -5, 0, 4, 0, 4, 2, 7]
  :ode_to_joy    => [4, 4, 5, 7, 7, 5, 4, 2, 0, 0, 2, 4, 2, 0, 0]
  :sakura        => [0, 0, 2, 0, 0, 2, 0, 2, 3, 2, 0, 2, 0, -4, -5]
  :swan_lake     => [7, 0, 2, 3, 5, 7, 3, 7, 3, 7, 0, 3, 0, -4, 3, 0]
}

table beats_of(tune: Tune) -> List<Int> {
  :amazing_grace => [2, 4, 1, 1, 4, 2, 4, 2, 4, 2, 4, 1, 1, 4, 2, 6]
  :ode_to_joy    => [2, 2, 2, 2, 2, 2, 2, 2, 2, 2, 2, 2, 3, 1, 4]
  :sakura        => [2, 2, 4, 2, 2, 4, 2, 2, 2, 2, 2, 1, 1, 4, 5]
  :swan_lake     => [4, 1, 1, 1, 1, 3, 1, 3, 1, 3, 1, 1, 1, 1, 1, 5]
}

// In a scale that isn't the tune's own, each note bends to the nearest one that the scale has.
pub fn Tune.notes(self, scale: Scale) -> List<Int> {
  claim every note in result { scale.has(note) }
  claim result.size == steps_of(self).size

  steps_of(self).map(step => scale.nearest((scale.key.tonic + 12 + step) * semitone))
}

// A ghost who plays as a beginner would, missing every note.
pub fn Tune.demonstration(self, scale: Scale) -> Ghost {
  (notes, beats) = (@notes(scale), beats_of(self))
  Ghost(List.filled_by(notes.size, i => {
    Move {
      note: notes[i],
      miss: cents_missed(scale, notes[i], misses[i % misses.size]),
      ms: beats[i] * beat_ms,
      has_vibrato: beats[i] >= 3,
      slide_ms: 70 * min(beats[i], 4),
    }
  }))
}

// How far it is from a note to this percentage of the way to the halfway point above or below it.
pub fn cents_missed(scale: Scale, note: Int, percent: Int) -> Int {
  side = if percent < 0 { -1 } else { 1 }
  scale.half_gap(note * semitone + side) * percent / 100
}
