// How a note is written in a given scale.
import ./scale { Scale }

const letters = ["C", "D", "E", "F", "G", "A", "B"]
const white_keys = [0, 2, 4, 5, 7, 9, 11]

pub table Accidental | sign: Str {
  natural            | ""
  sharp              | "♯"
  flat               | "♭"
}

// `step` counts letters up from middle C, so it's also the note's place on a staff.
pub data Spelling { step: Int, accidental: Accidental }

// A white key always gets its own letter, which spares a beginner from E♯ and C♭.
pub fn spell(scale: Scale, note: Int) -> Spelling {
  if white_step(note) is some(step) { return Spelling { step, accidental: :natural } }
  below = white_step(note - 1) else panic("a black key has a white key below it")
  if uses_flats(scale) {
    Spelling { step: below + 1, accidental: :flat }
  } else {
    Spelling { step: below, accidental: :sharp }
  }
}

// A name such as "F♯4", where middle C is "C4".
pub fn name(scale: Scale, note: Int) -> Text {
  Spelling { step, accidental } = spell(scale, note)
  "{letters[step.floor_mod(7)]}{accidental.sign}{4 + step.floor_div(7)}"
}

fn white_step(note: Int) -> Int? {
  letter = try white_keys.find(note.floor_mod(12))
  letter + 7 * (note.floor_div(12) - 5)
}

fn uses_flats(scale: Scale) -> Bool {
  if scale.mode.is_minor {
    scale.key is :c | :d | :e_flat | :f | :g | :b_flat
  } else {
    scale.key is :c_sharp | :e_flat | :f | :g_sharp | :b_flat
  }
}
