import ./field
import ./outcome { recite }
import ./scale { Scale }

test "notes that are recited would be written as the same notes" (
  scale: Scale,
  choices: List<(u8, u16, Bool)>,
) {
  in_view = field.notes(scale)
  notes = choices.map(((place, ms, has_vibrato)) => {
    HeldNote { note: in_view[place % in_view.size], ms, has_vibrato }
  })

  found = recite(Ghost.reciting(notes), scale).notes
  expect found.map(held => held.note) == notes.map(held => held.note)
}

test "a note that had vibrato gets it again" {
  notes = [HeldNote { note: 60, ms: 1500, has_vibrato: true }, HeldNote { note: 67, ms: 1500 }]
  expect recite(Ghost.reciting(notes), Scale {}).notes.map(held => held.has_vibrato)
    == [true, false]
}
