import ./field
import ./moves { transcribe }
import ./scale { Scale }

test "notes that are recited would be written as the same notes" (
  scale: Scale,
  choices: List<(u8, u16, Bool)>,
) {
  in_view = field.notes(scale)
  notes = choices.map(((place, ms, has_vibrato)) => {
    HeldNote { note: in_view[place % in_view.size], ms, has_vibrato }
  })

  found = transcribe(Ghost.reciting(notes), scale)
  expect found.map(held => held.note) == notes.map(held => held.note)
}

test "a note that had vibrato gets it again" {
  notes = [HeldNote { note: 60, ms: 1500, has_vibrato: true }, HeldNote { note: 67, ms: 1500 }]
  expect transcribe(Ghost.reciting(notes), Scale {}).map(held => held.has_vibrato) == [true, false]
}
