fn notebook_of(notes: [Note]) -> Notebook {
  var notebook = Notebook()
  for note in notes { notebook.write(HeldNote { note, ms: 500 }) }
  notebook
}

fn notes_in(notebook: Notebook, scale: Scale) -> List<Int> {
  notebook.written_in(scale).map(held => Int(held.note))
}

test "notes outside the chosen scale are left out and counted" {
  notebook = notebook_of([60, 65, 67, 71, 60])
  expect notes_in(notebook, Scale {}) == [60, 67, 60]
  expect notebook.count_outside(Scale {}) == 2
  expect notes_in(notebook, Scale { mode: :major }) == [60, 65, 67, 71, 60]
}

test "notes are read in the order that they were played, with the unsaved ones last" {
  unsaved = [HeldNote { note: 69, ms: 500 }, HeldNote { note: 62, ms: 500 }]
  notebook = notebook_of([67, 60, 65, 60, 64]).including(unsaved)
  expect notes_in(notebook, Scale {}) == [67, 60, 60, 64, 69, 62]
}

test "a full notebook drops its oldest note" {
  notebook = notebook_of([Note(62)] + List.filled(299, Note(60)) + [Note(64)])
  notes = notes_in(notebook, Scale {})
  expect (notes.size, notes[0], notes[299]) == (300, 60, 64)
}

test "restored notes come before those written since" {
  var notebook = notebook_of([67])
  notebook.restore(notebook_of([60, 62]))
  expect notes_in(notebook, Scale {}) == [60, 62, 67]
}
