// The written list of held notes.
import json { Json }
import ./scale { Scale }

pub const capacity = 300

// The notes of a piano, which go well past both ends of the instrument.
pub type Note = Int where 21 <= it <= 108

// `miss` is how many cents sharp the hand was, where it stayed longest.
pub data HeldNote { note: Note, ms: Size, miss: i16 = 0, has_vibrato: Bool = false }
pub HeldNote is Json

// The notes are private, so the only way to read them is through a scale.
pub type Notebook { notes: List<HeldNote> }
pub Notebook is Json

pub fn Notebook.new() -> Notebook { Notebook { notes: [] } }

pub fn Notebook.is_empty(self) -> Bool { @notes.is_empty() }

// This counts the notes of every scale.
pub fn Notebook.size(self) -> Size { @notes.size }

pub fn Notebook.is_full(self) -> Bool { @notes.size >= capacity }

// Notes from other scales are left out but not erased, so trying another scale loses nothing.
pub fn Notebook.written_in(self, scale: Scale) -> List<HeldNote> {
  claim every held in result { scale.has(held.note) }
  claim every held in @notes { result.has(held) == scale.has(held.note) }

  @notes.filter(held => scale.has(held.note))
}

// Wherever the notes are cut in two, the earlier ones are read first. So they keep their order, and
// a note that was played twice is read twice.
pub proof fn notes_are_read_in_order(
  whole: Notebook,
  earlier: Notebook,
  later: Notebook,
  scale: Scale,
) {
  require whole.notes == earlier.notes + later.notes
  claim whole.written_in(scale) == earlier.written_in(scale) + later.written_in(scale)
}

pub fn Notebook.count_outside(self, scale: Scale) -> Int {
  claim result + @written_in(scale).size == @notes.size

  @notes.size - @notes.count(held => scale.has(held.note))
}

// When the notebook is full, its oldest note makes room.
pub fn Notebook.write(edit self, held: HeldNote) {
  claim @notes == (old @notes + [held])[max(old @notes.size + 1 - capacity, 0)..]

  // A note is dropped just when the page has said that the list is full.
  claim (@notes == old @notes + [held]) == not old @is_full()

  @notes.push(held)
  @notes.remove_range(0, max(@notes.size - capacity, 0))
}

pub fn Notebook.including(take self, unsaved: [HeldNote]) -> Notebook {
  claim result.notes == followed_by(old @notes, unsaved)

  for held in unsaved { @write(held) }
  self
}

// Puts back notes that were cleared, ahead of any that have been written since.
pub fn Notebook.restore(edit self, cleared: Notebook) {
  claim @notes == followed_by(cleared.notes, old @notes)

  for held in replace(edit @notes, cleared.notes) { @write(held) }
}

// Only writing drops notes, even from a saved notebook that's over its capacity.
spec fn followed_by(earlier: [HeldNote], later: [HeldNote]) -> [HeldNote] {
  if later.is_empty() { return earlier }
  (earlier + later)[max(earlier.size + later.size - 300, 0)..]
}
