// The notebook, which is kept in the browser.
import storage
import ../rules/notebook { HeldNote, Notebook }
import ./settings
import ./undo { undo_stack }

live saved = storage.slot("notebook", Notebook())
live clearings = undo_stack<Notebook>(:written_notes, on.undo: restore(value))

pub live book = @saved.value

pub fn write(held: HeldNote) { @saved.change(it => it.write(held)) }

pub fn clear() {
  taken = @saved.change(it => replace(edit it, Notebook()))
  @clearings.offer(describe_clearing(taken), taken)
}

fn restore(taken: Notebook) { @saved.change(it => it.restore(taken)) }

fn describe_clearing(taken: Notebook) -> Text {
  (count, hidden) = (taken.size().with_noun("note", "notes"), taken.count_outside(settings.scale))
  if hidden == 0 { "{count} cleared" } else { "{count} cleared, {hidden} of them hidden" }
}
