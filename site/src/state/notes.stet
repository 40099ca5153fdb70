// The notebook, which is kept in the browser.
import storage
import widgets/toasts
import ../rules/notebook { HeldNote, Notebook }

live saved = storage.slot("notebook", Notebook())

// What each Clear took, for as long as it can be undone.
var cleared: List<Notebook> = []

pub live book = @saved.value

pub fn write(held: HeldNote) { @saved.change(it => it.write(held)) }

// There's one Undo at a time, for the latest Clear, so that the notes come back in order.
pub action clear() {
  restart if running

  @cleared.push(@saved.change(it => replace(edit it, Notebook())))
  while not @cleared.is_empty() {
    if not await toasts.show_with_button("Notes cleared", "Undo") { break }
    latest = @cleared.remove(@cleared.size - 1)
    @saved.change(it => it.restore(latest))
  }

  @cleared = []
}
