// The notebook, which is kept in the browser.
import storage
import widgets/toasts
import ../rules/notebook { HeldNote, Notebook }
import ./settings

data Clearing { taken: Notebook, notice: Text }

live saved = storage.slot("notebook", Notebook())

// What each Clear took, for as long as it can be undone.
var cleared: List<Clearing> = []

pub live book = @saved.value

pub fn write(held: HeldNote) { @saved.change(it => it.write(held)) }

// There's one Undo at a time, for the latest Clear, so that the notes come back in order.
pub action clear() {
  restart if running

  taken = @saved.change(it => replace(edit it, Notebook()))
  @cleared.push(Clearing { taken, notice: describe_clearing(taken) })
  while @cleared.last()?.notice is some(notice) {
    if not await toasts.show_with_button(notice, "Undo") { break }
    latest = @cleared.remove(@cleared.size - 1)
    @saved.change(it => it.restore(latest.taken))
  }

  @cleared = []
}

fn describe_clearing(taken: Notebook) -> Text {
  (count, hidden) = (taken.size().with_noun("note", "notes"), taken.count_outside(settings.scale))
  if hidden == 0 { "{count} cleared" } else { "{count} cleared, {hidden} of them hidden" }
}
