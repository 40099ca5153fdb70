// The notebook, which is kept in the browser.
import storage
import widgets/toasts
import ../rules/notebook { HeldNote, Notebook }

live saved = storage.slot("notebook", Notebook())

pub live book = @saved.value

pub fn write(held: HeldNote) { @saved.change(it => it.write(held)) }

pub action clear() {
  overlap if running

  cleared = @saved.change(it => replace(edit it, Notebook()))
  if await toasts.show_with_button("Notes cleared", "Undo") {
    @saved.change(it => it.restore(cleared))
  }
}
