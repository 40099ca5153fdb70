// The one take, which is kept in the browser.
import storage
import widgets/toasts
import ../rules/recorder { Take }
import ./notices

// An Undo here would erase a take that another tab has recorded since.
live saved =
  storage.slot<Take?>("take", none, shows_notice: false, on.outside_change: forget_replaced())

// The takes that were replaced, for as long as that can be undone.
var replaced: List<Take> = []

pub live current = @saved.value
pub live is_unsaved = @saved.has_failed

// The clock that takes are recorded and played by.
pub fn now_ms() -> Int { Clock.monotonic_micros() / 1000 }

pub fn keep(take recorded: Take) {
  if @current is some(earlier) {
    @replaced.push(earlier)
    offer_undo()
  }

  @saved.set(recorded)
}

// There's one Undo at a time, for the latest recording, as there is for Clear.
action offer_undo() {
  restart if running

  while not @replaced.is_empty() {
    notices.keep_clear()
    if not await toasts.show_with_button("Take replaced", "Undo") { break }
    @saved.set(@replaced.remove(@replaced.size - 1))
  }

  @replaced = []
}

fn forget_replaced() {
  offer_undo.stop()
  @replaced = []
}
