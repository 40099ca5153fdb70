// The one take, which is kept in the browser.
import storage
import ../rules/recorder { Take }
import ./undo { undo_stack }

// An Undo here would erase a take that another tab has recorded since.
live saved =
  storage.slot<Take?>("take", none, shows_notice: false, on.outside_change: @replacements.forget())

live replacements = undo_stack<Take>(:the_take, on.undo: @saved.set(value))

pub live current = @saved.value
pub live is_unsaved = @saved.has_failed

// The clock that takes are recorded and played by.
pub fn now_ms() -> Int { Clock.monotonic_micros() / 1000 }

pub fn keep(take recorded: Take) {
  if @current is some(earlier) { @replacements.offer("Take replaced", earlier) }
  @saved.set(recorded)
}
