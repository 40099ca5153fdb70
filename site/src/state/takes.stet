// The one take, which is kept in the browser.
import storage
import ../rules/recorder { Take }

live saved = storage.slot<Take?>("take", none, shows_notice: false)

pub live current = @saved.value
pub live is_unsaved = @saved.has_failed

pub fn keep(take recorded: Take) { @saved.set(recorded) }
