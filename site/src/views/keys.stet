// What each key does on the field.
import ../state/hand { Control }
import ../state/playing

type Command = hold(Control) | record

// These are physical keys, so that one is still recognized if Shift changes while it's down.
table command_for(code: Str) -> Command? {
  "Space"      => :hold(:sound)
  "ArrowUp"    => :hold(:higher)
  "ArrowDown"  => :hold(:lower)
  "ArrowRight" => :hold(:louder)
  "ArrowLeft"  => :hold(:softer)
  "KeyV"       => :hold(:wobble)
  "KeyR"       => :record
  else         => none
}

// A shortcut that uses one of these keys is left to the browser.
pub fn press(event: KeyEvent) {
  if event.ctrl or event.alt or event.meta { return }
  command = command_for(event.code) else return
  event.prevent_default()
  match command {
    :hold(control) => {
      hand.hold(control)
      if not event.repeat { playing.get_ready() }
    }
    :record => if not event.repeat { playing.record_or_stop() }
  }
}

pub fn release(event: KeyEvent) {
  if command_for(event.code) is some(:hold(control)) { hand.let_go(control) }
}
