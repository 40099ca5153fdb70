// The tune that the player is learning, and how far they've got.
import ../rules/tune { Tune }
import ./settings

pub var chosen: Tune? = none
pub var notes_played = 0

pub live notes = @chosen?.notes(settings.scale) else []
pub live next_note: Int? = @notes.get(@notes_played)

// A tune would have the wrong notes in another kind of scale, though any key will do.
task end_at_new_mode {
  restart on settings.scale.mode

  if @chosen?.mode != settings.scale.mode { @chosen = none }
}

pub fn choose(tune: Tune?) {
  if tune is some(wanted) { settings.choose_mode(wanted.mode) }
  @chosen = tune
  start_over()
}

pub fn start_over() { @notes_played = 0 }

// A wrong note costs nothing. The lesson just goes on waiting for the right one.
pub fn hear(note: Int) {
  if @next_note == note { @notes_played += 1 }
}
