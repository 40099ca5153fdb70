// The tune that the player is learning, and how far they've got.
import ../rules/notebook { HeldNote }
import ../rules/progress { Progress }
import ../rules/tune { Tune }
import ./settings

pub var chosen: Tune? = none
var so_far = Progress()

pub live notes_played = @so_far.played
pub live notes = @chosen?.notes(settings.scale) else []
pub live next_note: Int? = @notes.get(@notes_played)

// A tune would have the wrong notes in another kind of scale, though any key will do.
task end_at_new_mode {
  restart on settings.scale.mode

  if @chosen?.mode != settings.scale.mode { @chosen = none }
}

pub fn choose(tune: Tune?) {
  if tune is some(wanted) { settings.choose_mode(wanted.mode) }
  @chosen = tune
  start_over()
}

pub fn start_over() { @so_far.start_over() }

pub fn hear(final: [HeldNote], drafts: [HeldNote]) { @so_far.follow(@notes, final, drafts) }
