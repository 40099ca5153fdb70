// Runs the instrument a frame at a time, for the player's hand or for the ghost's.
import ../audio/speaker { Speaker, Tone }
import ../rules/field
import ../rules/ghost { Ghost }
import ../rules/instrument { Hand, Instrument }
import ../rules/motion { tick_ms }
import ../rules/pacer { Pacer }
import ../rules/trail { Trail }
import ./hand
import ./lesson
import ./notes
import ./recording
import ./replay
import ./settings

// In a recital, the ghost plays one of these. To play the take is a replay, which is in
// replay.stet.
pub type Piece = written_notes | tune
data Recital { piece: Piece, ghost: Ghost }

var theremin = Instrument()
var recital: Recital? = none
pub var history = Trail()
pub var can_sound = true

pub live sound = @theremin.sound
pub live is_ghost_playing = @recital is not none

// The ghost's notes are never written, since the notebook is the player's.
live unsaved = if @recital is none { @theremin.scribe.drafts.notes() } else { [] }
pub live is_holding = @recital is none and @theremin.scribe.holding() is not none

// A note shows as soon as it has been held long enough, though it's only saved once it's final.
pub live all_notes = notes.book.including(@unsaved)
pub live written = @all_notes.written_in(settings.scale)

// The frames outlast the hand until the instrument has heard that it's lifted.
live needs_frames =
  hand.is_active or @theremin.is_touched() or @is_ghost_playing or @history.is_moving()

task play_frames {
  run while @needs_frames

  var pacer = Pacer(), last_frame: F64? = none
  loop {
    now = await Window.next_frame()

    // The instrument hears a lift and a fresh press, but the speaker gets no silence between them.
    if hand.take_new_sound() and @recital is none {
      play_tick(none)
      (pacer, last_frame) = (Pacer(), none)
    }

    // The first frame counts as one tick, so that a note starts without waiting for a second.
    elapsed_ms = if last_frame is some(before) { now - before } else { F64(tick_ms) }
    hand.follow_keys(elapsed_ms / 1000.0)
    for placed in pacer.ticks(elapsed_ms, players_hand()) {
      if @recital is none { play_tick(placed) } else { play_ghosts_tick() }
    }

    update_speaker()
    recording.keep_time()
    last_frame = now
  }
}

task record_rests {
  run while recording.is_on and not @needs_frames

  loop {
    _ = await Window.next_frame()
    recording.keep_time()
  }
}

// A button or a key that's let go in another window is never reported, and a hidden tab gets no
// frames in which to stop. Either would leave a note sounding forever.
task stop_when_away {
  loop {
    await Window.wait_for(["blur", "visibilitychange"])
    hand.lift()
    stop_all_but_hand()
    if @sound is not none { end_sound() }
  }
}

// A take that has stopped stays to be looked at, until something else is played.
task erase_stopped_take {
  run while @sound is not none and not replay.is_on

  replay.erase_history()
}

// The ghost's notes belong to the scale that it began in.
task stop_at_new_scale {
  restart on settings.scale

  stop_recital()
}

// A recital marks its notes by their places in the list.
task stop_at_new_notes {
  restart on @written

  if place_in(:written_notes) is not none { stop_recital() }
}

fn players_hand() -> Hand? {
  if hand.is_down { field.hand_at(settings.scale.key, hand.position) } else { none }
}

fn play_tick(placed: Hand?) {
  finished = @theremin.play(placed, settings.scale, settings.forgiveness)
  @history.record(@theremin.sound)
  if @recital is not none { return }
  recording.hear(@theremin.sound)
  for held in finished { notes.write(held) }
  lesson.hear(finished, @theremin.scribe.drafts.notes())
}

fn play_ghosts_tick() {
  if edit @recital is some(recital) and not recital.ghost.is_finished() {
    placed = recital.ghost.next()
    play_tick(placed)
  } else {
    stop_recital()
  }
}

fn update_speaker() {
  voice = settings.voice
  Speaker.play(@sound.map(now => Tone { pitch: now.heard(), loudness: now.hand.loudness, voice }))
}

// Ends any sound at once, so that the next one owes nothing to it.
fn end_sound() {
  play_tick(none)
  update_speaker()
}

pub fn wake_speaker() { @can_sound = Speaker.wake() }

// The player is about to play. A sound of theirs that's still going isn't ended here, so its
// correction can't jump, and one that a change of scale cut off can start afresh.
pub fn get_ready() {
  wake_speaker()
  stop_recital()
  if @sound is none {
    end_sound()

    // A rest is timed up to the press itself, which comes between two frames.
    recording.keep_time()
  }
}

// Only one of a recording, the take and the ghost goes on at a time.
fn stop_all_but_hand() {
  recording.stop()
  replay.stop()
  stop_recital()
}

pub fn record_or_stop() {
  if recording.is_on { return recording.stop() }
  stop_all_but_hand()
  recording.start(@sound)
}

pub fn play_take_or_stop() {
  if replay.is_on { return replay.stop() }
  wake_speaker()
  stop_all_but_hand()
  replay.start()
}

pub fn start_recital(piece: Piece, take ghost: Ghost) {
  wake_speaker()
  stop_all_but_hand()
  end_sound()
  @recital = Recital { piece, ghost }
}

pub fn stop_recital() {
  if @recital is none { return }
  end_sound()
  @recital = none
}

// Which note of this piece the ghost is on, if it's playing it.
pub fn place_in(piece: Piece) -> Int? {
  if @recital is some(recital) and recital.piece == piece { recital.ghost.current } else { none }
}
