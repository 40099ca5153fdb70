// Runs the instrument, a frame at a time.
import ../audio/speaker { Speaker, Tone }
import ../rules/field
import ../rules/instrument { Hand, Instrument }
import ../rules/pacer { Pacer }
import ../rules/trail { Trail }
import ./hand
import ./notes
import ./settings

var theremin = Instrument()
pub var history = Trail()
pub var can_sound = true

pub live sound = @theremin.sound
live holding = @theremin.holding()
pub live is_holding = @holding is not none

// A note shows as soon as it has been held long enough, though it's only saved when it ends.
pub live written = notes.book.including(@holding).written_in(settings.scale)

task play_frames {
  run while hand.is_down or @history.is_moving()

  var pacer = Pacer(), last_frame = await Window.next_frame()
  loop {
    now = await Window.next_frame()
    for placed in pacer.ticks(now - last_frame, players_hand()) { play_tick(placed) }
    update_speaker()
    last_frame = now
  }
}

// A button or a key that's let go in another window is never reported, and a hidden tab gets no
// frames in which to stop. Either would leave a note sounding forever.
task stop_when_away {
  loop {
    await Window.wait_for(["blur", "visibilitychange"])
    hand.lift()
    if @sound is not none { end_sound() }
  }
}

fn players_hand() -> Hand? {
  if hand.is_down { field.hand_at(settings.scale.key, hand.position) } else { none }
}

fn play_tick(placed: Hand?) {
  ended = @theremin.play(placed, settings.scale, settings.forgiveness)
  if ended is some(held) { notes.write(held) }
  @history.record(@theremin.sound)
}

fn update_speaker() {
  Speaker.play(@sound.map(now => Tone {
    pitch: now.heard(),
    loudness: now.hand.loudness,
    voice: settings.voice,
  }))
}

// Ends any sound at once, so that the next one owes nothing to it.
pub fn end_sound() {
  play_tick(none)
  update_speaker()
}

pub fn wake_speaker() { @can_sound = Speaker.wake() }

// The player is about to play. A sound that's still going carries on, so its correction can't
// jump, and one that a change of scale cut off can start afresh.
pub fn get_ready() {
  wake_speaker()
  if @sound is none { end_sound() }
}
