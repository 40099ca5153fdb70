// Plays the take. It has its own frames and its own part of the speaker, and never goes through the
// instrument, so it can't change how the player's hand is tuned or what's written.
import ../audio/speaker { Speaker, Tone }
import ../rules/replay { Replay }
import ../rules/trail { Trail }
import ./takes

var under_way: Replay? = none
pub var loops = false
pub var is_unaided = false
pub var history = Trail()

pub live is_on = @under_way is not none

task play_frames {
  run while @is_on

  loop {
    _ = await Window.next_frame()
    if advance() { update_speaker() } else { stop() }
  }
}

// Returns false once it's over.
fn advance() -> Bool {
  if edit @under_way is some(under_way) {
    return under_way.advance(takes.now_ms(), @loops, @is_unaided, edit @history)
  }

  false
}

task stop_at_new_take {
  restart on takes.current

  if @under_way?.source != takes.current { stop() }
}

pub fn set_loops(turns_on: Bool) { @loops = turns_on }

pub fn set_unaided(turns_on: Bool) { @is_unaided = turns_on }

pub fn start() {
  @under_way = takes.current.map(current => Replay(current, takes.now_ms(), @is_unaided))
  erase_history()
  if @under_way is some(under_way) { under_way.draw(edit @history) }
  update_speaker()
}

pub fn erase_history() { @history = Trail() }

pub fn stop() {
  if @under_way.take() is not none { update_speaker() }
}

fn update_speaker() {
  Speaker.play_take((@under_way?.sounding).map(it => Tone.of(it)))
}
