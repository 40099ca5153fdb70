// Plays the take. It has its own frames and its own part of the speaker, and never goes through the
// instrument, so it can't change how the player's hand is tuned or what's written.
import ../audio/speaker { Speaker, Tone }
import ../rules/playback { Playback }
import ./takes

var under_way: Playback? = none
pub var loops = false

pub live is_on = @under_way is not none

task play_frames {
  run while @is_on

  loop {
    _ = await Window.next_frame()
    if edit @under_way is some(under_way) and under_way.advance(takes.now_ms(), @loops) {
      update_speaker()
    } else {
      stop()
    }
  }
}

task stop_at_new_take {
  restart on takes.current

  if @under_way?.source != takes.current { stop() }
}

pub fn set_loops(turns_on: Bool) { @loops = turns_on }

pub fn start() {
  @under_way = takes.current.map(current => Playback(current, takes.now_ms()))
  update_speaker()
}

pub fn stop() {
  if @under_way.take() is not none { update_speaker() }
}

fn update_speaker() {
  tick = if @under_way is some(now) { now.tick_at(now.position) } else { none }
  Speaker.play_take(tick.map(it => Tone {
    pitch: it.heard(),
    loudness: it.loudness,
    voice: it.voice,
  }))
}
