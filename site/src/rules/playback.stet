// Plays a take by the clock, so that neither slow frames nor many rounds can make it drift.
import ./motion { tick_ms }
import ./recorder { Take, Tick }

// `position` counts ticks from the start of the first round.
pub type Playback { pub readonly source: Take, pub readonly position: Size = 0, began_ms: Int }

pub fn Playback.new(take source: Take, now_ms: Int) -> Playback {
  Playback { source, began_ms: now_ms }
}

pub fn Playback.tick_at(self, position: Size) -> Tick? {
  @source.ticks[position % @source.ticks.size]
}

// Returns false once it's over, and then stays on the round's last tick.
pub fn Playback.advance(edit self, now_ms: Int, loops: Bool) -> Bool {
  due = max((now_ms - @began_ms) / tick_ms, @position)
  length = @source.ticks.size
  last = @position - @position % length + length - 1
  is_playing = loops or due <= last
  @position = if is_playing { due } else { last }
  is_playing
}
