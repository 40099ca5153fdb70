// Plays a take by the clock, so that neither slow frames nor many rounds can make it drift.
import ./instrument { Hand, Sound }
import ./motion { tick_ms }
import ./recorder { Take, Tick }
import ./trail { Trail }

// `position` counts ticks from the start of the first round.
pub type Playback { pub readonly source: Take, pub readonly position: Size = 0, began_ms: Int }

pub fn Playback.new(take source: Take, now_ms: Int) -> Playback {
  claim result.source == source and result.position == 0 and result.began_ms == now_ms

  Playback { source, began_ms: now_ms }
}

pub fn Playback.tick_at(self, position: Size) -> Tick? {
  // Every round is the take itself.
  claim every at, tick in @source.ticks {
    if position % @source.ticks.size == at { result == tick }
  }

  @source.ticks[position % @source.ticks.size]
}

// Returns false once it's over, and then stays on the round's last tick.
pub fn Playback.advance(edit self, now_ms: Int, loops: Bool) -> Bool {
  spec on_time = max((now_ms - old @began_ms) / 10, old @position)
  spec round = old @position / old @source.ticks.size
  claim @source == old @source and @began_ms == old @began_ms
  claim result == (loops or on_time / @source.ticks.size == round)
  claim @position == if result { on_time } else { (round + 1) * @source.ticks.size - 1 }

  due = max((now_ms - @began_ms) / tick_ms, @position)
  length = @source.ticks.size
  last = @position - @position % length + length - 1
  is_playing = loops or due <= last
  @position = if is_playing { due } else { last }
  is_playing
}

// Adds the ticks from this position up to the present one.
pub fn Playback.draw(self, edit shown: Trail, from: Int) {
  for position in max(from, @position - trail.length)..=@position {
    tick = @tick_at(position)
    if tick?.begins_sound == true { shown.record(none) }
    shown.record(tick.map(it => as_sound(it)))
  }
}

// A take's trail has one color, so it needs no gestures.
fn as_sound(tick: Tick) -> Sound {
  hand = Hand { pitch: tick.pitch, loudness: tick.loudness }
  Sound { hand, correction: tick.correction, gesture: :slide, aim: none }
}
