// Plays a take by the clock, so that neither slow frames nor many rounds can make it drift.
import ./instrument { Hand, Sound }
import ./motion { tick_ms }
import ./recorder { Take, Tick }
import ./trail { Trail }
import ./tuner { largest_step }

pub type Playback {
  pub readonly source: Take,

  // This counts ticks from the start of the first round.
  pub readonly position: Size = 0,
  began_ms: Int,

  // The present tick, as it's heard.
  pub readonly sounding: Tick?,
}

pub fn Playback.new(take source: Take, now_ms: Int, is_unaided: Bool) -> Playback {
  claim result.source == source and result.position == 0 and result.began_ms == now_ms

  sounding = follow(none, source.ticks[0], is_unaided)
  Playback { source, began_ms: now_ms, sounding }
}

fn Playback.tick_at(self, position: Size) -> Tick? {
  // Every round is the take itself.
  claim every at, tick in @source.ticks {
    if position % @source.ticks.size == at { result == tick }
  }

  @source.ticks[position % @source.ticks.size]
}

// Plays and draws each tick up to now. Returns false once it's over, and then stays on the round's
// last tick.
pub fn Playback.advance(
  edit self,
  now_ms: Int,
  loops: Bool,
  is_unaided: Bool,
  edit shown: Trail,
) -> Bool {
  spec on_time = max((now_ms - old @began_ms) / 10, old @position)
  spec round = old @position / old @source.ticks.size
  claim @source == old @source and @began_ms == old @began_ms
  claim result == (loops or on_time / @source.ticks.size == round)
  claim @position == if result { on_time } else { (round + 1) * @source.ticks.size - 1 }

  due = max((now_ms - @began_ms) / tick_ms, @position)
  length = @source.ticks.size
  last = @position - @position % length + length - 1
  is_playing = loops or due <= last
  @play_until(if is_playing { due } else { last }, is_unaided, edit shown)
  is_playing
}

fn Playback.play_until(edit self, end: Size, is_unaided: Bool, edit shown: Trail) {
  // After a long stall, the oldest ticks wouldn't be seen, and any glide would be over.
  if end - @position > trail.length {
    @position = end - trail.length
    @sounding = follow(none, @tick_at(@position), is_unaided)
    @draw(edit shown)
  }

  while @position < end {
    @position += 1
    @sounding = follow(@sounding, @tick_at(@position), is_unaided)
    @draw(edit shown)
  }
}

// How a recorded tick is heard after another. Correction never jumps within a sound, so it glides
// when the switch has been flipped. A new sound owes nothing to the one before.
fn follow(before: Tick?, recorded: Tick?, is_unaided: Bool) -> Tick? {
  tick = try recorded
  wanted = if is_unaided { tick.unaided() } else { tick }
  if tick.begins_sound { return wanted }
  from = before?.correction else wanted.correction
  Tick { ..tick, correction: wanted.correction.clamp(from - largest_step, from + largest_step) }
}

// Adds the present tick to a trail.
pub fn Playback.draw(self, edit shown: Trail) {
  if @sounding?.begins_sound == true { shown.record(none) }
  shown.record(@sounding.map(it => as_sound(it)))
}

// A take's trail has one color, so it needs no gestures.
fn as_sound(tick: Tick) -> Sound {
  hand = Hand { pitch: tick.pitch, loudness: tick.loudness }
  Sound { hand, correction: tick.correction, gesture: :slide, aim: none }
}
