// Plays a take by the clock, so that neither slow frames nor many rounds can make it drift.
import ./instrument { Hand, Sound }
import ./motion { tick_ms }
import ./recorder { Take, Tick }
import ./trail { Trail }
import ./tuner { largest_step }

pub type Replay {
  pub readonly source: Take,

  // This counts ticks from the start of the first round.
  pub readonly position: Size = 0,
  began_ms: Int,

  // The present tick, as it's heard.
  pub readonly sounding: Tick?,
}
  claim is_version_of(@sounding, @source.ticks[@position % @source.ticks.size])

// Only the correction can differ, and it's between none and the recorded one. So however the switch
// is flipped, it's within the half gap that the instrument kept to.
spec fn is_version_of(heard: Tick?, recorded: Tick?) -> Bool {
  tick = recorded else return heard is none
  heard is some(now)
    and now == Tick { ..tick, correction: now.correction }
    and min(tick.correction, 0) <= now.correction <= max(tick.correction, 0)
}

// It's heard at the hand's pitch if the switch is on, and otherwise just as it was recorded.
spec fn Replay.is_settled(self, is_unaided: Bool) -> Bool {
  recorded = @source.ticks[@position % @source.ticks.size]
  if is_unaided { @sounding?.heard() == recorded?.pitch } else { @sounding == recorded }
}

// How many cents of a glide may be left. No correction is over 200.
spec fn Replay.glide_left(self, is_unaided: Bool) -> Int {
  if @is_settled(is_unaided) { return 0 }
  size = (@sounding?.correction else 0).abs()
  if is_unaided { size } else { 200 - size }
}

// If it's been in one sound since `before`, its correction has moved by at most 6 cents a tick.
spec fn Replay.is_smooth_since(self, before: Replay) -> Bool {
  moved = (@sounding?.correction else 0) - (before.sounding?.correction else 0)
  moved.abs() <= 6 * (@position - before.position) or any at in before.position + 1..=@position {
    @source.ticks[at % @source.ticks.size]?.begins_sound != false
  }
}

pub fn Replay.new(take source: Take, now_ms: Int, is_unaided: Bool) -> Replay {
  claim result.source == source and result.position == 0 and result.began_ms == now_ms
  claim result.is_settled(is_unaided)

  sounding = follow(none, source.ticks[0], is_unaided)
  Replay { source, began_ms: now_ms, sounding }
}

fn Replay.tick_at(self, position: Size) -> Tick? {
  // Every round is the take itself.
  claim every at, tick in @source.ticks {
    if position % @source.ticks.size == at { result == tick }
  }

  @source.ticks[position % @source.ticks.size]
}

// Plays and draws each tick up to now. Returns false once it's over, and then stays on the round's
// last tick.
pub fn Replay.advance(
  edit self,
  now_ms: Int,
  loops: Bool,
  is_unaided: Bool,
  edit shown: Trail,
) -> Bool {
  spec on_time = max((now_ms - old @began_ms) / 10, old @position)
  spec round = old @position / old @source.ticks.size
  claim @source == old @source and @began_ms == old @began_ms
  claim result == (loops or on_time / @source.ticks.size == round)
  claim @position == if result { on_time } else { (round + 1) * @source.ticks.size - 1 }

  // However the switch was flipped, correction doesn't jump.
  claim @is_smooth_since(old self)

  // While the switch is left alone, a glide is over within 34 ticks, and no other begins.
  claim @glide_left(is_unaided)
    <= max((old self).glide_left(is_unaided) - 6 * (@position - old @position), 0)
  claim (@glide_left(is_unaided) == 0) == @is_settled(is_unaided)

  due = max((now_ms - @began_ms) / tick_ms, @position)
  length = @source.ticks.size
  last = @position - @position % length + length - 1
  is_playing = loops or due <= last
  @play_until(if is_playing { due } else { last }, is_unaided, edit shown)
  is_playing
}

fn Replay.play_until(edit self, end: Size, is_unaided: Bool, edit shown: Trail) {
  require end >= @position
  claim @position == end and @source == old @source and @began_ms == old @began_ms
  claim @glide_left(is_unaided)
    <= max((old self).glide_left(is_unaided) - 6 * (end - old @position), 0)
  claim @is_smooth_since(old self)

  // After a long stall, the oldest ticks wouldn't be seen, and any glide would be over.
  if end - @position > 2 * trail.length {
    @sounding = follow(none, @tick_at(end - trail.length), is_unaided)
    @position = end - trail.length
    @draw(edit shown)
  }

  while @position < end {
    @step(is_unaided)
    @draw(edit shown)
  }
}

fn Replay.step(edit self, is_unaided: Bool) {
  claim @position == old @position + 1 and @source == old @source and @began_ms == old @began_ms
  claim @glide_left(is_unaided) <= max((old self).glide_left(is_unaided) - 6, 0)

  // Correction never jumps within a sound, and a new sound begins as the switch stands.
  claim if @sounding is some(now) {
    if now.begins_sound {
      @is_settled(is_unaided)
    } else {
      old @sounding is some(before) and (now.correction - before.correction).abs() <= 6
    }
  }

  @sounding = follow(@sounding, @tick_at(@position + 1), is_unaided)
  @position += 1
}

// How a recorded tick is heard after another. Correction never jumps within a sound, so it glides
// when the switch has been flipped. A new sound owes nothing to the one before.
fn follow(before: Tick?, recorded: Tick?, is_unaided: Bool) -> Tick? {
  tick = try recorded
  wanted = if is_unaided { tick.unaided() } else { tick }
  if tick.begins_sound { return wanted }
  from = before?.correction else wanted.correction
  Tick { ..tick, correction: wanted.correction.clamp(from - largest_step, from + largest_step) }
}

// Adds the present tick to a trail.
pub fn Replay.draw(self, edit shown: Trail) {
  if @sounding?.begins_sound == true { shown.record(none) }
  shown.record(@sounding.map(it => as_sound(it)))
}

// A take's trail has one color, so it needs no gestures.
fn as_sound(tick: Tick) -> Sound {
  hand = Hand { pitch: tick.pitch, loudness: tick.loudness }
  Sound { hand, correction: tick.correction, gesture: :slide, aim: none }
}
