// A take, and the recorder that makes one. A take keeps what came out of the instrument, and is
// never tuned again, so no later setting can change it.
import json { Json }
import ../audio/voice { Voice }
import ./instrument { Hand, Instrument, Loudness, Sound }
import ./motion { tick_ms }
import ./scale { Pitch, Scale }
import ./tuner { Forgiveness }

const most_ticks = 60_000 / tick_ms

// No scale has a gap of over four semitones.
type Correction = Int where -200 <= it <= 200

// One tick of sound. `pitch` is the hand's. A finger that takes over can begin a sound with no rest
// before it.
pub data Tick {
  pitch: Pitch,
  correction: Correction,
  loudness: Loudness,
  voice: Voice,
  begins_sound: Bool = false,
}

pub Tick is Json

pub fn Tick.heard(self) -> Int { @pitch + @correction }

pub fn Tick.unaided(self) -> Tick { Tick { ..self, correction: 0 } }

// `scale` is the one that it began in, and each none is a tick of rest.
pub type Take { pub readonly scale: Scale, pub readonly ticks: List<Tick?> }
  claim 1 <= @ticks.size <= 6000
  claim @ticks[0] is some(first) and first.begins_sound
  // Correction never jumps within a sound.
  claim every at in 1..@ticks.size { can_follow(@ticks[at - 1], @ticks[at]) }

pub Take is Json

fn can_follow(earlier: Tick?, later: Tick?) -> Bool {
  now = later else return true
  now.begins_sound or (earlier is some(before) and (now.correction - before.correction).abs() <= 6)
}

pub fn Take.ms(self) -> Int { @ticks.size * tick_ms }

pub fn Take.unaided(self) -> Take {
  // Each tick is heard at the hand's pitch, and nothing else about it changes.
  claim result.ticks.size == @ticks.size
  claim every at, tick in result.ticks {
    tick?.heard() == @ticks[at]?.pitch
      and (tick?.loudness, tick?.voice, tick?.begins_sound)
        == (@ticks[at]?.loudness, @ticks[at]?.voice, @ticks[at]?.begins_sound)
  }

  Take { scale: @scale, ticks: @ticks.map(tick => tick.map(it => it.unaided())) }
}

// The instrument's ticks aren't a clock. They stop in a rest, lose time in a stalled frame, and can
// gain or lose some when a finger takes over. So a recorder is told the time too.
pub type Recorder {
  // This is none while it waits for a sound.
  pub readonly so_far: Take? = none,
  sounding: Tick? = none,
  began_ms: Int,

  // How many ticks long the take should be, by the clock.
  due: Int = 1,
}
  claim 1 <= @due <= 6000
  claim if @sounding is some(now) {
    not now.begins_sound
      and @so_far is some(so_far)
      and (so_far.ticks.size == 6000
        or so_far.ticks.last() is some(some(last)) and last.correction == now.correction)
  }

spec fn Recorder.ticks(self) -> [Tick?] {
  if @so_far is some(so_far) { so_far.ticks[..] } else { [] }
}

pub fn Recorder.new(now_ms: Int) -> Recorder { Recorder { began_ms: now_ms } }

pub fn Recorder.is_full(self) -> Bool { @due == most_ticks }

fn Recorder.can_hear(self, sound: Sound?) -> Bool {
  now = sound else return true
  step = now.correction - (@sounding?.correction else now.correction)
  now.correction.abs() <= 200 and step.abs() <= 6
}

// Takes in each tick that the instrument plays. A silent one needn't stand for any time, so rests
// are left to `keep_time`.
pub fn Recorder.hear(edit self, sound: Sound?, voice: Voice, scale: Scale) {
  require @can_hear(sound)
  claim if sound is some(now) {
    @sounding is some(tick)
      and (tick.pitch, tick.correction, tick.loudness, tick.voice)
        == (now.hand.pitch, now.correction, now.hand.loudness, voice)
      and @ticks()
        == followed_by(old @ticks(), Tick { ..tick, begins_sound: old @sounding is none })
  } else {
    @sounding is none and @ticks() == (old @ticks())[..min(old @ticks().size, @due)]
  }

  // A take begins with the first sound, and keeps that sound's scale.
  claim @so_far?.scale
    == if old @so_far is none and sound is not none { some(scale) } else { old @so_far?.scale }

  now = sound else return @end_sound()
  tick = Tick {
    pitch: now.hand.pitch,
    correction: now.correction,
    loudness: now.hand.loudness,
    voice,
    begins_sound: @sounding is none,
  }

  @sounding = Tick { ..tick, begins_sound: false }
  if edit @so_far is some(so_far) {
    if so_far.ticks.size < most_ticks { so_far.ticks.push(tick) }
  } else {
    @so_far = Take { scale, ticks: [tick] }
  }
}

spec fn followed_by(ticks: [Tick?], next: Tick?) -> [Tick?] {
  if ticks.size < 6000 { ticks + [next] } else { ticks }
}

// A sound that has run ahead of the clock is cut back only now, when that can't make a jump.
pub fn Recorder.end_sound(edit self) {
  @sounding = none
  if edit @so_far is some(so_far) { so_far.ticks.truncate(@due) }
}

// Carries the present sound or rest on until now.
pub fn Recorder.keep_time(edit self, now_ms: Int) {
  claim @sounding == old @sounding and @so_far?.scale == old @so_far?.scale
  claim @ticks()[..old @ticks().size] == old @ticks()
  claim every at in old @ticks().size..@ticks().size { @ticks()[at] == @sounding }
  claim if @so_far is not none {
    @ticks().size == max(old @ticks().size, @due)
      and (@due * 10 - (now_ms - @began_ms).clamp(10, 60_000)).abs() <= 5
  }

  if edit @so_far is some(so_far) {
    @due = ((now_ms - @began_ms + tick_ms / 2) / tick_ms).clamp(1, most_ticks)
    while so_far.ticks.size < @due { so_far.ticks.push(@sounding) }
  } else {
    @began_ms = now_ms
  }
}

// A recorder that has heard every tick of an instrument can always hear the next. It then has that
// very correction, so the instrument's limit of half a gap holds in the take.
pub proof fn keeps_up_with_instrument(
  recorder: Recorder,
  theremin: Instrument,
  hand: Hand?,
  scale: Scale,
  forgiveness: Forgiveness,
) {
  require recorder.sounding is none or recorder.sounding?.correction == theremin.sound?.correction
  claim if after_tick(theremin, hand, scale, forgiveness) is some(after) {
    recorder.can_hear(after.sound)
  }
}

// It's an optional so that a claim can speak of just the calls that return.
fn after_tick(
  before: Instrument,
  hand: Hand?,
  scale: Scale,
  forgiveness: Forgiveness,
) -> Instrument? {
  var theremin = before
  _ = theremin.play(hand, scale, forgiveness)
  theremin
}
