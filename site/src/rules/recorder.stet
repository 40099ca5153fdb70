// A take, and the recorder that makes one. A take keeps what came out of the instrument, and is
// never tuned again, so no later setting can change it.
import json { Json }
import ../audio/voice { Voice }
import ./instrument { Loudness, Sound }
import ./motion { tick_ms }
import ./scale { Pitch, Scale }

const most_ticks = 60_000 / tick_ms

// No scale has a gap of over four semitones.
type Correction = Int where -200 <= it <= 200

// One tick of sound. `pitch` is the hand's. A finger that takes over can begin a sound with no rest
// before it.
pub data Tick {
  pitch: Pitch,
  correction: Correction,
  loudness: Loudness,
  voice: Voice,
  begins_sound: Bool = false,
}

pub Tick is Json

pub fn Tick.heard(self) -> Int { @pitch + @correction }

// `scale` is the one that it began in, and each none is a tick of rest.
pub type Take { pub readonly scale: Scale, pub readonly ticks: List<Tick?> }
  claim 1 <= @ticks.size <= 6000
  claim @ticks[0] is some(first) and first.begins_sound
  // Correction never jumps within a sound.
  claim every at in 1..@ticks.size { can_follow(@ticks[at - 1], @ticks[at]) }

pub Take is Json

fn can_follow(earlier: Tick?, later: Tick?) -> Bool {
  now = later else return true
  now.begins_sound or (earlier is some(before) and (now.correction - before.correction).abs() <= 6)
}

pub fn Take.ms(self) -> Int { @ticks.size * tick_ms }

// `so_far` is none while it waits for a sound. Its times can be from any steady clock.
pub type Recorder { pub readonly so_far: Take? = none, sounding: Tick? = none, began_ms: Int }

pub fn Recorder.new(now_ms: Int) -> Recorder { Recorder { began_ms: now_ms } }

pub fn Recorder.is_full(self) -> Bool { @so_far?.ticks.size == most_ticks }

// Takes in each tick that the instrument plays. A silent one needn't stand for any time, so rests
// are left to `keep_time`.
pub fn Recorder.hear(edit self, sound: Sound?, voice: Voice, scale: Scale) {
  now = sound else {
    @sounding = none
    return
  }

  tick = Tick {
    pitch: now.hand.pitch,
    correction: now.correction,
    loudness: now.hand.loudness,
    voice,
    begins_sound: @sounding is none,
  }

  @sounding = Tick { ..tick, begins_sound: false }
  if edit @so_far is some(so_far) {
    if so_far.ticks.size < most_ticks { so_far.ticks.push(tick) }
  } else {
    @so_far = Take { scale, ticks: [tick] }
  }
}

// Carries the present sound or rest on until now. The instrument's ticks aren't a clock, since they
// stop in a rest, and lose time in a stalled frame or when a finger takes over.
pub fn Recorder.keep_time(edit self, now_ms: Int) {
  if edit @so_far is some(so_far) {
    due = min((now_ms - @began_ms + tick_ms / 2) / tick_ms, most_ticks)
    while so_far.ticks.size < due { so_far.ticks.push(@sounding) }
  } else {
    @began_ms = now_ms
  }
}
