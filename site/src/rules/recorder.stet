// A take, and the recorder that makes one. A take keeps what came out of the instrument, and is
// never tuned again, so no later setting can change it.
import json { Json }
import ../audio/voice { Voice }
import ./instrument { Loudness, Sound }
import ./motion { tick_ms }
import ./scale { Pitch, Scale }

const most_ticks = 60_000 / tick_ms

// No scale has a gap of over four semitones.
type Correction = Int where -200 <= it <= 200

// One tick of sound. `pitch` is the hand's. A finger that takes over can begin a sound with no rest
// before it.
pub data Tick {
  pitch: Pitch,
  correction: Correction,
  loudness: Loudness,
  voice: Voice,
  begins_sound: Bool = false,
}

pub Tick is Json

pub fn Tick.heard(self) -> Int { @pitch + @correction }

// `scale` is the one that it began in, and each none is a tick of rest.
pub type Take { pub readonly scale: Scale, pub readonly ticks: List<Tick?> }
  claim 1 <= @ticks.size <= 6000
  claim @ticks[0] is some(first) and first.begins_sound
  // Correction never jumps within a sound.
  claim every at in 1..@ticks.size { can_follow(@ticks[at - 1], @ticks[at]) }

pub Take is Json

fn can_follow(earlier: Tick?, later: Tick?) -> Bool {
  now = later else return true
  now.begins_sound or (earlier is some(before) and (now.correction - before.correction).abs() <= 6)
}

pub fn Take.ms(self) -> Int { @ticks.size * tick_ms }

// The instrument's ticks aren't a clock. They stop in a rest, lose time in a stalled frame, and can
// gain or lose some when a finger takes over. So a recorder is told the time too.
pub type Recorder {
  // This is none while it waits for a sound.
  pub readonly so_far: Take? = none,
  sounding: Tick? = none,
  began_ms: Int,

  // How many ticks long the take should be, by the clock.
  due: Int = 1,
}

pub fn Recorder.new(now_ms: Int) -> Recorder { Recorder { began_ms: now_ms } }

pub fn Recorder.is_full(self) -> Bool { @due == most_ticks }

// Takes in each tick that the instrument plays. A silent one needn't stand for any time, so rests
// are left to `keep_time`.
pub fn Recorder.hear(edit self, sound: Sound?, voice: Voice, scale: Scale) {
  now = sound else return @end_sound()
  tick = Tick {
    pitch: now.hand.pitch,
    correction: now.correction,
    loudness: now.hand.loudness,
    voice,
    begins_sound: @sounding is none,
  }

  @sounding = Tick { ..tick, begins_sound: false }
  if edit @so_far is some(so_far) {
    if so_far.ticks.size < most_ticks { so_far.ticks.push(tick) }
  } else {
    @so_far = Take { scale, ticks: [tick] }
  }
}

// A sound that has run ahead of the clock is cut back only now, when that can't make a jump.
pub fn Recorder.end_sound(edit self) {
  @sounding = none
  if edit @so_far is some(so_far) { so_far.ticks.truncate(@due) }
}

// Carries the present sound or rest on until now.
pub fn Recorder.keep_time(edit self, now_ms: Int) {
  if edit @so_far is some(so_far) {
    @due = ((now_ms - @began_ms + tick_ms / 2) / tick_ms).clamp(1, most_ticks)
    while so_far.ticks.size < @due { so_far.ticks.push(@sounding) }
  } else {
    @began_ms = now_ms
  }
}
