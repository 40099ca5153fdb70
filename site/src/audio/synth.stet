// The theremin's sound: an oscillator, two filters and an echoing room, in Web Audio.
import browser
import random
import ../rules/motion { tick_ms }
import ../rules/recorder { Take }
import ./speaker { Tone }
import ./voice { Voice }

// An oscillator sits at concert A, which is 440 Hz, and is detuned from there in cents.
const concert_a = 6900

// Each pitch is reached a little over a frame after it's sent, so the ramps join with no steps.
const ramp_seconds = 0.025

pub data Synth { context: AudioContext, drone: Drone, for_hand: Part, for_take: Part }

pub fn Synth.new() -> Synth {
  context = AudioContext()
  output = room(context)
  Synth {
    context,
    drone: Drone(context),
    for_hand: Part(context, output),
    for_take: Part(context, output),
  }
}

// Sets out a whole take in advance, from the context's start. A change of wave can't be scheduled,
// so each voice plays all of it, and is let through in its turn.
pub fn perform(context: BaseAudioContext, source: Take) {
  output = room(context)
  for voice in Voice.all.filter(it => source.ticks.any(tick => tick?.voice == it)) {
    gate = GainNode(context, gain: 0)
    gate.connect(output)
    var part = Part(context, gate), is_open = false
    part.use_voice(voice)
    part.schedule(source)
    for at, tick in source.ticks {
      if tick is some(now) and (now.voice == voice) != is_open {
        is_open = not is_open
        gate.gain.set_value_at_time(if is_open { 1 } else { 0 }, seconds_at(at))
      }
    }

    await let_frame_through()
  }
}

// A long pause would be heard in whatever is playing. Nothing plays in a hidden tab, where even the
// shortest sleep can take a second.
pub fn let_frame_through() {
  if Window.is_visible() { await sleep(1ms) }
}

fn seconds_at(tick: Int) -> F64 { F64(tick * tick_ms) / 1000.0 }

// One line of melody. The hand has one part, and the take has another.
pub type Part {
  context: BaseAudioContext,
  oscillator: OscillatorNode,
  resonance: BiquadFilterNode,
  cutoff: BiquadFilterNode,

  // The voice's trim has to keep up with a leap in pitch, which the volume is too smooth to do.
  trim: GainNode,
  volume: GainNode,
  voice: Voice? = none,
}

fn Part.new(context: BaseAudioContext, output: AudioNode) -> Part {
  oscillator = OscillatorNode(context, frequency: 440)
  resonance = BiquadFilterNode(context, type: :peaking, q: 1.6)
  cutoff = BiquadFilterNode(context, type: :lowpass)
  (trim, volume) = (GainNode(context), GainNode(context, gain: 0))
  oscillator.connect(trim)
  trim.connect(resonance)
  resonance.connect(cutoff)
  cutoff.connect(volume)
  volume.connect(output)
  oscillator.start()
  Part { context, oscillator, resonance, cutoff, trim, volume }
}

pub fn Part.play(edit self, wanted: Tone?) {
  now = @context.current_time
  @swell(wanted?.loudness, now)
  tone = wanted else return
  if @voice != tone.voice {
    @use_voice(tone.voice)
    @trim.gain.cancel_scheduled_values(now).set_value_at_time(@trim_at(tone.pitch), now)
  }

  @glide(tone.pitch, now + ramp_seconds)
}

fn Part.schedule(self, source: Take) {
  for at, tick in source.ticks {
    time = seconds_at(at)
    @swell(tick?.loudness, time)
    now = tick else continue

    // A ramp to a new sound would bend the last one as it faded.
    if now.begins_sound { @jump(now.heard(), time) } else { @glide(now.heard(), time) }
  }

  @swell(none, seconds_at(source.ticks.size))
}

fn Part.jump(self, pitch: Int, time: F64) {
  @oscillator.detune.set_value_at_time(pitch - concert_a, time)
  @trim.gain.set_value_at_time(@trim_at(pitch), time)
}

fn Part.glide(self, pitch: Int, arrival: F64) {
  @oscillator.detune.linear_ramp_to_value_at_time(pitch - concert_a, arrival)
  @trim.gain.exponential_ramp_to_value_at_time(@trim_at(pitch), arrival)
}

fn Part.trim_at(self, pitch: Int) -> F64 { gain_of(-(@voice?.trim_decibels(pitch) else 0.0)) }

// It fades out if there's no loudness.
fn Part.swell(self, loudness: Int?, time: F64) {
  (gain, seconds) = if loudness is some(percent) { (gain_for(percent), 0.03) } else { (0.0, 0.05) }
  @volume.gain.set_target_at_time(gain, time, seconds)
}

fn Part.use_voice(edit self, voice: Voice) {
  // A wave's first term is its constant offset.
  @oscillator.set_periodic_wave(PeriodicWave(@context, imag: [0.0] + voice.harmonics()))
  @resonance.frequency.value = voice.resonance_hertz
  @resonance.gain.value = voice.resonance_decibels
  @cutoff.frequency.value = voice.cutoff_hertz
  @voice = voice
}

// The field spans 24 decibels. With its resonance and echo, a part at its loudest stays under half
// of what a speaker can take, so two of them and the drone fit without a limiter to duck them.
fn gain_for(loudness: Int) -> F64 { 0.2 * gain_of(F64(loudness - 100) * 0.24) }

fn gain_of(decibels: F64) -> F64 { (10.0).pow(decibels / 20.0) }

pub type Drone { lower: OscillatorNode, upper: OscillatorNode, volume: GainNode }

fn Drone.new(context: AudioContext) -> Drone {
  volume = GainNode(context, gain: 0)
  volume.connect(context.destination)

  // Small speakers can't play the fundamental, so the drone needs some harmonics.
  wave = PeriodicWave(context, imag: [0.0, 1.0, 0.6, 0.25, 0.15])
  lower = OscillatorNode(context, frequency: 440, periodic_wave: wave)
  upper = OscillatorNode(context, frequency: 440, periodic_wave: wave)
  for oscillator in [lower, upper] {
    oscillator.connect(volume)
    oscillator.start()
  }

  Drone { lower, upper, volume }
}

pub fn Drone.hold(self, pitches: (Int, Int)?) {
  if pitches is some((lower, upper)) {
    @lower.detune.value = lower - concert_a
    @upper.detune.value = upper - concert_a
  }

  gain = if pitches is none { 0.0 } else { 0.02 }
  @volume.gain.set_target_at_time(gain, @volume.context.current_time, 0.25)
}

// What's played into the room is heard directly, and as an echo. That's close to a burst of noise
// that dies away, with different noise for each ear.
fn room(context: BaseAudioContext) -> AudioNode {
  length = (2.2 * context.sample_rate).to_int_clamped()
  echo = AudioBuffer(length: length, number_of_channels: 2, sample_rate: context.sample_rate)
  var noise = random.new(1920)
  for channel in 0..2 {
    samples = List.filled_by(length, index => {
      F32((noise.float() * 2.0 - 1.0) * (-7.0 * F64(index) / F64(length)).exp())
    })

    echo.copy_to_channel(samples, channel)
  }

  (convolver, level) = (ConvolverNode(context, buffer: echo), GainNode(context, gain: 0.4))
  convolver.connect(level)
  level.connect(context.destination)
  entrance = GainNode(context)
  entrance.connect(convolver)
  entrance.connect(context.destination)
  entrance
}
