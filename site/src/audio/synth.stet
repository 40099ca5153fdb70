// The theremin's sound: an oscillator, two filters and an echoing room, in Web Audio.
import browser
import random
import ./speaker { Tone }
import ./voice { Voice }

// An oscillator sits at concert A, which is 440 Hz, and is detuned from there in cents.
const concert_a = 6900

// Each pitch is reached a little over a frame after it's sent, so the ramps join with no steps.
const ramp_seconds = 0.025

pub data Synth { context: AudioContext, drone: Drone, for_hand: Lead, for_take: Lead }

pub fn Synth.new() -> Synth {
  context = AudioContext()
  echo = room(context)
  Synth {
    context,
    drone: Drone(context),
    for_hand: Lead(context, echo),
    for_take: Lead(context, echo),
  }
}

// One line of melody.
pub type Lead {
  context: BaseAudioContext,
  oscillator: OscillatorNode,
  resonance: BiquadFilterNode,
  cutoff: BiquadFilterNode,
  volume: GainNode,
  voice: Voice? = none,
}

fn Lead.new(context: BaseAudioContext, echo: AudioNode) -> Lead {
  oscillator = OscillatorNode(context, frequency: 440)
  resonance = BiquadFilterNode(context, type: :peaking, q: 1.6)
  cutoff = BiquadFilterNode(context, type: :lowpass)
  volume = GainNode(context, gain: 0)
  oscillator.connect(resonance)
  resonance.connect(cutoff)
  cutoff.connect(volume)
  volume.connect(context.destination)
  volume.connect(echo)
  oscillator.start()
  Lead { context, oscillator, resonance, cutoff, volume }
}

pub fn Lead.play(edit self, wanted: Tone?) {
  now = @context.current_time
  @swell(wanted, now)
  tone = wanted else return
  if @voice != tone.voice { @use_voice(tone.voice) }
  @oscillator.detune.linear_ramp_to_value_at_time(tone.pitch - concert_a, now + ramp_seconds)
}

// It fades out if there's no tone.
fn Lead.swell(self, wanted: Tone?, time: F64) {
  (gain, seconds) = if wanted is some(tone) { (gain_for(tone), 0.03) } else { (0.0, 0.05) }
  @volume.gain.set_target_at_time(gain, time, seconds)
}

fn Lead.use_voice(edit self, voice: Voice) {
  // A wave's first term is its constant offset.
  @oscillator.set_periodic_wave(PeriodicWave(@context, imag: [0.0] + voice.harmonics()))
  @resonance.frequency.value = voice.resonance_hertz
  @resonance.gain.value = voice.resonance_decibels
  @cutoff.frequency.value = voice.cutoff_hertz
  @voice = voice
}

// The field spans 24 decibels. With its resonance and echo, a lead at its loudest stays under half
// of what a speaker can take, so two of them and the drone fit without a limiter to duck them.
fn gain_for(tone: Tone) -> F64 {
  decibels = F64(tone.loudness - 100) * 0.24 - tone.voice.trim_decibels(tone.pitch)
  0.2 * (10.0).pow(decibels / 20.0)
}

pub type Drone { lower: OscillatorNode, upper: OscillatorNode, volume: GainNode }

fn Drone.new(context: AudioContext) -> Drone {
  volume = GainNode(context, gain: 0)
  volume.connect(context.destination)

  // Small speakers can't play the fundamental, so the drone needs some harmonics.
  wave = PeriodicWave(context, imag: [0.0, 1.0, 0.6, 0.25, 0.15])
  lower = OscillatorNode(context, frequency: 440, periodic_wave: wave)
  upper = OscillatorNode(context, frequency: 440, periodic_wave: wave)
  for oscillator in [lower, upper] {
    oscillator.connect(volume)
    oscillator.start()
  }

  Drone { lower, upper, volume }
}

pub fn Drone.hold(self, pitches: (Int, Int)?) {
  if pitches is some((lower, upper)) {
    @lower.detune.value = lower - concert_a
    @upper.detune.value = upper - concert_a
  }

  gain = if pitches is none { 0.0 } else { 0.02 }
  @volume.gain.set_target_at_time(gain, @volume.context.current_time, 0.25)
}

// A room's echo is close to a burst of noise that dies away, with different noise for each ear.
fn room(context: BaseAudioContext) -> AudioNode {
  length = (2.2 * context.sample_rate).to_int_clamped()
  echo = AudioBuffer(length: length, number_of_channels: 2, sample_rate: context.sample_rate)
  var noise = random.new(1920)
  for channel in 0..2 {
    samples = List.filled_by(length, index => {
      F32((noise.float() * 2.0 - 1.0) * (-7.0 * F64(index) / F64(length)).exp())
    })

    echo.copy_to_channel(samples, channel)
  }

  (convolver, level) = (ConvolverNode(context, buffer: echo), GainNode(context, gain: 0.4))
  convolver.connect(level)
  level.connect(context.destination)
  convolver
}
