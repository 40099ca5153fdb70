// Turns a take into a file, on a synthesizer of its own that nobody hears.
import browser
import ../rules/recorder { Take }
import ../rules/wav
import ./synth

// This is long enough for the last note to fade, and then for its echo.
const tail_ms = 2600

// Returns none if this browser can't.
pub fn make(source: Take, name: Str) -> File? {
  if not window.supports("OfflineAudioContext") { return none }
  frames = (source.ms() + tail_ms) * wav.rate / 1000
  context = OfflineAudioContext(2, frames, wav.rate)
  await synth.perform(context, source)
  sound = await context.start_rendering() catch _ { return none }

  var parts: List<Uint8Array> = [Uint8Array(wav.header(frames))]
  for start in 0..frames by wav.rate {
    count = min(frames - start, wav.rate)
    parts.push(Uint8Array(wav.samples(cut(sound, 0, start, count), cut(sound, 1, start, count))))
    await synth.let_frame_through()
  }

  File(parts, name, type: "audio/wav")
}

fn cut(sound: AudioBuffer, channel: Int, start: Int, count: Int) -> List<F32> {
  samples = Float32Array(count)
  sound.copy_from_channel(samples, channel, buffer_offset: start)
  samples.list()
}
