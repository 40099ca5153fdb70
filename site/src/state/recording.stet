// The recording that's being made. It only listens, so it can't disturb the sound or the notes.
import ../rules/instrument { Sound }
import ../rules/recorder { Recorder }
import ./settings
import ./takes

var under_way: Recorder? = none

pub live is_on = @under_way is not none

// This is none until the first sound.
pub live ms_so_far = @under_way?.so_far?.ms()

pub fn start(sound: Sound?) {
  @under_way = Recorder(takes.now_ms())
  hear(sound)
}

pub fn hear(sound: Sound?) {
  if edit @under_way is some(under_way) { under_way.hear(sound, settings.voice, settings.scale) }
}

pub fn keep_time() {
  if edit @under_way is some(under_way) { under_way.keep_time(takes.now_ms()) }
  if @under_way?.is_full() == true { stop() }
}

pub fn stop() {
  var finished = @under_way.take() else return
  finished.keep_time(takes.now_ms())
  finished.end_sound()
  if finished.so_far is some(recorded) { takes.keep(recorded) }
}
