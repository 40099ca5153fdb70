// The Speaker that a browser has.
import browser
import ./speaker { Speaker, Tone }
import ./synth { Synth }

var running: Synth? = none

pub data WebSpeaker {}

pub WebSpeaker is Speaker {
  fn wake(self) -> Bool { start() }
  fn play(self, tone: Tone?) { send(tone) }
}

fn start() -> Bool {
  if @running is none and window.supports("AudioContext") { @running = Synth() }
  context = @running?.context else return false
  if context.state != :running { resume(context) }
  true
}

// If the browser refuses, the next press tries again.
action resume(context: AudioContext) {
  restart if running

  await context.resume() catch _ {}
}

fn send(tone: Tone?) {
  if edit @running is some(running) {
    if tone is some(sounding) { running.sound(sounding) } else { running.fade_out() }
  }
}
