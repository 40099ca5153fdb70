// The Speaker that a browser has.
import browser
import ./speaker { Speaker, Tone }
import ./synth { Synth }

var running: Synth? = none

pub data WebSpeaker {}

pub WebSpeaker is Speaker {
  fn wake(self) -> Bool { start() }
  fn play(self, tone: Tone?) { send_tone(tone) }
  fn play_take(self, tone: Tone?) { send_takes_tone(tone) }
  fn drone(self, pitches: (Int, Int)?) { send_drone(pitches) }
}

fn start() -> Bool {
  if @running is none and window.supports("AudioContext") { @running = Synth() }
  context = @running?.context else return false
  if context.state != :running { resume(context) }
  true
}

// If the browser refuses, the next press tries again.
action resume(context: AudioContext) {
  restart if running

  await context.resume() catch _ {}
}

fn send_tone(tone: Tone?) {
  if edit @running is some(running) { running.for_hand.play(tone) }
}

fn send_takes_tone(tone: Tone?) {
  if edit @running is some(running) { running.for_take.play(tone) }
}

fn send_drone(pitches: (Int, Int)?) {
  if @running is some(running) { running.drone.hold(pitches) }
}
