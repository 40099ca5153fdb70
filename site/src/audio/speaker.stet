// All sound leaves the page through this port, so that a test can hear it.
import ../rules/recorder { Tick }
import ./voice { Voice }

// `pitch` is in cents, and `loudness` is in percent.
pub data Tone { pitch: Int, loudness: Int, voice: Voice }

pub fn Tone.of(tick: Tick) -> Tone {
  Tone { pitch: tick.heard(), loudness: tick.loudness, voice: tick.voice }
}

pub port Speaker {
  // A browser allows sound only after a click or a key press, so call this in those handlers.
  // It returns false if this browser can't make sound.
  wake() -> Bool

  // Moves smoothly to this tone, or fades out if there's none.
  play(tone: Tone?)

  // Does the same for the take, which sounds alongside.
  play_take(tone: Tone?)

  // Holds two quiet pitches underneath, or fades them out.
  drone(pitches: (Int, Int)?)
}
