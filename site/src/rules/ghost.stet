// A hand that plays by itself. It goes through the same instrument as the player's does.
import math { pi, tau }
import ./instrument { Hand }
import ./motion { tick_ms }
import ./notebook { HeldNote }
import ./scale { Pitch, semitone }

const vibrato_width = 80.0
const vibrato_hertz = 5.5

// The hand slides for `slide_ms` to `miss` cents above the note, and stays for the rest of `ms`.
pub data Move {
  note: Int,
  miss: Int = 0,
  ms: Size,
  has_vibrato: Bool = false,
  slide_ms: Size = 100,
}

fn Move.pitch(self) -> Pitch { @note * semitone + @miss }

// `current` is the position of the move that's being played.
pub type Ghost { moves: List<Move>, pub readonly current: Size = 0, elapsed_ms: Size = 0 }

pub fn Ghost.new(take moves: List<Move>) -> Ghost { Ghost { moves } }

// Plays written notes in tune. Very long ones are cut short, and very short ones are given time.
pub fn Ghost.reciting(notes: [HeldNote]) -> Ghost {
  Ghost(notes.map(held => {
    Move { note: held.note, ms: held.ms.clamp(500, 3000), has_vibrato: held.has_vibrato }
  }))
}

pub fn Ghost.is_finished(self) -> Bool { @current >= @moves.size }

// Where the hand is for the next tick, or none if it's lifted.
pub fn Ghost.next(edit self) -> Hand? {
  move = try @moves.get(@current)
  hand = hand_during(move, @moves.get(@current - 1), @elapsed_ms)
  @elapsed_ms += tick_ms
  if @elapsed_ms >= move.ms {
    @current += 1
    @elapsed_ms = 0
  }

  hand
}

fn hand_during(move: Move, previous: Move?, elapsed_ms: Int) -> Hand? {
  // A longer note swells more.
  swell = min(F64(move.ms) / 100.0, 18.0) * (pi * F64(elapsed_ms) / F64(move.ms)).sin()
  loudness = 66 + rounded(swell)
  if elapsed_ms >= move.slide_ms {
    return Hand { pitch: move.pitch() + vibrato(move, elapsed_ms), loudness }
  }

  // The only way to play a note twice is to lift the hand in between.
  if previous?.note == move.note { return none }
  from = previous?.pitch() else move.pitch()
  progress = (1.0 - (pi * F64(elapsed_ms) / F64(move.slide_ms)).cos()) / 2.0
  Hand { pitch: from + rounded(F64(move.pitch() - from) * progress), loudness }
}

// Like a singer's, it blooms once the note has landed, and dies away just before the next.
fn vibrato(move: Move, elapsed_ms: Int) -> Int {
  if not move.has_vibrato { return 0 }
  seconds = F64(elapsed_ms - move.slide_ms - 250) / 1000.0
  depth = min(seconds / 0.3, F64(move.ms - elapsed_ms) / 100.0).clamp(0.0, 1.0)
  rounded(depth * vibrato_width / 2.0 * (tau * vibrato_hertz * seconds).sin())
}

fn rounded(number: F64) -> Int { number.round().to_int_clamped() }
