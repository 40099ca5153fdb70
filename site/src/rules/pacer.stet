// Turns the screen's frames, which come at any rate, into the rules' even ticks.
import ./instrument { Hand }
import ./motion { tick_ms }

// A hidden or stalled tab gets no frames, and shouldn't play all that time when it comes back.
const longest_frame_ms = 100.0

pub type Pacer { previous: Hand?, until_tick_ms: F64 }

pub fn Pacer.new() -> Pacer { Pacer { previous: none, until_tick_ms: F64(tick_ms) } }

// Where the hand was at each tick of a frame, if it moved evenly to where it is now.
pub fn Pacer.ticks(edit self, elapsed_ms: F64, hand: Hand?) -> List<Hand?> {
  frame_ms = min(elapsed_ms, longest_frame_ms)
  var hands = List<Hand?>()
  while @until_tick_ms <= frame_ms {
    hands.push(between(@previous, hand, @until_tick_ms / frame_ms))
    @until_tick_ms += F64(tick_ms)
  }

  @until_tick_ms -= frame_ms
  @previous = hand
  hands
}

fn between(earlier: Hand?, later: Hand?, fraction: F64) -> Hand? {
  to = try later
  from = earlier else to
  moved = (F64(to.pitch - from.pitch) * fraction).round().to_int_clamped()
  Hand { ..to, pitch: from.pitch + moved }
}
