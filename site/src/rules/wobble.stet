// Finds a wobble in the hand's recent pitches, by the places where it turned around.
//
// Speed can't tell a wobble from a slide, since the middle of a swing is as fast as most slides.
// What sets a wobble apart is that it keeps coming back.
import ./scale { Pitch }

// The widest swing that counts as a wobble, in cents from its bottom to its top.
pub const widest = 300

// The hand has turned once it has come back by this many cents, which is about two pixels.
const least_turn = 10

// The slowest swing takes this many ticks, which makes two and a half wobbles a second.
const slowest_swing = 20

// A turn is only noticed some ticks after it happens.
const turn_delay = 7

pub data Wobble { center: Pitch, width: Int }
data Turn { tick: Int, pitch: Pitch }

// `pitches` has one pitch for each tick, and ends with the present one.
pub fn find(pitches: [Pitch]) -> Wobble? {
  turns = turns_in(pitches)
  [first, middle, last] = turns[max(turns.size - 3, 0)..] else return none
  if max(middle.tick - first.tick, last.tick - middle.tick) > slowest_swing { return none }
  if pitches.size - last.tick > slowest_swing + turn_delay { return none }

  (out, back) = ((middle.pitch - first.pitch).abs(), (last.pitch - middle.pitch).abs())
  if max(out, back) > min(widest, 2 * min(out, back)) { return none }

  // Counting the middle turn twice keeps the center in place while a wobble grows or dies away.
  center = (first.pitch + 2 * middle.pitch + last.pitch) / 4
  width = (out + back) / 2
  now = try pitches.last()
  if (now - center).abs() > width { return none }
  Wobble { center, width }
}

fn turns_in(pitches: [Pitch]) -> List<Turn> {
  start = pitches.first() else return []
  var turns = List<Turn>(), furthest = Turn { tick: 0, pitch: start }

  // This is 1 on the way up, -1 on the way down, and 0 until the hand has moved.
  var direction = 0
  for tick, pitch in pitches {
    moved = pitch - furthest.pitch
    if moved * direction > 0 {
      furthest = Turn { tick, pitch }
    } else if moved.abs() >= least_turn {
      if direction != 0 { turns.push(furthest) }
      direction = if moved > 0 { 1 } else { -1 }
      furthest = Turn { tick, pitch }
    }
  }

  turns
}
