// Finds a wobble in the hand's recent pitches, by the places where it turned around.
//
// Speed can't tell a wobble from a slide, since the middle of a swing is as fast as most slides.
// What sets a wobble apart is that it keeps coming back.
import ./scale { Pitch }

// The widest swing that counts as a wobble, in cents from its bottom to its top.
pub const widest = 300

// A hand that stays within less than this is only swaying, at any speed, and is holding a note.
pub const narrowest = 20

// The hand has turned once it has come back by this many cents, which is about two pixels.
const least_turn = 10

// A fast wobble's slowest swing takes this many ticks, which makes two and a half wobbles a second.
const slowest_swing = 20

// This is enough for three turns of any fast wobble.
const fast_ticks = 80

// A turn is only noticed some ticks after it happens.
const turn_delay = 7

// A wobble is traveling if its turns move on by this many cents a tick, or a semitone a second.
const travel_cents = 1

// A quick wobble gains too little in one round to show that reliably. So its last two rounds are
// compared as well, if they fit in this many ticks.
const two_round_ticks = 30

// A narrow wobble on a slide never turns back, but only hesitates. Its turns show once the slide is
// taken away, so they're also looked for against slopes of this many cents a tick.
const slopes = [0, 2, -2]

// Traveling draws out the forward swing, which can fill most of a round at four a second.
const slowest_traveling_swing = 22

// A vibrato keeps the note that it's around if it's no wider than a whole tone, and if it comes
// back there within this many ticks. That's four wobbles a second, with room for a late report.
pub const widest_swell = 200
const longest_absence = 15

// A slow wobble goes there and back in this many ticks. That's 1.5 to 3 a second, with room for
// an uneven hand.
const shortest_slow_period = 31
const longest_slow_period = 84
const quickest_slow_swing = shortest_slow_period / 2

// It stays within a whole tone.
pub const slow_span = 200

// A pixel's size in cents depends on the window, and is largest on the shortest field.
pub const largest_pixel = 10
const pixel_sizes = [5, 7, largest_pixel]

// Any hand may pause for a moment as it turns. A rest lasts at least this many ticks.
const shortest_rest = 15

// It's wide if it's more than a sway, in its latest swing too, since the one before may have been
// the end of a slide. A slow wobble is recognized late, so it also tells how many ticks ago it
// began.
pub data Wobble { center: Pitch, width: Int, is_wide: Bool, lead: Int? = none }

// The hand got to `pitch` at `tick`, and was last there at `until`.
data Turn { tick: Int, until: Int, pitch: Int }

// A slow crest is flat for a while when it's in whole pixels, so it's timed by its middle.
fn Turn.time(self) -> Int { (@tick + @until) / 2 }

// The hand's last two swings had this center and this width, and it's still within their reach.
pub spec fn has_wobbled(pitches: [Pitch], center: Pitch, width: Int) -> Bool {
  any first: Turn {
    any middle: Turn {
      any last: Turn {
        has_swung_around(pitches, first, middle, last, center, width)
      }
    }
  }
}

// The same, for swings that average less than 20 cents, or whose latest was less than that.
pub spec fn has_swayed(pitches: [Pitch], center: Pitch, width: Int) -> Bool {
  any first: Turn {
    any middle: Turn {
      any last: Turn {
        has_swung_around(pitches, first, middle, last, center, width)
          and (width < 20 or (last.pitch - middle.pitch).abs() < 20)
      }
    }
  }
}

spec fn has_swung_around(
  pitches: [Pitch],
  first: Turn,
  middle: Turn,
  last: Turn,
  center: Pitch,
  width: Int,
) -> Bool {
  are_latest_turns(pitches, first, middle, last)
    and pitches.size - last.until <= 84
    and center == (first.pitch + 2 * middle.pitch + last.pitch) / 4
    and width == (first.pitch + last.pitch - 2 * middle.pitch).abs() / 2
    and (pitches[pitches.size - 1] - center).abs() <= width <= 300
}

// Two of the pitches are at least this far apart.
pub spec fn spans(pitches: [Pitch], cents: Int) -> Bool {
  any high in pitches {
    any low in pitches { high - low >= cents }
  }
}

// `pitches` has one pitch for each tick, and ends with the present one.
pub fn find_fast(pitches: [Pitch]) -> Wobble? {
  claim if result is some(found) {
    has_wobbled(pitches.last_items(80), found.center, found.width)
  }

  claim if result is some(found) and found.is_wide { found.width >= 20 and spans(pitches, 20) }
  claim if result is some(found) and not found.is_wide {
    has_swayed(pitches.last_items(80), found.center, found.width)
  }

  recent = pitches.last_items(fast_ticks)
  (first, middle, last) = try latest_turns(recent)
  if max(middle.tick - first.tick, last.tick - middle.tick) > slowest_swing { return none }
  if recent.size - last.tick > slowest_swing + turn_delay { return none }
  measure(first, middle, last, try recent.last())
}

// The width of a fast wobble whose center is on the move, as it is in a slide with vibrato.
pub fn find_traveling(pitches: [Pitch]) -> Int? {
  recent = pitches.last_items(fast_ticks)
  for slope in slopes {
    if traveling_width(recent, slope) is some(width) { return width }
  }

  none
}

fn traveling_width(pitches: [Pitch], slope: Int) -> Int? {
  proved require -2 <= slope <= 2 and pitches.size <= 80
  claim never panics

  leveled = List.filled_by(pitches.size, tick => pitches[tick] - slope * tick)
  turns = turns_in(leveled).map(turn => turn.tick)
  [first, middle, last] = turns.last_items(3) else return none
  if max(middle - first, last - middle) > slowest_traveling_swing { return none }
  if pitches.size - last > slowest_swing + turn_delay { return none }

  earlier = turns.get(turns.size - 5) else first
  is_traveling = has_traveled(pitches, first, last)
    or (last - earlier <= two_round_ticks and has_traveled(pitches, earlier, last))
  if not is_traveling { return none }
  (pitches[first] + pitches[last] - 2 * pitches[middle]).abs() / 2
}

fn has_traveled(pitches: [Pitch], from: Int, to: Int) -> Bool {
  (pitches[to] - pitches[from]).abs() >= travel_cents * (to - from)
}

// Whether the hand is swinging around `center`, however its swings grow or die away. That's give or
// take a twelfth of their width, or `least_slack` cents.
//
// Each swing's middle is to one side of the center if it ends further out than it began. So the
// middles fall on either side in turn, and never three in a row on one, as a traveling wobble's do.
pub fn is_around(pitches: [Pitch], center: Pitch, least_slack: Int) -> Bool {
  swing = pitches.last_items(longest_absence)
  crests = latest_crests(pitches, 4)
  reach = widest_swell / 2 + largest_pixel
  if (swing + crests).any(pitch => (pitch - center).abs() > reach) { return false }
  if not surrounds(swing, center, largest_pixel) { return false }

  // It takes three swings to show that it's elsewhere.
  if crests.size < 4 { return true }
  middles = List.filled_by(3, i => Pitch((crests[i] + crests[i + 1]) / 2))
  surrounds(middles, center, max(span(crests) / 12, least_slack))
}

fn surrounds(pitches: [Pitch], center: Pitch, slack: Int) -> Bool {
  pitches.any(pitch => pitch <= center + slack) and pitches.any(pitch => pitch >= center - slack)
}

// Up to `count` places where the hand turned since its last pause, from the latest.
fn latest_crests(pitches: [Pitch], count: Size) -> List<Pitch> {
  turns = turns_in(pitches).last_items(count)
  var crests = List<Pitch>()
  for i, turn in reverse turns {
    crests.push(pitches[turn.tick])
    if i > 0 and turn.tick - turns[i - 1].tick > slowest_traveling_swing { break }
  }

  crests
}

// The hand is in a slow wobble. It has finished two swings, and hasn't turned again since, so a
// glide that's under way is neither of them.
pub spec fn is_swinging(pitches: [Pitch]) -> Bool {
  any first: Turn {
    any middle: Turn {
      any last: Turn { has_swung_slowly(pitches, first, middle, last) }
    }
  }
}

spec fn has_swung_slowly(pitches: [Pitch], first: Turn, middle: Turn, last: Turn) -> Bool {
  if not are_latest_turns(pitches, first, middle, last) { return false }

  // The swings average 20 cents or more, and end about where they began.
  (out, back) = ((middle.pitch - first.pitch).abs(), (last.pitch - middle.pitch).abs())
  width = (out + back) / 2
  if width < 20 or (out - back).abs() > min(width / 4 + 10, min(out, back)) { return false }

  // They took 0.31 to 0.84 seconds, each at least a third of that, and ended no longer ago.
  (outward, homeward) = (middle.time() - first.time(), last.time() - middle.time())
  period = outward + homeward
  if period < 31 or period > 84 or min(outward, homeward) < max(period / 3, 15) { return false }
  if pitches.size - last.time() > period { return false }

  // The hand is within a width of their center, and hasn't rested or left a whole tone.
  now = pitches[pitches.size - 1]
  (now - (first.pitch + 2 * middle.pitch + last.pitch) / 4).abs() <= width
    and (every pitch in pitches[first.tick..] { (pitch - now).abs() < 200 })
    and (end_of_last_rest(pitches, period, width) else 0) <= first.tick
}

// A tune can go back and forth at this pace too, so more is asked of a slow wobble. Its swings
// have to be much alike, and it mustn't rest between them.
pub fn find_slow(pitches: [Pitch]) -> Wobble? {
  claim if result is not none { is_swinging(pitches) }
  claim if result is some(found) { has_wobbled(pitches, found.center, found.width) }
  claim if result is some(found) { found.width >= 20 and spans(pitches, 20) }
  claim if result?.lead is some(ticks) { 0 < ticks <= pitches.size }

  (first, middle, last) = try latest_turns(pitches)
  period = last.time() - first.time()
  if period < shortest_slow_period or period > longest_slow_period { return none }
  quicker_swing = min(middle.time() - first.time(), last.time() - middle.time())
  if quicker_swing < max(period / 3, quickest_slow_swing) { return none }
  if pitches.size - last.time() > period { return none }

  found = try measure(first, middle, last, try pitches.last())
  if found.width < narrowest or span(pitches[first.tick..]) >= slow_span { return none }
  if (last.pitch - first.pitch).abs() > found.width / 4 + largest_pixel { return none }

  rested = end_of_last_rest(pitches, period, found.width) else 0
  if rested > first.tick { return none }

  // A pause in a fast vibrato looks like one slow crest between two others.
  before = turns_in(pitches).last_where(turn => turn.tick < first.tick)
  if before is some(turn) and first.time() - turn.time() < quickest_slow_swing { return none }

  // It began when the hand last came within its reach, or left a rest there, and at most a
  // long swing before the first turn.
  reach = found.width / 2 + largest_pixel
  arrived = pitches[..first.tick].find_last_where(pitch => (pitch - found.center).abs() > reach)
  start = max(max(rested, arrived else 0), first.tick - period * 2 / 3)
  prove has_swung_slowly(pitches, first, middle, last)
  Wobble { ..found, lead: pitches.size - start }
}

fn measure(first: Turn, middle: Turn, last: Turn, now: Pitch) -> Wobble? {
  (out, back) = ((middle.pitch - first.pitch).abs(), (last.pitch - middle.pitch).abs())
  if max(out, back) > min(widest, 2 * min(out, back)) { return none }

  // Counting the middle turn twice keeps the center in place while a wobble grows or dies away.
  center = (first.pitch + 2 * middle.pitch + last.pitch) / 4
  width = (out + back) / 2
  if (now - center).abs() > width { return none }
  Wobble { center, width, is_wide: min(width, back) >= narrowest }
}

// A rest is a stay on two neighboring pixels that's too long to be this wobble's crest.
fn end_of_last_rest(pitches: [Pitch], period: Int, width: Int) -> Int? {
  stays = pixel_sizes.map(pixel => {
    (pixel, max(longest_crest(period, width, 2 * pixel) + 1, shortest_rest))
  })

  for end in reverse 0..=pitches.size {
    for (pixel, ticks) in stays {
      if end >= ticks and span(pitches[end - ticks..end]) <= pixel { return end - 1 }
    }
  }

  none
}

// How many ticks a smooth swing may spend within `depth` cents of its crest. A sine wave's factor
// is about 0.65, and the remainder is room for an uneven hand. Rounding may have added a pixel to
// the width.
fn longest_crest(period: Int, width: Int, depth: Int) -> Int {
  (0.85 * F64(period) * (F64(depth) / F64(width - largest_pixel)).sqrt()).to_int_clamped(
    0,
    2 * period,
  )
}

fn span(pitches: [Pitch]) -> Int { (pitches.max() else 0) - (pitches.min() else 0) }

fn latest_turns(pitches: [Pitch]) -> (Turn, Turn, Turn)? {
  claim if result is some((first, middle, last)) { are_latest_turns(pitches, first, middle, last) }

  [first, middle, last] = turns_in(pitches).last_items(3) else return none
  (first, middle, last)
}

spec fn are_latest_turns(pitches: [Pitch], first: Turn, middle: Turn, last: Turn) -> Bool {
  first.leads_to(middle, pitches)
    and middle.leads_to(last, pitches)
    and last.starts_swing(pitches, pitches.size - 1)
}

// `next` is the furthest that the swing from here got.
spec fn Turn.leads_to(self, next: Turn, pitches: [Int]) -> Bool {
  @until < next.tick <= next.until
    and @starts_swing(pitches, next.until)
    and every tick in @tick..next.tick {
      progress(pitches[tick], next.pitch, next.pitch > @pitch) > 0
    }
}

// The hand turned here, and went back the way that it came until `end`, without turning again.
spec fn Turn.starts_swing(self, pitches: [Int], end: Int) -> Bool {
  if not (@is_in(pitches) and 0 < @tick and @until < end < pitches.size) { return false }
  is_up = pitches[@tick - 1] > @pitch
  pitches[@tick - 1] != @pitch
    and (every tick in @until + 1..=end { progress(@pitch, pitches[tick], is_up) > 0 })
    and every later in @tick..=end {
      every earlier in @tick..later { progress(pitches[earlier], pitches[later], is_up) > -10 }
    }
}

// The hand got this far, and up to `end` it has neither gone further nor turned back.
spec fn Turn.is_unbeaten(self, pitches: [Int], end: Int, is_up: Bool) -> Bool {
  0 < @tick <= @until < end <= pitches.size
    and progress(pitches[@tick - 1], @pitch, is_up) > 0
    and (every tick in @tick..end { 0 <= progress(pitches[tick], @pitch, is_up) < 10 })
    and every tick in @until + 1..end { pitches[tick] != @pitch }
}

spec fn Turn.is_in(self, pitches: [Int]) -> Bool {
  0 <= @tick <= @until < pitches.size and pitches[@tick] == @pitch and pitches[@until] == @pitch
}

spec fn progress(from: Int, to: Int, is_up: Bool) -> Int {
  if is_up { to - from } else { from - to }
}

fn turns_in(pitches: [Int]) -> List<Turn> {
  claim every turn in result { 0 <= turn.tick < pitches.size }
  claim every i in 1..result.size { result[i - 1].leads_to(result[i], pitches) }
  claim if result.last() is some(turn) { turn.starts_swing(pitches, pitches.size - 1) }

  start = pitches.first() else return []
  var turns = List<Turn>(), furthest = Turn { tick: 0, until: 0, pitch: start }

  // This is 1 on the way up, -1 on the way down, and 0 until the hand has moved.
  var direction = 0
  for tick, pitch in pitches {
    // Each turn leads to the next, and the swing from the latest one has got as far as `furthest`.
    invariant every i in 1..turns.size { turns[i - 1].leads_to(turns[i], pitches) }
    invariant -1 <= direction <= 1 and furthest.is_in(pitches)
    invariant if direction != 0 { furthest.is_unbeaten(pitches, tick, direction > 0) }
    invariant if direction == 0 and tick > 0 { (pitches[tick - 1] - furthest.pitch).abs() < 10 }
    invariant if turns.last() is some(turn) {
      direction != 0
        and turn.until < furthest.tick
        and turn.starts_swing(pitches, tick - 1)
        and (pitches[turn.tick - 1] > turn.pitch) == (direction > 0)
        and progress(turn.pitch, furthest.pitch, direction > 0) >= 10
        and every i in turn.tick..furthest.tick {
          progress(pitches[i], furthest.pitch, direction > 0) > 0
        }
    }

    moved = pitch - furthest.pitch
    if moved == 0 {
      furthest.until = tick
    } else if moved * direction > 0 {
      furthest = Turn { tick, until: tick, pitch }
    } else if moved.abs() >= least_turn {
      if direction != 0 { turns.push(furthest) }
      direction = if moved > 0 { 1 } else { -1 }
      furthest = Turn { tick, until: tick, pitch }
    }
  }

  turns
}
