// Reads the hand's recent motion as a slide, a held note or vibrato. It knows nothing of scales.
import ./centers { highest, is_grounded, is_still, is_sway_around, lowest }
import ./scale { Pitch }
import ./stillness { Stillness, has_been, range_if, recent_range, still_cents }
import ./wobble

// The rules run a hundred times a second, whatever the screen's frame rate is.
pub const tick_ms = 10

// This is enough for three turns of the slowest wobble, and for the swings on either side of them.
pub const remembered_ticks = 170

// A hand has leapt if it has gone further than any wobble in this many ticks.
const leap_ticks = 15

// A hand is gliding once it has moved the same way by `glide_cents` in each of `glide_ticks`.
const glide_ticks = 25
const glide_cents = 2

// Each swing of a slow wobble can be such a glide, so it takes a longer one to leave the wobble.
const long_glide_ticks = 40

// A slow slide can stay within `still_cents` too, since whole pixels and a late report can each
// hold the pointer back. So a hand isn't still if it has kept within `creep_slack` cents of a
// semitone and a half a second, over the last `creep_ticks`.
const creep_ticks = 30
const creep_slack = wobble.largest_pixel + 4

// A hand hasn't left its note if it has been within `linger_cents` in the last `linger_ticks`.
const linger_ticks = 20
const linger_cents = 20

pub type Gesture = slide | hold(center: Pitch) | vibrato(center: Pitch, width: Int)

pub table GestureKind | label: Str {
  slide               | "Slide"
  hold                | "Held note"
  vibrato             | "Vibrato"
}

pub fn Gesture.kind(self) -> GestureKind {
  match self {
    :slide => :slide
    :hold(_) => :hold
    :vibrato(_, _) => :vibrato
  }
}

// The pitch that the player seems to mean. A slide has none.
pub fn Gesture.center(self) -> Pitch? {
  match self {
    :slide => none
    :hold(center) | :vibrato(center, _) => center
  }
}

// Whether a hand here is still making the gesture, which is kept for a moment after it has left.
pub fn Gesture.covers(self, pitch: Pitch) -> Bool {
  match self {
    :slide => false
    :hold(center) => (pitch - center).abs() <= still_cents
    :vibrato(center, width) => (pitch - center).abs() <= max(width, still_cents)
  }
}

pub type Motion {
  pub readonly pitches: List<Pitch>,
  pub readonly gesture: Gesture,

  // Whether the present vibrato has been recognized as a slow wobble.
  is_slow: Bool = false,

  // On the tick when that happens, this is how many ticks ago the wobble began.
  pub readonly lead: Int? = none,
}
  claim if @lead is some(ticks) { 0 < ticks <= @pitches.size }

  // A hand that has only swayed, by less than 20 cents, isn't playing vibrato.
  claim if @gesture is :vibrato(_, _) { wobble.spans(@pitches, 20) }

pub fn Motion.new() -> Motion { Motion { pitches: [], gesture: :slide } }

// What the page promises to leave alone: a leap of over three semitones in 0.15 seconds, or a
// quarter of a second in one direction at two semitones a second or more. A hand that's already
// in a slow wobble has to keep that up for 0.4 seconds.
pub spec fn is_fast_slide(pitches: [Pitch]) -> Bool {
  end = pitches.size
  ticks = if wobble.is_swinging(pitches) { 40 } else { 25 }
  (end > 15 and (pitches[end - 1] - pitches[end - 16]).abs() > 300)
    or (end > ticks and every i in end - ticks..end { pitches[i] - pitches[i - 1] >= 2 })
    or (end > ticks and every i in end - ticks..end { pitches[i] - pitches[i - 1] <= -2 })
}

// However a resting hand trembled, its glide needs only the quarter of a second.
pub proof fn a_glide_from_rest_is_fast(pitches: [Pitch], start: Size, low: Pitch) {
  require start + 25 < pitches.size
  require every tick in 0..=start { low <= pitches[tick] < low + 20 }
  require (every i in start + 1..pitches.size { pitches[i] - pitches[i - 1] >= 2 })
    or (every i in start + 1..pitches.size { pitches[i] - pitches[i - 1] <= -2 })
  claim is_fast_slide(pitches)
}

// For 0.3 seconds, or since the press, the hand has gone one way at a semitone and a half a second
// or more, give or take 14 cents.
pub spec fn is_steady_slide(pitches: [Pitch]) -> Bool {
  (now, ticks) = (pitches.size - 1, min(pitches.size, 30))
  (every ago in 0..ticks { 100 * (pitches[now] - pitches[now - ago] + 14) >= 150 * ago })
    or (every ago in 0..ticks { 100 * (pitches[now - ago] - pitches[now] + 14) >= 150 * ago })
}

// What's promised of every reading. `previous` is the one from the tick before.
pub spec fn is_fair_reading(gesture: Gesture, previous: Gesture, pitches: [Pitch]) -> Bool {
  (gesture is :slide or not is_fast_slide(pitches))
    and is_grounded(gesture, previous, pitches)
    and suits_pace(gesture, previous, pitches)
    and suits_sway(gesture, pitches)
}

// A hand that has stayed within less than 20 cents for 0.4 seconds is holding a note, unless that's
// the crest of a wider, slow wobble.
spec fn suits_sway(gesture: Gesture, pitches: [Pitch]) -> Bool {
  gesture is :hold(_) or not is_still(pitches, 40, 19) or wobble.is_swinging(pitches)
}

spec fn suits_pace(gesture: Gesture, previous: Gesture, pitches: [Pitch]) -> Bool {
  match gesture {
    // A still hand is on a note, unless it's creeping along or hesitating in a traveling wobble.
    :slide => not is_still(pitches, 16, 16) or is_steady_slide(pitches) or is_hesitating(pitches)

    // A steady slide starts no held note, and a center doesn't stay beside a hand that has settled.
    :hold(center) => (gesture == previous or not is_steady_slide(pitches))
      and (not is_still(pitches, 30, 16) or lowest(pitches, 30) <= center <= highest(pitches, 30))

    // A vibrato begins at 20 cents or more, and ends when the hand stops.
    :vibrato(_, width) =>
      (width >= 20 or previous is :vibrato(_, _)) and not is_still(pitches, 84, 0)
  }
}

spec fn is_hesitating(pitches: [Pitch]) -> Bool {
  wobble.find_traveling(pitches) is not none
    and not is_still(pitches, 16, 0)
    and not is_still(pitches, 22, 16)
}

// Takes the hand's pitch for the next tick.
pub fn Motion.follow(edit self, pitch: Pitch) {
  claim @pitches == (old @pitches + [pitch]).last_items(170)
  claim if is_fast_slide(@pitches) { @gesture is :slide }
  claim is_fair_reading(@gesture, old @gesture, @pitches)

  // Nobody is tuned toward a place that their hand is nowhere near.
  claim if @gesture.center() is some(center) { (center - pitch).abs() <= 325 }

  // Whatever came before, a hand that stops ends up holding the very pitch that it's on.
  claim if is_still(@pitches, 84, 0) { @gesture == :hold(pitch) }

  // Only a slow wobble can take back time, and only once.
  claim if @lead is not none {
    wobble.is_swinging(@pitches) and not old @is_slow and @is_slow
  }

  @pitches.push(pitch)
  @pitches.remove_range(0, max(@pitches.size - remembered_ticks, 0))

  // A slow wobble can carry on through a swing that's too narrow to begin one.
  was_slow = @is_slow
  var slow = wobble.find_slow(@pitches)
  if slow?.is_wide == false and not was_slow { slow = none }
  @gesture = read_gesture(@pitches, @gesture, slow, was_slow)
  @is_slow = @gesture is :vibrato(_, _) and (was_slow or slow is not none)
  @lead = if @is_slow and not was_slow { slow?.lead } else { none }
}

// How long the hand had been at rest when a held note was recognized. That's longer than usual if
// the note before it had to be let go first, or if the hand sways.
pub fn Motion.ticks_at_rest(self) -> Size {
  for ticks in Stillness.still.ticks..Stillness.swaying.ticks {
    if stillness.range_within(@pitches, ticks + 1, stillness.sway_cents) is none { return ticks }
  }

  Stillness.swaying.ticks
}

pub fn Motion.is_swaying(self) -> Bool { has_been(@pitches, :swaying) }

// Where the hand is now, apart from any wobble. A gesture's center lags this, so as to hold steady.
pub fn Motion.middle(self) -> Pitch {
  if @is_slow and wobble.find_slow(@pitches) is some(found) { return found.center }
  if wobble.find_fast(@pitches) is some(found) { return found.center }
  (low, high) =
    recent_range(@pitches, Stillness.still.ticks) else panic("the hand hasn't been followed")
  (low + high) / 2
}

// How long the hand has been within its present gesture. This tick always counts.
pub fn Motion.ticks_since_arrival(self) -> Size {
  away = @pitches.find_last_where(pitch => not @gesture.covers(pitch)) else -1
  max(@pitches.size - 1 - away, 1)
}

// Each reading is tried in turn, and the first that fits is taken.
fn read_gesture(
  pitches: [Pitch],
  previous: Gesture,
  slow: wobble.Wobble?,
  was_slow: Bool,
) -> Gesture {
  proved require slow is none or wobble.is_swinging(pitches)
  proved require if slow is some(found) { wobble.has_wobbled(pitches, found.center, found.width) }
  proved require if slow is some(found) { found.width >= 20 and wobble.spans(pitches, 20) }
  claim if is_fast_slide(pitches) { result is :slide }
  claim is_grounded(result, previous, pitches)
  claim suits_pace(result, previous, pitches)
  claim suits_sway(result, pitches)
  claim if result is :vibrato(_, _) and not wobble.spans(pitches, 20) {
    previous is :vibrato(_, _) and pitches.size < 40
  }

  if is_sliding_fast(pitches, slow is not none) { return :slide }
  if slow is some(found) {
    return :vibrato(slow_center(found, previous, was_slow), found.width)
  }

  read_traveling_wobble(pitches, previous)
    else read_fast_wobble(pitches, previous, was_slow)
    else read_rest(pitches, previous)
}

// What `read_gesture` needs of a reading that's neither a fast slide nor a slow wobble.
spec fn is_fair_without_slow_wobble(gesture: Gesture, previous: Gesture, pitches: [Pitch]) -> Bool {
  is_grounded(gesture, previous, pitches)
    and suits_pace(gesture, previous, pitches)
    and (gesture is :hold(_) or not is_still(pitches, 40, 19))
    and (gesture is not :vibrato(_, _) or previous is :vibrato(_, _) or wobble.spans(pitches, 20))
}

// A wobble that's on the move is a slide, once it has left its note. This is none if there's no
// such wobble, or if it has to be measured afresh.
fn read_traveling_wobble(pitches: [Pitch], previous: Gesture) -> Gesture? {
  claim if result is some(gesture) { is_fair_without_slow_wobble(gesture, previous, pitches) }

  if is_too_still_to_travel(pitches) { return none }
  match judge_travel(pitches, previous, try wobble.find_traveling(pitches)) {
    :on_note => previous
    :off_note => :slide
    :too_wide_to_tell => none
  }
}

type Travel = on_note | off_note | too_wide_to_tell

// A vibrato seems to travel while it grows or dies away, and an uneven one can for a swing or two.
// So it keeps its note, which doesn't follow it, until the hand has gone further than a wobble of
// this width would take it.
fn judge_travel(pitches: [Pitch], previous: Gesture, width: Int) -> Travel {
  center = previous.center() else return :off_note
  is_in_reach = (pitches[pitches.size - 1] - center).abs() <= width * 3 / 4 + still_cents
  if is_lingering(pitches, center)
      and (is_in_reach or wobble.is_around(pitches, center, wobble.largest_pixel / 2)) {
    :on_note
  } else if is_in_reach and width > wobble.widest_swell {
    :too_wide_to_tell
  } else {
    :off_note
  }
}

// A fast wobble is vibrato, or a held note if it's only a sway.
fn read_fast_wobble(pitches: [Pitch], previous: Gesture, was_slow: Bool) -> Gesture? {
  claim if result is some(gesture) { is_fair_without_slow_wobble(gesture, previous, pitches) }

  found = try wobble.find_fast(pitches)

  // An uneven slow wobble has some fast swings.
  center = if was_slow {
    slow_center(found, previous, was_slow)
  } else {
    steady_center(pitches, found, previous)
  }

  prove is_grounded(:vibrato(center, found.width), previous, pitches)
  is_vibrato =
    (found.is_wide or previous is :vibrato(_, _)) and not has_been(pitches, :swaying_for_a_round)
  if is_vibrato { return :vibrato(center, found.width) }
  prove previous.center() == center or is_sway_around(pitches, center, found.center, found.width)
  if could_hold(pitches, center) { :hold(center) } else { none }
}

// Reads a hand that's neither in a fast slide nor in a wobble that can be measured.
fn read_rest(pitches: [Pitch], previous: Gesture) -> Gesture {
  claim is_grounded(result, previous, pitches)
  claim suits_pace(result, previous, pitches)
  claim result is :hold(_) or not is_still(pitches, 40, 19)
  claim if result is :vibrato(_, _) { result == previous }

  // The first swing of a vibrato looks like the start of a slide, and its crest looks like a new
  // note. So a hand that stays near its note keeps it, until it has come to rest to one side.
  if previous.center() is some(center) and is_lingering(pitches, center) {
    (low, high) = range_if(pitches, :still_past_crest) else {
      return if has_been(pitches, :swaying_for_a_round) { :hold(center) } else { previous }
    }

    return :hold(if low <= center <= high { center } else { (low + high) / 2 })
  }

  // A sway can be a little too wide to be still, and have no turns that show.
  (low, high) = range_if(pitches, :still) else range_if(pitches, :swaying) else return :slide
  if is_creeping(pitches, 1) or is_creeping(pitches, -1) { return :slide }
  :hold((low + high) / 2)
}

// A sway's center is a held note, unless the hand is arriving, creeping along or settled beside it.
fn could_hold(pitches: [Pitch], center: Pitch) -> Bool {
  claim if result {
    suits_pace(:hold(center), :slide, pitches) and is_lingering(pitches, center)
  }

  if not is_lingering(pitches, center) { return false }
  if is_creeping(pitches, 1) or is_creeping(pitches, -1) { return false }
  (low, high) = range_if(pitches, :still_past_crest) else return true
  low <= center <= high
}

fn is_sliding_fast(pitches: [Pitch], is_in_slow_wobble: Bool) -> Bool {
  claim if result {
    not is_still(pitches, 16, 16) and not is_still(pitches, 40, 19)
  }

  ticks = if is_in_slow_wobble { long_glide_ticks } else { glide_ticks }
  has_leapt(pitches) or is_gliding(pitches, 1, ticks) or is_gliding(pitches, -1, ticks)
}

fn has_leapt(pitches: [Pitch]) -> Bool {
  now = pitches.size - 1
  now >= leap_ticks and (pitches[now] - pitches[now - leap_ticks]).abs() > wobble.widest
}

fn is_gliding(pitches: [Pitch], direction: Int, ticks: Size) -> Bool {
  if pitches.size <= ticks { return false }
  for i in pitches.size - ticks..pitches.size {
    if (pitches[i] - pitches[i - 1]) * direction < glide_cents { return false }
  }

  true
}

fn is_too_still_to_travel(pitches: [Pitch]) -> Bool {
  has_been(pitches, :dead_still)
    or has_been(pitches, :still_past_hesitation)
    or has_been(pitches, :swaying)
}

fn is_creeping(pitches: [Pitch], direction: Int) -> Bool {
  now = pitches.size - 1
  for ago in 0..min(pitches.size, creep_ticks) {
    moved = (pitches[now] - pitches[now - ago]) * direction
    if 2 * (moved + creep_slack) < 3 * ago { return false }
  }

  true
}

// No two swings are alike. A center that followed each of them would make the correction wobble
// too, which would change the vibrato's width. So it's only pulled along, with some slack, unless
// the whole wobble has plainly moved. A change in a vibrato's width doesn't move it at all.
fn steady_center(pitches: [Pitch], found: wobble.Wobble, previous: Gesture) -> Pitch {
  claim (result - found.center).abs() <= max(found.width / 12, 2)
    or (previous.center() == result and is_lingering(pitches, result))

  center = previous.center() else return found.center

  // A sway is too narrow for such a change to matter, so its center is always followed.
  is_sway = found.width < wobble.narrowest and has_been(pitches, :swaying)
  if not is_sway and is_lingering(pitches, center) and wobble.is_around(pitches, center, 2) {
    return center
  }

  if (found.center - center).abs() > found.width / 3 { return found.center }
  slack = max(found.width / 12, 2)
  center.clamp(found.center - slack, found.center + slack)
}

// A slow wobble's center is pulled along too. But until it's recognized, its crests pass for held
// notes, so it starts from its own center unless the hand was already held there.
fn slow_center(found: wobble.Wobble, previous: Gesture, was_slow: Bool) -> Pitch {
  claim (result - found.center).abs() <= max(found.width / 20, 5)

  center = previous.center() else return found.center
  if not was_slow and (found.center - center).abs() > 2 { return found.center }

  // A pixel more or less at one crest mustn't move it.
  slack = max(found.width / 20, wobble.largest_pixel / 2)
  center.clamp(found.center - slack, found.center + slack)
}

fn is_lingering(pitches: [Pitch], center: Pitch) -> Bool {
  (low, high) = recent_range(pitches, linger_ticks) else return false
  reach = wobble.widest / 2 + linger_cents
  low - linger_cents <= center <= high + linger_cents and max(center - low, high - center) <= reach
}
