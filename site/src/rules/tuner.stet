// Decides how much to add to the hand's pitch, one tick at a time.
//
// The correction is worked out from the gesture's center alone, and never from where the hand is
// within a swing. That's why vibrato keeps its width.
import ./centers { is_on_note }
import ./motion { Gesture, Motion }
import ./scale { Pitch, Scale, semitone }

// The most that the correction changes in a tick, in cents.
pub const largest_step = 6

// A center has to pass the halfway point by this many cents before the next note takes over.
// Otherwise a hand that was right between two notes would be thrown from one to the other. The
// correction still stops at half the gap, so such a note can be nearly this far out of tune.
const loyalty = 10

// How much of the distance to the note is made up, in percent.
pub type Forgiveness = Int where 0 <= it <= 100

// The note that a gesture's center is being eased toward.
pub data Aim { center: Pitch, note: Int } where 0 <= note <= 144

// A tuner lasts for one unbroken sound, in one scale.
pub type Tuner {
  pub readonly scale: Scale,
  pub readonly motion: Motion,
  pub readonly aim: Aim? = none,
  pub readonly correction: Int = 0,

  // The center of the latest note. What's left of a correction during a slide came from here.
  last_center: Pitch = 6000,

  // The aim going into each of the ticks that `motion` remembers.
  past_aims: List<Aim?> = [],
}
  // The correction never exceeds half of the gap that the note was held in.
  claim @correction.abs() <= @scale.half_gap(@last_center)
  claim if @aim is some(aim) { aim.center == @last_center and @scale.has(aim.note) }
  claim @past_aims.size == @motion.pitches.size <= motion.remembered_ticks
  claim every past in @past_aims {
    if past is some(aim) { @scale.has(aim.note) }
  }

pub fn Tuner.new(scale: Scale) -> Tuner {
  claim result.correction == 0 and result.scale == scale

  Tuner { scale, motion: Motion() }
}

// The gesture as it's being treated. A hand that isn't being tuned counts as sliding.
pub fn Tuner.gesture(self) -> Gesture {
  if @aim is none { :slide } else { @motion.gesture }
}

// Takes the hand's pitch for the next tick, and returns the pitch to be heard.
pub fn Tuner.tune(edit self, hand: Pitch, forgiveness: Forgiveness) -> Int {
  claim result == hand + @correction and @scale == old @scale
  claim @motion.pitches == (old @motion.pitches + [hand]).last_items(170)
  claim motion.is_fair_reading(@motion.gesture, old @motion.gesture, @motion.pitches)

  // Every held note and vibrato is tuned, as soon as the correction fits its gap. It's aimed at
  // the nearest note, unless it's less than ten cents past halfway from the one that it had.
  claim match @motion.gesture.center() {
    some(center) => (@aim is not none) == ((old @correction).abs() <= @scale.half_gap(center))
    none => @aim is none
  }

  claim if @aim is some(aim) {
    @motion.gesture.center() == aim.center
      and aim.miss().abs() < (aim.center - @scale.nearest(aim.center) * semitone).abs() + 20
  }

  // The correction never jumps.
  claim (@correction - old @correction).abs() <= 6

  // A fast slide gets no correction, and any from the note before it fades as quickly as it may.
  claim if motion.is_fast_slide(@motion.pitches) { @aim is none }
  claim if @aim is none { @correction.abs() == max((old @correction).abs() - 6, 0) }

  // A note's correction closes in on one amount without overshooting, and then stays there
  // wherever the hand swings. While the hand is away from the note, it can't grow.
  claim if @aim is some(aim) {
    full = full_correction(@scale, aim, forgiveness)
    wanted = if is_on_note(@motion.gesture, hand) {
      full
    } else {
      full.clamp(min(old @correction, 0), max(old @correction, 0))
    }

    (wanted - @correction).abs() <= max((wanted - old @correction).abs() - 1, 0)
      and min(wanted, old @correction) <= @correction <= max(wanted, old @correction)
  }

  // Whatever the scale, nobody hears a pitch that's over two semitones from their hand.
  claim (result - hand).abs() <= 200

  // The claims above say nothing of a call that doesn't return, so no way of moving may cause one.
  claim never panics
  claim terminates

  @motion.follow(hand)

  // A slow wobble is loyal to the note from before it began, and not to one that a crest was
  // mistaken for.
  @past_aims.push(@aim)
  @past_aims.remove_range(0, @past_aims.size - @motion.pitches.size)
  previous = if @motion.lead is some(ticks) { @past_aims[@past_aims.size - ticks] } else { @aim }
  @aim = next_aim(@scale, @motion.gesture, previous, @correction)
  if @aim is some(aim) {
    @last_center = aim.center
    var target = full_correction(@scale, aim, forgiveness)

    // This may be the start of a slide, which mustn't be bent any further.
    if not @motion.gesture.covers(hand) {
      target = target.clamp(min(@correction, 0), max(@correction, 0))
    }

    @correction += easing_step(target - @correction)
  } else {
    @correction -= @correction.clamp(-largest_step, largest_step)
  }

  hand + @correction
}

fn next_aim(scale: Scale, gesture: Gesture, previous: Aim?, correction: Int) -> Aim? {
  center = try gesture.center()

  // A correction from a wide gap has to fade before a note in a narrower one can be taken up.
  if correction.abs() > scale.half_gap(center) { return none }

  nearest = Aim { center, note: scale.nearest(center) }
  kept = Aim { center, note: previous?.note else nearest.note }
  if kept.miss().abs() < nearest.miss().abs() + 2 * loyalty { kept } else { nearest }
}

// How far the center is above its note, in cents.
pub fn Aim.miss(self) -> Int { @center - @note * semitone }

fn full_correction(scale: Scale, aim: Aim, forgiveness: Forgiveness) -> Int {
  claim result.abs() <= scale.half_gap(aim.center)
  claim if forgiveness == 0 { result == 0 }
  claim if forgiveness == 100 and aim.note == scale.nearest(aim.center) {
    aim.center + result == aim.note * semitone
  }

  // Tuning never leaves a note further out than the player had it.
  claim (aim.miss() + result).abs() <= aim.miss().abs()

  limit = scale.half_gap(aim.center)
  -aim.miss().clamp(-limit, limit) * forgiveness / 100
}

// The steps shrink as the note gets close, so that it settles in and doesn't arrive with a bump.
fn easing_step(distance: Int) -> Int {
  size = min(distance.abs().ceil_div(10), largest_step)
  if distance < 0 { -size } else { size }
}
