// The whole instrument, one tick at a time: a hand goes in, and sound and held notes come out.
import ./centers { is_on_note }
import ./motion { Gesture, Motion }
import ./notebook { HeldNote }
import ./scale { Pitch, Scale }
import ./scribe { Scribe }
import ./tuner { Aim, Forgiveness, Tuner }

// In percent, where even 0 can be heard.
pub type Loudness = Int where 0 <= it <= 100

pub data Hand { pitch: Pitch, loudness: Loudness }

pub data Sound { hand: Hand, correction: Int, gesture: Gesture, aim: Aim? }

pub fn Sound.heard(self) -> Int { @hand.pitch + @correction }

// It's aimed at the nearest note, or less than ten cents past halfway. Its correction has come
// closer to making up the forgiven share of the miss, without overshooting, or has stayed there.
spec fn Sound.is_eased(self, before: Int, scale: Scale, forgiveness: Forgiveness) -> Bool {
  aim = @aim else return false
  (miss, limit) = (aim.center - aim.note * 100, scale.half_gap(aim.center))
  wanted = -miss.clamp(-limit, limit) * forgiveness / 100
  miss.abs() < (aim.center - scale.nearest(aim.center) * 100).abs() + 20
    and (wanted - @correction).abs() <= max((wanted - before).abs() - 1, 0)
    and min(wanted, before) <= @correction <= max(wanted, before)
}

// A sound is cut off if the scale changes under it, and stays off until the hand lifts. Its
// correction might be too large for the new scale, and couldn't shrink at once without a jump.
type Touch = lifted | sounding(Tuner) | cut_off

pub type Instrument { touch: Touch, pub readonly sound: Sound?, pub readonly scribe: Scribe }
  claim if @sound is some(sound) {
    @touch is :sounding(tuner)
      and tuner.correction == sound.correction
      and tuner.aim == sound.aim
      and tuner.gesture() == sound.gesture
  } else {
    @touch is not :sounding(_) and @scribe.drafts.open_ms() == 0
  }
  claim every held in @scribe.drafts.notes() {
    @touch is :sounding(tuner) and tuner.scale.has(held.note)
  }

pub fn Instrument.new() -> Instrument {
  Instrument { touch: :lifted, sound: none, scribe: Scribe() }
}

pub fn Instrument.is_touched(self) -> Bool { @touch is not :lifted }

pub spec fn Instrument.open_ms(self) -> Int { @scribe.drafts.open_ms() }

// Plays one tick, and returns the held notes that have just become final.
pub fn Instrument.play(
  edit self,
  hand: Hand?,
  scale: Scale,
  forgiveness: Forgiveness,
) -> List<HeldNote> {
  // A hand always sounds, unless the scale has changed since it came down.
  claim (@sound is not none)
    == (hand is not none and match old @touch {
      :lifted => true
      :sounding(tuner) => tuner.scale == scale
      :cut_off => false
    })

  // Every sound starts uncorrected, and its correction never jumps, whatever settings change.
  claim if @sound is some(now) {
    (now.correction - ((old @sound)?.correction else 0)).abs() <= 6
  }

  // A note's correction is within half of its gap in the scale that's chosen now. Between notes,
  // the correction only shrinks.
  claim if @sound is some(now) {
    now.hand == hand and match now.aim {
      some(aim) => scale.has(aim.note) and now.correction.abs() <= scale.half_gap(aim.center)
      none => now.correction.abs() == max(((old @sound)?.correction else 0).abs() - 6, 0)
    }
  }

  // A hand that has left its note is bent no further, even before it's known to be sliding.
  claim if @sound is some(now) and not is_on_note(now.gesture, now.hand.pitch) {
    before = (old @sound)?.correction else 0
    min(before, 0) <= now.correction <= max(before, 0)
  }

  // What's promised about gestures holds for this hand, and for the sound that comes out.
  claim if @sound is some(now) { @touch.has_read(old @touch, now, scale) }
  claim if motion.is_fast_slide(@touch.movement().pitches) { @sound?.aim is none }

  // The sound is eased toward the nearest note, by as much as the player asked for.
  claim if @sound is some(now) and is_on_note(now.gesture, now.hand.pitch) {
    now.is_eased((old @sound)?.correction else 0, scale, forgiveness)
  }

  // Only a tick of sound adds time to be written, and none is carried over a silence. So a sound's
  // notes never add up to more than it lasted.
  claim result.sum(held => held.ms) + @open_ms()
    <= old @open_ms() + if @sound is none { 0 } else { 10 }
  claim if @sound is none { @open_ms() == 0 } else { @open_ms() >= 0 }
  claim every held in result { held.ms >= 350 }

  // A note gets written only by being aimed at, and they're returned in that order, once each.
  claim if @sound is some(now) and @touch is :sounding(tuner) {
    @scribe.follows(old @scribe, now, tuner.motion)
      and @scribe.keeps(old @scribe, result, tuner.motion.lead)
  } else {
    result == old @scribe.drafts.notes() and @scribe.drafts.notes().is_empty()
  }

  // Each is in the scale that it was played in, even if that has just been changed.
  claim every held in result {
    old @touch is :sounding(tuner) and tuner.scale.has(held.note)
  }

  @sound = @touch.play(hand, scale, forgiveness)
  if @sound is some(sound) and @touch is :sounding(tuner) {
    @scribe.hear(sound, tuner.motion)
  } else {
    @scribe.finish()
  }
}

fn Touch.play(edit self, placed: Hand?, scale: Scale, forgiveness: Forgiveness) -> Sound? {
  claim if result is some(sound) { @has_read(old self, sound, scale) }
  claim if result is some(sound) and is_on_note(sound.gesture, sound.hand.pitch) {
    sound.is_eased(old @correction(), scale, forgiveness)
  }

  hand = placed else {
    self = :lifted
    return none
  }

  if self is :lifted { self = :sounding(Tuner(scale)) }
  if edit self is :sounding(tuner) and tuner.scale == scale {
    _ = tuner.tune(hand.pitch, forgiveness)
    return Sound { hand, correction: tuner.correction, gesture: tuner.gesture(), aim: tuner.aim }
  }

  self = :cut_off
  none
}

// The hand's motion since this sound began.
spec fn Touch.movement(self) -> Motion {
  if self is :sounding(tuner) { tuner.motion } else { Motion() }
}

spec fn Touch.correction(self) -> Int {
  if self is :sounding(tuner) { tuner.correction } else { 0 }
}

// The sound's own pitch was read fairly. It has that gesture and is tuned by that center, as soon
// as the correction fits the gap there.
spec fn Touch.has_read(self, before: Touch, sound: Sound, scale: Scale) -> Bool {
  (earlier, now) = (before.movement(), @movement())
  correction = before.correction()
  fits = now.gesture.center() is some(center) and correction.abs() <= scale.half_gap(center)
  now.pitches == (earlier.pitches + [sound.hand.pitch]).last_items(170)
    and motion.is_fair_reading(now.gesture, earlier.gesture, now.pitches)
    and sound.gesture == (if fits { now.gesture } else { :slide })
    and sound.aim?.center == sound.gesture.center()
}
