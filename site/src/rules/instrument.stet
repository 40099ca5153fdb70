// The whole instrument, one tick at a time: a hand goes in, and sound and held notes come out.
import ./drafts { Drafts, shortest_note_ms }
import ./motion { Gesture, tick_ms }
import ./notebook { HeldNote, Note }
import ./scale { Pitch, Scale }
import ./tuner { Aim, Forgiveness, Tuner }

// A usual fast wobble has gone on for about this long by the time that it's recognized.
const wobble_lead_ms = 300

// In percent, where even 0 can be heard.
pub type Loudness = Int where 0 <= it <= 100

pub data Hand { pitch: Pitch, loudness: Loudness }

pub data Sound { hand: Hand, correction: Int, gesture: Gesture, aim: Aim? }

pub fn Sound.heard(self) -> Int { @hand.pitch + @correction }

// A sound is cut off if the scale changes under it, and stays off until the hand lifts. Its
// correction might be too large for the new scale, and couldn't shrink at once without a jump.
type Touch = lifted | sounding(Tuner) | cut_off

pub type Instrument {
  touch: Touch,
  pub readonly sound: Sound?,
  growing: HeldNote?,
  pub readonly drafts: Drafts = Drafts(),
}
  claim if @sound is some(sound) {
    @touch is :sounding(tuner) and tuner.correction == sound.correction
  } else {
    @touch is not :sounding(_)
  }

pub fn Instrument.new() -> Instrument { Instrument { touch: :lifted, sound: none, growing: none } }

// The note that's being held now, once it has lasted long enough to be written.
pub fn Instrument.holding(self) -> HeldNote? {
  held = try @growing
  if held.ms >= shortest_note_ms { held } else { none }
}

// Plays one tick, and returns the held notes that have just become final.
pub fn Instrument.play(
  edit self,
  hand: Hand?,
  scale: Scale,
  forgiveness: Forgiveness,
) -> List<HeldNote> {
  // A hand always sounds, unless the scale has changed since it came down.
  claim (@sound is not none)
    == (hand is not none and match old @touch {
      :lifted => true
      :sounding(tuner) => tuner.scale == scale
      :cut_off => false
    })

  // Every sound starts uncorrected, and its correction never jumps, whatever settings change.
  claim if @sound is some(now) {
    (now.correction - ((old @sound)?.correction else 0)).abs() <= 6
  }

  // A note's correction is within half of its gap in the scale that's chosen now. Between notes,
  // the correction only shrinks.
  claim if @sound is some(now) {
    now.hand == hand and match now.aim {
      some(aim) => scale.has(aim.note) and now.correction.abs() <= scale.half_gap(aim.center)
      none => now.correction.abs() == max(((old @sound)?.correction else 0).abs() - 6, 0)
    }
  }

  (was_holding, was_on) = (@holding(), @growing?.note)
  @sound = @touch.play(hand, scale, forgiveness)
  @growing = grown(@growing, @sound)
  if @sound is not none { @drafts.tick() }

  var is_same_note = was_holding is some(held) and held.note == @growing?.note
  if @touch is :sounding(tuner) and edit @growing is some(held) {
    if tuner.motion.lead is some(ticks) {
      is_same_note = @drafts.backdate(edit held, ticks * tick_ms)
    } else if held.note != was_on {
      held.ms = @drafts.make_room(max(held.ms, tuner.motion.ticks_at_rest() * tick_ms))
    }
  }

  if @holding() is some(held) { @drafts.write(held, is_same_note) }
  @drafts.take_final(@sound?.hand.pitch)
}

fn Touch.play(edit self, placed: Hand?, scale: Scale, forgiveness: Forgiveness) -> Sound? {
  hand = placed else {
    self = :lifted
    return none
  }

  if self is :lifted { self = :sounding(Tuner(scale)) }
  if edit self is :sounding(tuner) and tuner.scale == scale {
    _ = tuner.tune(hand.pitch, forgiveness)
    return Sound { hand, correction: tuner.correction, gesture: tuner.gesture(), aim: tuner.aim }
  }

  self = :cut_off
  none
}

fn grown(so_far: HeldNote?, playing: Sound?) -> HeldNote? {
  sound = try playing
  aim = try sound.aim
  note = try Note.of(aim.note)
  (miss, has_vibrato) = (i16(aim.miss()), sound.gesture is :vibrato(_, _))
  if so_far is some(held) and held.note == note {
    // A hand that's on its way out is tuned for a moment longer, but that can't earn it a note.
    is_straying = not has_vibrato and (sound.hand.pitch - aim.center).abs() > motion.still_cents
    if is_straying and held.ms < shortest_note_ms { return held }
    return HeldNote {
      note,
      ms: held.ms + tick_ms,
      miss,
      has_vibrato: held.has_vibrato or has_vibrato,
    }
  }

  // The hand was already there for as long as it took to recognize the note.
  ms = if has_vibrato and so_far is none { wobble_lead_ms } else { motion.still_ticks * tick_ms }
  HeldNote { note, ms, miss, has_vibrato }
}
