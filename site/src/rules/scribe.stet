// Listens to the sound a tick at a time, and writes down the notes that are held.
import ./drafts { Drafts, shortest_note_ms }
import ./instrument { Sound }
import ./motion { Motion, tick_ms }
import ./notebook { HeldNote, Note }

// A usual fast wobble has gone on for about this long by the time that it's recognized.
const wobble_lead_ms = 300

pub type Scribe { growing: HeldNote?, pub readonly drafts: Drafts }

pub fn Scribe.new() -> Scribe { Scribe { growing: none, drafts: Drafts() } }

// The note that's being held now, once it has lasted long enough to be written.
pub fn Scribe.holding(self) -> HeldNote? {
  held = try @growing
  if held.ms >= shortest_note_ms { held } else { none }
}

// Takes one tick of sound, and returns the notes that have just become final.
pub fn Scribe.hear(edit self, sound: Sound, movement: Motion) -> List<HeldNote> {
  (was_holding, was_on) = (@holding(), @growing?.note)
  @growing = grown(@growing, sound)
  @drafts.tick()

  var is_same_note = was_holding is some(held) and held.note == @growing?.note
  if edit @growing is some(held) {
    if movement.lead is some(ticks) {
      is_same_note = @drafts.backdate(edit held, ticks * tick_ms)
    } else if held.note != was_on {
      held.ms = @drafts.make_room(max(held.ms, movement.ticks_at_rest() * tick_ms))
    }

    if held.ms >= shortest_note_ms { @drafts.write(held, is_same_note) }
  }

  @drafts.take_final(sound.hand.pitch)
}

// In a silence, every note is final.
pub fn Scribe.finish(edit self) -> List<HeldNote> {
  @growing = none
  @drafts.take_final(none)
}

fn grown(so_far: HeldNote?, sound: Sound) -> HeldNote? {
  aim = try sound.aim
  note = try Note.of(aim.note)
  (miss, has_vibrato) = (i16(aim.miss()), sound.gesture is :vibrato(_, _))
  if so_far is some(held) and held.note == note {
    // A hand that's on its way out is tuned for a moment longer, but that can't earn it a note.
    is_straying = not has_vibrato and (sound.hand.pitch - aim.center).abs() > motion.still_cents
    if is_straying and held.ms < shortest_note_ms { return held }
    return HeldNote {
      note,
      ms: held.ms + tick_ms,
      miss,
      has_vibrato: held.has_vibrato or has_vibrato,
    }
  }

  // The hand was already there for as long as it took to recognize the note.
  ms = if has_vibrato and so_far is none { wobble_lead_ms } else { motion.still_ticks * tick_ms }
  HeldNote { note, ms, miss, has_vibrato }
}
