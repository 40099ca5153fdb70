// Listens to the sound a tick at a time, and writes down the notes that are held.
import ./drafts { Drafts, shortest_note_ms }
import ./instrument { Sound }
import ./motion { Motion, tick_ms }
import ./notebook { HeldNote, Note }
import ./scale { semitone }
import ./sketch { Sketch }
import ./stillness { still_cents }

// A usual fast wobble has gone on for about this long by the time that it's recognized.
const wobble_lead_ticks = 30

pub type Scribe { growing: Sketch?, pub readonly drafts: Drafts }
  // A note that isn't written yet fits after those that are. Once it's written, it's the latest.
  claim if @growing?.held is some(held) {
    if held.ms < 350 {
      held.ms <= @drafts.free_ms()
    } else {
      @drafts.latest() == held and @drafts.free_ms() == 0
    }
  }

pub fn Scribe.new() -> Scribe { Scribe { growing: none, drafts: Drafts() } }

// The note that's being held now, once it has lasted long enough to be written.
pub fn Scribe.holding(self) -> HeldNote? {
  held = try @growing?.held
  if held.ms >= shortest_note_ms { held } else { none }
}

// The note that's growing is the one that the sound is aimed at. Unless a slow wobble has just been
// recognized, it starts with at most 0.3 seconds, or resumes the same note from no longer ago. It
// gains each tick that the hand spends on it.
pub spec fn Scribe.follows(self, before: Scribe, sound: Sound, movement: Motion) -> Bool {
  aim = sound.aim else return @growing is none
  held = @growing?.held else return not 21 <= aim.note <= 108
  if held.note != aim.note { return false }
  if movement.lead is not none { return true }
  if before.growing?.held is some(so_far) and so_far.note == held.note {
    is_on_it = sound.gesture is :vibrato(_, _)
      or movement.is_swaying()
      or (sound.hand.pitch - aim.center).abs() <= 16
    held.ms - so_far.ms == if is_on_it or so_far.ms >= 350 { 10 } else { 0 }
  } else {
    0 < held.ms <= 300 or resumes(held, before.drafts)
  }
}

spec fn resumes(held: HeldNote, written: Drafts) -> Bool {
  latest = written.latest() else return false
  lapse = written.free_ms() + 10
  held.note == latest.note and lapse < 300 and held.ms == latest.ms + lapse
}

// The notes that are `final`, and then the drafts, are the drafts from `before` in the same order.
// Only the note that's being held can be added, once, at the end. One can be left out only if the
// held note carries it on, or it was written in the `lead` of a slow wobble.
pub spec fn Scribe.keeps(self, before: Scribe, final: [HeldNote], lead: Int?) -> Bool {
  (earlier, all) = (before.drafts.notes(), final + @drafts.notes())
  kept = if @holding() is none { all.size } else { all.size - 1 }
  is_held_on = before.holding() is some(held) and @growing?.held.note == held.note
  final.size <= kept <= earlier.size
    and (every i in 0..kept { is_cut_from(all[i], earlier[i]) })
    and (every i in kept..earlier.size {
      (i == kept and @carries_on(earlier[i]))
        or (lead is some(ticks) and before.drafts.was_written_within(i, 10 * ticks))
    })
    and not (is_held_on and kept == earlier.size)
}

// A note can lose up to 0.3 seconds to the next one, and is otherwise the same.
spec fn is_cut_from(held: HeldNote, whole: HeldNote) -> Bool {
  whole.ms - 300 <= held.ms <= whole.ms and held == HeldNote { ..whole, ms: held.ms }
}

spec fn Scribe.carries_on(self, earlier: HeldNote) -> Bool {
  @holding() is some(held) and held.note == earlier.note and held.ms > earlier.ms
}

// Takes one tick of sound, and returns the notes that have just become final.
pub fn Scribe.hear(edit self, sound: Sound, movement: Motion) -> List<HeldNote> {
  claim result.sum(held => held.ms) + @drafts.open_ms() <= old @drafts.open_ms() + 10
  claim every held in result { held.ms >= 350 }
  claim @follows(old self, sound, movement)
  claim @keeps(old self, result, movement.lead)

  @drafts.tick()
  if sound.aim is some(aim) and Note.of(aim.note) is some(note) {
    var sketch = grow(edit @drafts, @growing.take(), note, sound, movement)
    if sound.gesture is :vibrato(_, _) { sketch.mark_vibrato() }

    // A slow wobble's middle is known late, but has been there since it began.
    sketch.stay(i16(movement.middle() - note * semitone), (movement.lead else 1) * tick_ms)
    if sketch.held.ms >= shortest_note_ms { @drafts.write(sketch, aim.center) }
    @growing = sketch
  } else {
    @growing = none
  }

  @drafts.take_final(sound.hand.pitch)
}

// In a silence, every note is final.
pub fn Scribe.finish(edit self) -> List<HeldNote> {
  @growing = none
  @drafts.take_final(none)
}

// The note that the sound is aimed at, with its length up to this tick. `before` is the one that
// was growing a tick ago.
fn grow(
  edit written: Drafts,
  take before: Sketch?,
  note: Note,
  sound: Sound,
  movement: Motion,
) -> Sketch {
  follows_note = before is not none
  so_far = if before?.held.note == note { before } else { none }

  // A slow wobble has just been recognized.
  if movement.lead is some(ticks) {
    return written.backdate(note, ticks * tick_ms, (so_far?.held.ms else 0) + tick_ms)
  }

  if take so_far is some(sketch) { return continued(sketch, sound, movement) }
  lead_ms = lead_of_new_note(follows_note, sound, movement)
  written.resume(note, lead_ms) else written.begin(note, lead_ms)
}

// A hand that's on its way out is tuned for a moment longer, but that can't earn it a note.
fn continued(take so_far: Sketch, sound: Sound, movement: Motion) -> Sketch {
  ms = so_far.held.ms
  if ms < shortest_note_ms and is_straying(sound, movement) {
    so_far
  } else {
    so_far.lasting(ms + tick_ms)
  }
}

fn is_straying(sound: Sound, movement: Motion) -> Bool {
  sound.gesture is not :vibrato(_, _)
    and sound.aim is some(aim)
    and (sound.hand.pitch - aim.center).abs() > still_cents
    and not movement.is_swaying()
}

// The hand was already on a new note for as long as it took to recognize it.
fn lead_of_new_note(follows_note: Bool, sound: Sound, movement: Motion) -> Size {
  claim 0 < result <= 300

  ticks = if sound.gesture is :vibrato(_, _) and not follows_note {
    wobble_lead_ticks
  } else {
    movement.ticks_at_rest()
  }

  min(ticks, movement.ticks_since_arrival()) * tick_ms
}
