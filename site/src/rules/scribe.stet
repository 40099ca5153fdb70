// Listens to the sound a tick at a time, and writes down the notes that are held.
import ./drafts { Drafts, shortest_note_ms }
import ./instrument { Sound }
import ./motion { Motion, tick_ms }
import ./notebook { HeldNote, Note }
import ./scale { semitone }
import ./stays { Stays }
import ./stillness { Stillness, still_cents }

// A usual fast wobble has gone on for about this long by the time that it's recognized.
const wobble_lead_ms = 300

pub type Scribe { growing: HeldNote?, stays: Stays, pub readonly drafts: Drafts }
  // A note that isn't written yet fits after those that are. Once it's written, it's the latest.
  claim if @growing is some(held) {
    if held.ms < 350 {
      held.ms <= @drafts.free_ms()
    } else {
      @drafts.latest() == held and @drafts.free_ms() == 0
    }
  }

pub fn Scribe.new() -> Scribe { Scribe { growing: none, stays: Stays(), drafts: Drafts() } }

// The note that's being held now, once it has lasted long enough to be written.
pub fn Scribe.holding(self) -> HeldNote? {
  held = try @growing
  if held.ms >= shortest_note_ms { held } else { none }
}

// The note that's growing is the one that the sound is aimed at. Unless a slow wobble has just been
// recognized, it starts with at most 0.3 seconds, or resumes the same note from no longer ago. It
// gains each tick that the hand spends on it.
pub spec fn Scribe.follows(self, before: Scribe, sound: Sound, movement: Motion) -> Bool {
  aim = sound.aim else return @growing is none
  held = @growing else return not 21 <= aim.note <= 108
  if held.note != aim.note { return false }
  if movement.lead is not none { return true }
  if before.growing is some(so_far) and so_far.note == held.note {
    is_on_it = sound.gesture is :vibrato(_, _)
      or movement.is_swaying()
      or (sound.hand.pitch - aim.center).abs() <= 16
    held.ms - so_far.ms == if is_on_it or so_far.ms >= 350 { 10 } else { 0 }
  } else {
    0 < held.ms <= 300 or resumes(held, before.drafts)
  }
}

spec fn resumes(held: HeldNote, written: Drafts) -> Bool {
  latest = written.latest() else return false
  lapse = written.free_ms() + 10
  held.note == latest.note and lapse < 300 and held.ms == latest.ms + lapse
}

// The notes that are `final`, and then the drafts, are the drafts from `before` in the same order.
// Only the note that's being held can be added, once, at the end. One can be left out only if the
// held note carries it on, or it was written in the `lead` of a slow wobble.
pub spec fn Scribe.keeps(self, before: Scribe, final: [HeldNote], lead: Int?) -> Bool {
  (earlier, all) = (before.drafts.notes(), final + @drafts.notes())
  kept = if @holding() is none { all.size } else { all.size - 1 }
  is_held_on = before.holding() is some(held) and @growing?.note == held.note
  final.size <= kept <= earlier.size
    and (every i in 0..kept { is_cut_from(all[i], earlier[i]) })
    and (every i in kept..earlier.size {
      (i == kept and @carries_on(earlier[i]))
        or (lead is some(ticks) and before.drafts.was_written_within(i, 10 * ticks))
    })
    and not (is_held_on and kept == earlier.size)
}

// A note can lose up to 0.3 seconds to the next one, and is otherwise the same.
spec fn is_cut_from(held: HeldNote, whole: HeldNote) -> Bool {
  whole.ms - 300 <= held.ms <= whole.ms and held == HeldNote { ..whole, ms: held.ms }
}

spec fn Scribe.carries_on(self, earlier: HeldNote) -> Bool {
  @holding() is some(held) and held.note == earlier.note and held.ms > earlier.ms
}

// Takes one tick of sound, and returns the notes that have just become final.
pub fn Scribe.hear(edit self, sound: Sound, movement: Motion) -> List<HeldNote> {
  claim result.sum(held => held.ms) + @drafts.open_ms() <= old @drafts.open_ms() + 10
  claim every held in result { held.ms >= 350 }
  claim @follows(old self, sound, movement)
  claim @keeps(old self, result, movement.lead)

  @drafts.tick()
  var next = grown(@growing, sound, movement.is_swaying())
  if edit next is some(held) and sound.aim is some(aim) {
    var is_latest = false
    if movement.lead is some(ticks) {
      is_latest = @drafts.backdate(edit held, ticks * tick_ms)
      @stays = @drafts.stays_so_far(is_latest)
    } else if @growing is some(so_far) and so_far.note == held.note {
      is_latest = so_far.ms >= shortest_note_ms
    } else {
      lead_ms = max(held.ms, movement.ticks_at_rest() * tick_ms)
      held.ms = min(lead_ms, movement.ticks_since_arrival() * tick_ms)
      is_latest = @drafts.resume(edit held)
      if not is_latest { held.ms = @drafts.make_room(held.ms) }
      @stays = @drafts.stays_so_far(is_latest)
    }

    // A slow wobble's middle is known late, but has been there since it began.
    @stays.add(i16(movement.middle() - aim.note * semitone), (movement.lead else 1) * tick_ms)
    held.miss = @stays.longest
    if held.ms >= shortest_note_ms { @drafts.write(held, @stays, aim.center, is_latest) }
  }

  @growing = next
  @drafts.take_final(sound.hand.pitch)
}

// In a silence, every note is final.
pub fn Scribe.finish(edit self) -> List<HeldNote> {
  @growing = none
  @drafts.take_final(none)
}

fn grown(so_far: HeldNote?, sound: Sound, is_swaying: Bool) -> HeldNote? {
  aim = try sound.aim
  note = try Note.of(aim.note)
  has_vibrato = sound.gesture is :vibrato(_, _)
  if so_far is some(held) and held.note == note {
    // A hand that's on its way out is tuned for a moment longer, but that can't earn it a note.
    is_straying =
      not (has_vibrato or is_swaying) and (sound.hand.pitch - aim.center).abs() > still_cents
    if is_straying and held.ms < shortest_note_ms { return held }
    return HeldNote { ..held, ms: held.ms + tick_ms, has_vibrato: held.has_vibrato or has_vibrato }
  }

  // The hand was already there for as long as it took to recognize the note.
  ms = if has_vibrato and so_far is none { wobble_lead_ms } else { Stillness.still.ticks * tick_ms }
  HeldNote { note, ms, has_vibrato }
}
