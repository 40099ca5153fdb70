// The notes that have been written, but aren't final yet.
//
// A slow wobble takes about a second to recognize. By then its first swings may have broken a held
// note off, or been written as notes themselves, and that has to be put right.
import ./motion { tick_ms }
import ./notebook { HeldNote }
import ./scale { Pitch, semitone }
import ./wobble

// The times are in milliseconds, on the clock `now`.
data Draft { held: HeldNote, written_at: Int, held_until: Int }

pub type Drafts { drafts: List<Draft>, now: Int }

pub fn Drafts.new() -> Drafts { Drafts { drafts: [], now: 0 } }

pub fn Drafts.tick(edit self) { @now += tick_ms }

pub fn Drafts.notes(self) -> List<HeldNote> { @drafts.map(draft => draft.held) }

// The note that was first written in this tick, if there is one.
pub fn Drafts.just_written(self) -> HeldNote? {
  latest = try @drafts.last()
  if latest.written_at == @now { latest.held } else { none }
}

// Adds the note that's being held, or brings it up to date if it's the latest one.
pub fn Drafts.write(edit self, held: HeldNote, is_latest: Bool) {
  written_at = if is_latest and @drafts.pop() is some(latest) { latest.written_at } else { @now }
  @drafts.push(Draft { held, written_at, held_until: @now })
}

// Gives `held` the whole of a wobble that began `lead_ms` ago, in place of whatever was written in
// that time. Returns true if it carries on the latest note that's left.
pub fn Drafts.backdate(edit self, edit held: HeldNote, lead_ms: Int) -> Bool {
  began = @now - lead_ms
  early = @drafts.first_where(draft => draft.written_at > began and draft.held.note == held.note)
  @drafts.retain(draft => draft.written_at <= began)
  if @drafts.last() is some(latest) and latest.held_until >= began {
    is_same_note = latest.held.note == held.note
    held.ms = @now - latest.held_until + if is_same_note { latest.held.ms } else { 0 }
    return is_same_note
  }

  // If a crest was already written as the right note, this mustn't count as a second one.
  if early is some(draft) { @drafts.push(draft) }
  held.ms = max(held.ms, lead_ms)
  early is not none
}

// Removes and returns the notes that no wobble can change any more. `hand` is none if it's lifted.
pub fn Drafts.take_final(edit self, hand: Pitch?) -> List<HeldNote> {
  // No note is lost, repeated or put out of order here, and none is left waiting in a silence.
  claim result + @notes() == old @notes()
  claim if hand is none { @notes().is_empty() }

  count = (@drafts.find_last_where(draft => draft.is_final(hand, @now)) else -1) + 1
  finished = @drafts[..count].map(draft => draft.held)
  @drafts.remove_range(0, count)
  finished
}

fn Draft.is_final(self, hand: Pitch?, now: Int) -> Bool {
  pitch = hand else return true
  center = @held.note * semitone + @held.miss
  @held_until < now
    and ((pitch - center).abs() >= wobble.slow_span
      or now - @held_until > motion.remembered_ticks * tick_ms)
}
