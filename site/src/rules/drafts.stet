// The notes that have been written, but aren't final yet.
//
// A slow wobble takes about a second to recognize. By then its first swings may have broken a held
// note off, or been written as notes themselves, and that has to be put right.
import ./motion { tick_ms }
import ./notebook { HeldNote }
import ./scale { Pitch, semitone }
import ./wobble

// A pause that's shorter than this is tuned, but isn't worth writing down.
pub const shortest_note_ms = 350

// The times are in milliseconds, on the clock `now`. A note is tuned until `held_until`, which is
// after it ended if the next one turns out to have begun by then.
data Draft { held: HeldNote, began: Int, written_at: Int, held_until: Int }

fn Draft.ended(self) -> Int { @began + @held.ms }

// `now` runs only while there's sound. The time before `settled` belongs to notes that are final,
// or to earlier sounds.
pub type Drafts { drafts: List<Draft>, now: Int, settled: Int }

pub fn Drafts.new() -> Drafts { Drafts { drafts: [], now: 0, settled: 0 } }

pub fn Drafts.tick(edit self) { @now += tick_ms }

pub fn Drafts.notes(self) -> List<HeldNote> { @drafts.map(draft => draft.held) }

// The note that was first written in this tick, if there is one.
pub fn Drafts.just_written(self) -> HeldNote? {
  latest = try @drafts.last()
  if latest.written_at == @now { latest.held } else { none }
}

// The time since the latest note ended, or else since the sound began.
fn Drafts.free_ms(self) -> Int { @now - (@drafts.last()?.ended() else @settled) }

// A note has just been recognized that began `lead_ms` ago, so the one before it ends there, unless
// that would make it too short. Returns how long the new note can be.
pub fn Drafts.make_room(edit self, lead_ms: Size) -> Size {
  overlap = lead_ms - @free_ms()
  if overlap > 0 and edit @drafts.last() is some(latest) {
    latest.held.ms = max(latest.held.ms - overlap, shortest_note_ms)
  }

  min(lead_ms, @free_ms())
}

// Adds the note that's being held, or brings it up to date if it's the latest one.
pub fn Drafts.write(edit self, held: HeldNote, is_latest: Bool) {
  written_at = if is_latest and @drafts.pop() is some(latest) { latest.written_at } else { @now }
  @drafts.push(Draft { held, began: @now - held.ms, written_at, held_until: @now })
}

// Gives `held` the whole of a wobble that began `lead_ms` ago, in place of whatever was written in
// that time. Returns true if it carries on the latest note that's left.
pub fn Drafts.backdate(edit self, edit held: HeldNote, lead_ms: Int) -> Bool {
  began = @now - lead_ms
  early = @drafts.first_where(draft => draft.written_at > began and draft.held.note == held.note)
  @drafts.retain(draft => draft.written_at <= began)
  if @drafts.last() is some(latest) and latest.held_until >= began {
    is_same_note = latest.held.note == held.note
    held.ms = @free_ms() + if is_same_note { latest.held.ms } else { 0 }
    return is_same_note
  }

  held.ms = min(max(held.ms, lead_ms), @free_ms())

  // If a crest was already written as the right note, this mustn't count as a second one.
  draft = early else return false
  @drafts.push(draft)
  held.ms = max(held.ms, shortest_note_ms)
  true
}

// Removes and returns the notes that no wobble can change any more. `hand` is none if it's lifted.
pub fn Drafts.take_final(edit self, hand: Pitch?) -> List<HeldNote> {
  // No note is lost, repeated or put out of order here, and none is left waiting in a silence.
  claim result + @notes() == old @notes()
  claim if hand is none { @notes().is_empty() }

  count = (@drafts.find_last_where(draft => draft.is_final(hand, @now)) else -1) + 1
  finished = @drafts[..count].map(draft => draft.held)
  @settled = if hand is none { @now } else { @drafts[..count].last()?.ended() else @settled }
  @drafts.remove_range(0, count)
  finished
}

fn Draft.is_final(self, hand: Pitch?, now: Int) -> Bool {
  pitch = hand else return true
  center = @held.note * semitone + @held.miss
  @held_until < now
    and ((pitch - center).abs() >= wobble.slow_span
      or now - @held_until > motion.remembered_ticks * tick_ms)
}
