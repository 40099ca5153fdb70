// The notes that have been written, but aren't final yet.
//
// A slow wobble takes about a second to recognize. By then its first swings may have broken a held
// note off, or been written as notes themselves, and that has to be put right.
import ./motion { tick_ms }
import ./notebook { HeldNote, Note }
import ./scale { Pitch }
import ./sketch { Sketch }
import ./wobble

// A pause that's shorter than this is tuned, but isn't worth writing down.
pub const shortest_note_ms = 350

// The times are in milliseconds, on the clock `now`. A note is tuned until `held_until`, which is
// after it ended if the next one turns out to have begun by then. `center` is where it was last
// tuned from.
data Draft { sketch: Sketch, center: Pitch, ended: Int, written_at: Int, held_until: Int }

fn Draft.held(self) -> HeldNote { @sketch.held }

spec fn Draft.began(self) -> Int { @ended - @held().ms }

// `now` runs only while there's sound. The time before `settled` belongs to notes that are final,
// or to earlier sounds.
pub type Drafts { drafts: List<Draft>, now: Int, settled: Int }
  // The notes follow one another in the time that has been played, and no moment is in two of them.
  claim @settled <= @now
  claim every draft in @drafts {
    @settled <= draft.began() and draft.ended <= draft.held_until <= @now and draft.held().ms >= 350
  }
  claim every later in 0..@drafts.size {
    every earlier in 0..later { @drafts[earlier].ended <= @drafts[later].began() }
  }

  // They were written in that order.
  claim every later in 0..@drafts.size {
    every earlier in 0..=later {
      @drafts[earlier].written_at <= @drafts[later].written_at <= @now
    }
  }

pub fn Drafts.new() -> Drafts { Drafts { drafts: [], now: 0, settled: 0 } }

pub fn Drafts.tick(edit self) { @now += tick_ms }

pub fn Drafts.notes(self) -> List<HeldNote> { @drafts.map(draft => draft.held()) }

pub spec fn Drafts.latest(self) -> HeldNote? { @drafts.last()?.held() }

pub spec fn Drafts.was_written_within(self, position: Int, ms: Int) -> Bool {
  @drafts.get(position) is some(draft) and @now - draft.written_at < ms
}

// How much of this sound's time hasn't gone to a final note.
pub spec fn Drafts.open_ms(self) -> Int { @now - @settled }

// The time since the latest note ended, or else since the sound began.
pub fn Drafts.free_ms(self) -> Int { @now - (@drafts.last()?.ended else @settled) }

// The latest note, carried on until now.
fn Drafts.carry_on(self, latest: Draft) -> Sketch {
  latest.sketch.lasting(latest.held().ms + @free_ms())
}

// A note can be lost for a moment and recognized again. If this one is the latest note, and its
// lead goes back to before that ended, the two are one.
pub fn Drafts.resume(self, note: Note, lead_ms: Size) -> Sketch? {
  latest = try @drafts.last()
  if latest.held().note == note and lead_ms > @free_ms() { @carry_on(latest) } else { none }
}

// A new note began `lead_ms` ago, so the one before it ends there, unless that would make it too
// short.
pub fn Drafts.begin(edit self, note: Note, lead_ms: Size) -> Sketch {
  claim result.held.ms == min(lead_ms, @free_ms()) and @open_ms() == old @open_ms()

  overlap = lead_ms - @free_ms()
  if overlap > 0 and edit @drafts.last() is some(latest) {
    cut = min(overlap, latest.held().ms - shortest_note_ms)
    latest.sketch.cut(cut)
    latest.ended -= cut
  }

  Sketch(note, min(lead_ms, @free_ms()))
}

// Gives a note the whole of a wobble that began `lead_ms` ago, in place of whatever was written in
// that time. `held_ms` is how long it had been held anyway.
pub fn Drafts.backdate(edit self, note: Note, lead_ms: Int, held_ms: Size) -> Sketch {
  claim result.held.note == note and @has_room_for(result.held) and @open_ms() == old @open_ms()

  began = @now - lead_ms
  kept = @drafts.find_where(draft => draft.written_at > began) else @drafts.size
  early = copy @drafts[kept..].first_where(draft => draft.held().note == note)
  @drafts.truncate(kept)

  // The wobble grew out of the latest note, so it's either more of that or comes straight after.
  if @drafts.last() is some(latest) and latest.held_until >= began {
    return if latest.held().note == note { @carry_on(latest) } else { Sketch(note, @free_ms()) }
  }

  ms = min(max(held_ms, lead_ms), @free_ms())

  // If a crest was already written as the right note, it stays on the staff.
  crest = early else return Sketch(note, ms)
  sketch = crest.sketch.lasting(max(ms, shortest_note_ms))
  @drafts.push(Draft { ..crest, sketch, ended: @now, held_until: @now })
  sketch
}

// Writes the note that's being held. One that reaches back into the latest note is that note,
// carried on, and takes its place.
pub fn Drafts.write(edit self, sketch: Sketch, center: Pitch) {
  proved require sketch.held.ms >= 350
  proved require @has_room_for(sketch.held)
  claim @latest() == sketch.held and @free_ms() == 0 and @open_ms() == old @open_ms()

  replaced = if sketch.held.ms > @free_ms() { @drafts.pop() } else { none }
  written_at = replaced?.written_at else @now
  @drafts.push(Draft { sketch, center, ended: @now, written_at, held_until: @now })
}

// The note fits after the latest one, or is that one carried on until now.
pub spec fn Drafts.has_room_for(self, held: HeldNote) -> Bool {
  held.ms <= @free_ms()
    or (@latest() is some(latest)
      and latest.note == held.note
      and held.ms == latest.ms + @free_ms())
}

// Removes and returns the notes that no wobble can change any more. `hand` is none if it's lifted.
pub fn Drafts.take_final(edit self, hand: Pitch?) -> List<HeldNote> {
  // No note is lost, repeated or put out of order here, and none is left waiting in a silence.
  claim result + @notes() == old @notes()
  claim if hand is none { @notes().is_empty() and @open_ms() == 0 }

  // Their time is used up, so that it can't be written again.
  claim result.sum(held => held.ms) + @open_ms() <= old @open_ms()

  count = (@drafts.find_last_where(draft => draft.is_final(hand, @now)) else -1) + 1
  finished = @drafts[..count].map(draft => draft.held())
  proof lengths_fit(@drafts[..count], @settled)
  @settled = if hand is none { @now } else { @drafts[..count].last()?.ended else @settled }
  @drafts.remove_range(0, count)
  finished
}

fn Draft.is_final(self, hand: Pitch?, now: Int) -> Bool {
  pitch = hand else return true
  @held_until < now
    and ((pitch - @center).abs() >= wobble.slow_span
      or now - @held_until > motion.remembered_ticks * tick_ms)
}

proof fn lengths_fit(drafts: [Draft], start: Int) {
  require every draft in drafts { start <= draft.began() }
  require every i in 1..drafts.size { drafts[i - 1].ended <= drafts[i].began() }
  claim start + drafts.map(draft => draft.held()).sum(held => held.ms)
    <= (drafts.last()?.ended else start)

  if not drafts.is_empty() { lengths_fit(drafts[..drafts.size - 1], start) }
}
