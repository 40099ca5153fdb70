// A note as far as it has got, with where the hand has been during it, and for how long.
//
// A slow glide is tuned too, so the place where a note ends may not be where it was held.
import ./notebook { HeldNote, Note }

// A hand sways even while it holds a note. So time that's spent within this many cents of a place
// counts toward it, and the nearer, the more.
const nearness = 20

// Each place in `ms_at` is a miss, in cents. The note has the one where the hand stayed longest.
pub type Sketch { pub readonly held: HeldNote, ms_at: Map<Int, Int> }

pub fn Sketch.new(note: Note, ms: Size) -> Sketch {
  Sketch { held: HeldNote { note, ms }, ms_at: Map() }
}

pub fn Sketch.lasting(take self, ms: Size) -> Sketch {
  @held.ms = ms
  self
}

pub fn Sketch.cut(edit self, ms: Int) { @held.ms -= ms }

pub fn Sketch.mark_vibrato(edit self) { @held.has_vibrato = true }

pub fn Sketch.stay(edit self, miss: i16, ms: Int) {
  claim @held == HeldNote { ..old @held, miss: @held.miss }

  if @ms_at.is_empty() { @held.miss = miss }
  @ms_at.get_or_insert(miss, 0) += ms
  if @weight_of(miss) >= @weight_of(@held.miss) { @held.miss = miss }
}

fn Sketch.weight_of(self, miss: Int) -> Int {
  var weight = 0
  for place in miss - nearness..=miss + nearness {
    if @ms_at.get(place) is some(ms) { weight += ms * (nearness - (place - miss).abs()) }
  }

  weight
}
