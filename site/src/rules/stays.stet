// Where the hand has been during a note, and for how long. Each place is a miss, in cents.
//
// A slow glide is tuned too, so the place where a note ends may not be where it was held.

// A hand sways even while it holds a note. So time that's spent within this many cents of a place
// counts toward it, and the nearer, the more.
const nearness = 20

pub type Stays { ms_at: Map<Int, Int>, pub readonly longest: i16 }

pub fn Stays.new() -> Stays { Stays { ms_at: Map(), longest: 0 } }

pub fn Stays.add(edit self, miss: i16, ms: Int) {
  if @ms_at.is_empty() { @longest = miss }
  @ms_at.get_or_insert(miss, 0) += ms
  if @weight_of(miss) >= @weight_of(@longest) { @longest = miss }
}

fn Stays.weight_of(self, miss: Int) -> Int {
  var weight = 0
  for place in miss - nearness..=miss + nearness {
    if @ms_at.get(place) is some(ms) { weight += ms * (nearness - (place - miss).abs()) }
  }

  weight
}
