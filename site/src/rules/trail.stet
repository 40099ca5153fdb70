// The last few seconds of playing, as lines to draw. A point's x is a tick, with the present at
// `length`, and its y is cents below the top of the field.
import ./field
import ./instrument { Sound }
import ./motion { GestureKind }
import ./scale { Key }

pub const length = 600

// The trail stops moving after this much silence, so that there's time to look at it.
const longest_rest = 20

pub data Point { x: Int, y: Int }

// A stretch of the heard pitch with one kind of gesture. `glow` outlines a band around the line,
// which is wider where the sound was louder.
pub data Stroke { kind: GestureKind, line: List<Point>, glow: List<Point> }

data Sample { x: Int, sound: Sound }

pub type Trail { ticks: List<Sound?>, rest: Int }

pub fn Trail.new() -> Trail { Trail { ticks: [], rest: longest_rest } }

pub fn Trail.is_empty(self) -> Bool { @ticks.is_empty() }

pub fn Trail.is_moving(self) -> Bool { @rest < longest_rest }

pub fn Trail.record(edit self, sound: Sound?) {
  if sound is none and not @is_moving() { return }
  @rest = if sound is none { @rest + 1 } else { 0 }
  @ticks.push(sound)
  @ticks.remove_range(0, max(@ticks.size - length, 0))
}

// One line for each unbroken sound.
pub fn Trail.hand_lines(self, key: Key) -> List<List<Point>> {
  @phrases().map(phrase => phrase.map(sample => sample.point(key, sample.sound.hand.pitch)))
}

pub fn Trail.heard_strokes(self, key: Key) -> List<Stroke> {
  var strokes = List<Stroke>()
  for phrase in @phrases() {
    var start = 0
    for end in 1..=phrase.size {
      kind = phrase[start].sound.gesture.kind()
      if phrase.get(end)?.sound.gesture.kind() == kind { continue }

      // Each stroke begins where the one before it ended.
      strokes.push(stroke_of(key, kind, phrase[max(start - 1, 0)..end]))
      start = end
    }
  }

  strokes
}

fn Trail.phrases(self) -> List<List<Sample>> {
  var phrases = List<List<Sample>>(), phrase = List<Sample>()
  for index, tick in @ticks {
    if tick is some(sound) {
      phrase.push(Sample { x: length + 1 - @ticks.size + index, sound })
    } else if not phrase.is_empty() {
      phrases.push(replace(edit phrase, []))
    }
  }

  if not phrase.is_empty() { phrases.push(phrase) }
  phrases
}

fn stroke_of(key: Key, kind: GestureKind, samples: [Sample]) -> Stroke {
  above = samples.map(sample => sample.point(key, sample.sound.heard() + sample.glow_cents()))
  below = samples.map(sample => sample.point(key, sample.sound.heard() - sample.glow_cents()))
  line = samples.map(sample => sample.point(key, sample.sound.heard()))
  Stroke { kind, line, glow: above + below.reversed() }
}

fn Sample.glow_cents(self) -> Int { 10 + @sound.hand.loudness / 2 }

fn Sample.point(self, key: Key, pitch: Int) -> Point { Point { x: @x, y: field.depth(key, pitch) } }
