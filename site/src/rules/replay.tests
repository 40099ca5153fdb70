import ./instrument { Hand, Sound }
import ./recorder { Recorder }
import ./scale { Pitch, Scale }

// One sound, with this pitch of the hand and this correction at each tick.
fn take_of(ticks: [(Pitch, Int)]) -> Take {
  var recorder = Recorder(0)
  for (pitch, correction) in ticks {
    hand = Hand { pitch, loudness: 50 }
    recorder.hear(Sound { hand, correction, gesture: :slide, aim: none }, :classic, Scale {})
  }

  recorder.so_far else panic("nothing was recorded")
}

// It rises a cent each tick from 6000, so a pitch tells where the replay is.
fn rising(ticks: Size) -> Take { take_of(List.filled_by(ticks, at => (Pitch(6000 + at), 0))) }

fn corrected_by(corrections: [Int]) -> Take { take_of(corrections.map(it => (Pitch(6600), it))) }

fn Replay.pitch(self) -> Int? { @sounding?.heard() }

fn Replay.go_to(edit self, now_ms: Int, loops: Bool, is_unaided: Bool = false) -> Bool {
  var shown = Trail()
  @advance(now_ms, loops, is_unaided, edit shown)
}

test "a take plays from its first tick to its last" {
  var replay = Replay(rising(300), 500, false)
  expect replay.pitch() == 6000
  expect replay.go_to(3499, false) and replay.pitch() == 6299
  expect not replay.go_to(3500, false)
}

test "the 21st round of three seconds begins after sixty, however long the frames are" {
  var replay = Replay(rising(300), 0, false)
  frame_ms = each(1, 7, 16, 100, 4000)
  for now_ms in 0..60_000 by frame_ms { expect replay.go_to(now_ms, true) }
  expect replay.go_to(59_999, true) and replay.pitch() == 6299
  expect replay.go_to(60_000, true) and replay.pitch() == 6000
}

test "a replay whose loop is turned off finishes the round that it's in" {
  var replay = Replay(rising(300), 0, false)
  expect replay.go_to(each(3000, 4000, 5999), true)
  expect replay.go_to(5999, false) and not replay.go_to(6000, false)
}

test "a take of one tick can loop" {
  var replay = Replay(rising(1), 0, false)
  expect replay.go_to(1000, true) and replay.pitch() == 6000
  expect not replay.go_to(1010, false)
}

test "each round is drawn as a line of its own, with every tick once" {
  var replay = Replay(rising(3), 0, false), shown = Trail()
  replay.draw(edit shown)
  _ = replay.advance(40, true, false, edit shown)
  expect shown.hand_lines(:c).map(line => line.map(point => 8550 - point.y))
    == [[6000, 6001, 6002], [6000, 6001]]
}

// Plays a tick for each position of the switch, in a loop, and returns the corrections heard.
fn heard_with(source: Take, switch: [Bool]) -> List<Int> {
  var replay = Replay(source, 0, switch[0]), heard = List<Int>()
  for at, is_unaided in switch {
    expect replay.go_to(at * 10, true, is_unaided: is_unaided)
    heard.push((replay.pitch() else panic("the take has no rests")) - 6600)
  }

  heard
}

fn flips(pattern: Str) -> List<Bool> { pattern.bytes.map(it => it == 'U') }

test "a flip in mid-note glides over, and can turn back on the way" {
  source = corrected_by(List.filled(20, -20))
  expect heard_with(source, flips("-UUUUU-----"))
    == [-20, -14, -8, -2, 0, 0, -6, -12, -18, -20, -20]
  expect heard_with(source, flips("-UU-U---")) == [-20, -14, -8, -14, -8, -14, -20, -20]
}

test "a glide doesn't add to the take's own easing, or outlast its correction" {
  expect heard_with(corrected_by([6, 12, 18, 24, 27, 28, 28]), flips("UU-----"))
    == [0, 0, 6, 12, 18, 24, 28]
  expect heard_with(corrected_by([15, 9, 3, -3, -9]), flips("-UUUU")) == [15, 9, 3, 0, 0]
}

test "each round begins as the switch stands, even if the take begins in mid-note" {
  source = corrected_by([-140, -140, -140])
  expect heard_with(source, flips("UU--UUU")) == [0, 0, -6, -140, -134, -128, 0]
}

test "the widest glide takes 0.34 seconds, however long the frames are" {
  is_unaided = each(true, false)
  var replay = Replay(corrected_by(List.filled(1000, 200)), 0, not is_unaided)
  for now_ms in 0..330 by each(1, 16, 200) {
    expect replay.go_to(now_ms, true, is_unaided: is_unaided)
  }

  expect replay.go_to(330, true, is_unaided: is_unaided)
  expect replay.pitch() == if is_unaided { 6602 } else { 6798 }
  expect replay.go_to(each(340, 6340, 15_000, 86_405_000), true, is_unaided: is_unaided)
  expect replay.pitch() == if is_unaided { 6600 } else { 6800 }
}

test "the glowing trail has what was heard, and the dashed one has the hand" {
  var replay = Replay(corrected_by(List.filled(20, -10)), 0, false), shown = Trail()
  replay.draw(edit shown)
  _ = replay.advance(30, false, true, edit shown)
  expect shown.heard_strokes(:c).map(stroke => stroke.line.map(point => 8550 - point.y))
    == [[6590, 6596, 6600, 6600]]
  expect shown.hand_lines(:c).map(line => line.map(point => 8550 - point.y))
    == [[6600, 6600, 6600, 6600]]
}
