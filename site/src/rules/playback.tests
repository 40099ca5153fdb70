import ./instrument { Hand, Sound }
import ./recorder { Recorder }
import ./scale { Scale }

// It rises a cent each tick from 6000, so a pitch tells where the playback is.
fn rising(ticks: Int) -> Take {
  var recorder = Recorder(0)
  for at in 0..ticks {
    hand = Hand { pitch: 6000 + at, loudness: 50 }
    recorder.hear(Sound { hand, correction: 0, gesture: :slide, aim: none }, :classic, Scale {})
  }

  recorder.so_far else panic("nothing was recorded")
}

fn Playback.pitch(self) -> Int? { @tick_at(@position)?.heard() }

test "a take plays from its first tick to its last" {
  var playback = Playback(rising(300), 500)
  expect playback.pitch() == 6000
  expect playback.advance(3499, false) and playback.pitch() == 6299
  expect not playback.advance(3500, false)
}

test "the 21st round of three seconds begins after sixty, however long the frames are" {
  var playback = Playback(rising(300), 0)
  frame_ms = each(1, 7, 16, 100, 4000)
  for now_ms in 0..60_000 by frame_ms { expect playback.advance(now_ms, true) }
  expect playback.advance(59_999, true) and playback.pitch() == 6299
  expect playback.advance(60_000, true) and playback.pitch() == 6000
}

test "without its loop, it finishes the round that it's in" {
  var playback = Playback(rising(300), 0)
  expect playback.advance(each(3000, 4000, 5999), true)
  expect playback.advance(5999, false) and not playback.advance(6000, false)
}

test "a take of one tick can loop" {
  var playback = Playback(rising(1), 0)
  expect playback.advance(1000, true) and playback.pitch() == 6000
  expect not playback.advance(1010, false)
}

test "each round is drawn as a line of its own, with every tick once" {
  var playback = Playback(rising(3), 0), shown = Trail()
  playback.draw(edit shown, 0)
  _ = playback.advance(40, true)
  playback.draw(edit shown, 1)
  expect shown.hand_lines(:c).map(line => line.map(point => 8550 - point.y))
    == [[6000, 6001, 6002], [6000, 6001]]
}
