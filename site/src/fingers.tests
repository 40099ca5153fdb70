// Playing with several fingers at once.
import test_tabs { BrowserTab, open_tab, wait }
import ./audio/speaker { Speaker }
import ./player { FakeSpeaker, field, place_of, tone, written }

with test_tabs, Speaker = FakeSpeaker {}

fn put(tab: BrowserTab, finger: Int, pitch: Int) {
  (x, y) = place_of(tab, pitch)
  tab.finger_down(field(), x, y, finger: finger)
}

fn shift(tab: BrowserTab, finger: Int, pitch: Int) {
  (x, y) = place_of(tab, pitch)
  tab.finger_move(field(), x, y, finger: finger)
}

// Waits, and returns each pitch that the speaker went to in that time, with none for a silence.
fn listen(time: Duration) -> List<Int?> {
  earlier = Speaker.play.calls.size
  wait(time)
  var heard = List<Int?>()
  for call in Speaker.play.calls[earlier..] {
    pitch = call.args.tone?.pitch
    if heard.last() != some(pitch) { heard.push(pitch) }
  }

  heard
}

test "when the newest finger lifts, the first takes over from where it is now" {
  tab = open_tab("/")
  put(tab, 1, 6400)
  expect listen(600ms) == [6400]
  put(tab, 2, 6700)
  shift(tab, 1, 6200)
  second = listen(600ms)
  tab.finger_up(finger: 2)
  first_again = listen(600ms)
  expect second.last() == some(6700) and first_again.last() == some(6200)
  expect not (second + first_again).has(none)

  tab.finger_up(finger: 1)
  expect listen(50ms) == [none] and written(tab) == "E4 G4 D4"
}

test "of three fingers, the newest that's still down is the one that sounds" {
  tab = open_tab("/")
  for i, pitch in [6000, 6400, 6700] { put(tab, i + 1, pitch) }
  tab.finger_up(finger: 2)
  wait(100ms)
  expect tone()?.pitch == 6700
  tab.finger_up(finger: 3)
  wait(100ms)
  expect tone()?.pitch == 6000
  tab.finger_up(finger: 1)
  wait(100ms)
  expect tone() is none
}

test "leaving the tab forgets every finger" {
  tab = open_tab("/")
  put(tab, 1, 6000)
  put(tab, 2, 6400)
  wait(100ms)
  tab.hide()
  tab.show()
  tab.finger_up(finger: 2)
  wait(100ms)
  expect tone() is none

  put(tab, 3, 6700)
  wait(100ms)
  expect tone()?.pitch == 6700
  tab.finger_up(finger: 3)
  wait(100ms)
  expect tone() is none
}

type Finger = Int where 1 <= it <= 3
type Note = Int where 0 <= it <= 4

// A finger that's up is put down on the note. One that's down lifts or moves there.
type Step = press_or_lift(Finger, Note) | press_or_move(Finger, Note) | interrupt
type Steps = List<Step> where it.size <= 8

test "whatever the fingers do, the newest that's down sounds, with no silence" (steps: Steps) {
  tab = open_tab("/")
  tab.set_frame_rate(20)
  var down = List<(Finger, Int)>()
  for step in steps {
    match step {
      :press_or_lift(finger, note) | :press_or_move(finger, note) => {
        pitch = [6000, 6200, 6400, 6700, 6900][note]
        if down.find_where(it => it.0 == finger) is not some(age) {
          put(tab, finger, pitch)
          down.push((finger, pitch))
        } else if step is :press_or_move(_, _) {
          shift(tab, finger, pitch)
          down[age].1 = pitch
        } else {
          tab.finger_up(finger: finger)
          _ = down.remove(age)
        }
      }
      :interrupt => {
        if not down.is_empty() { tab.cancel_touch() }
        down = []
      }
    }

    heard = listen(100ms)
    expect tone()?.pitch == down.last()?.1
    expect down.is_empty() or not heard.has(none)
  }
}
