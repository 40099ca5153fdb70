// Tapping the take's controls with one thumb, while the other plays.
import test_tabs { BrowserTab, wait }
import ./audio/speaker { Speaker }
import ./player { FakeSpeaker, field, open_phone, place_of, take_shown }

with test_tabs, Speaker = FakeSpeaker {}

const playing_finger = 1
const tapping_finger = 2

fn begin_note(tab: BrowserTab) {
  (x, y) = place_of(tab, 6400)
  tab.finger_down(field(), x, y, finger: playing_finger)
}

// The speaker has had nothing but the note, since it began.
fn is_unbroken() -> Bool {
  pitches = Speaker.play.calls.map(call => call.args.tone?.pitch)
  first = pitches.find(6400) else return false
  pitches[first..].all(pitch => pitch == 6400)
}

test "a tap on Record counts though a note begins before it lifts" {
  set_time_limit(120s)
  tab = open_phone(390, 844)
  tab.finger_down("Record", 10.0, 10.0, finger: tapping_finger)
  wait(40ms)
  begin_note(tab)
  wait(60ms)
  tab.finger_up(finger: tapping_finger)
  wait(500ms)
  expect take_shown(tab) == "Recording 0.5 seconds" and is_unbroken()
}

test "a touch that slides off Unaided doesn't count" {
  set_time_limit(120s)
  tab = open_phone(390, 844)
  begin_note(tab)
  wait(100ms)
  tab.finger_down("Unaided", 10.0, 10.0, finger: tapping_finger)
  tab.finger_move("Unaided", 10.0, -190.0, finger: tapping_finger)
  tab.finger_up(finger: tapping_finger)
  wait(100ms)
  expect not tab.is_checked("Unaided") and is_unbroken()
}
