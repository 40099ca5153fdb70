// Tapping the take's controls with one thumb, while the other plays.
import test_tabs { BrowserTab, becomes_true, css, wait }
import ./audio/speaker { Speaker }
import ./player {
  FakeSpeaker, field, move_finger, open_phone, put_finger, record_space, take_shown, tone,
}

with test_tabs, Speaker = FakeSpeaker {}

const playing_finger = 1
const tapping_finger = 2

// The speaker has had nothing but the note, since it began.
fn is_unbroken() -> Bool {
  pitches = Speaker.play.calls.map(call => call.args.tone?.pitch)
  first = pitches.find(6400) else return false
  pitches[first..].all(pitch => pitch == 6400)
}

test "a tap on Record counts though a note begins before it lifts" {
  set_time_limit(120s)
  tab = open_phone(390, 844)
  tab.finger_down("Record", 10.0, 10.0, finger: tapping_finger)
  wait(40ms)
  put_finger(tab, playing_finger, 6400)
  wait(60ms)
  tab.finger_up(finger: tapping_finger)
  wait(500ms)
  expect take_shown(tab) == "Recording 0.5 seconds" and is_unbroken()
}

test "a touch that slides off Unaided doesn't count" {
  set_time_limit(120s)
  tab = open_phone(390, 844)
  put_finger(tab, playing_finger, 6400)
  wait(100ms)
  tab.finger_down("Unaided", 10.0, 10.0, finger: tapping_finger)
  tab.finger_move("Unaided", 10.0, -190.0, finger: tapping_finger)
  tab.finger_up(finger: tapping_finger)
  wait(100ms)
  expect not tab.is_checked("Unaided") and is_unbroken()
}

type Stage = before | during | after

// A note begins and ends at these stages of a tap, and sounds for all the time in between.
fn tap_around_note(tab: BrowserTab, control: Str, begins: Stage, ends: Stage) {
  for stage in Stage.all {
    if stage is :during { tab.finger_down(control, 20.0, 12.0, finger: tapping_finger) }
    if stage is :after { tab.finger_up(finger: tapping_finger) }
    if stage == begins { put_finger(tab, playing_finger, 6400) }
    wait(50ms)
    expect (tone()?.pitch == 6400) == (Int(begins) <= Int(stage) <= Int(ends))
    if stage == ends { tab.finger_up(finger: playing_finger) }
  }

  wait(50ms)
}

// Which of the controls are on, from Record to Unaided.
fn switched_on(tab: BrowserTab) -> [Bool; 4] {
  [
    tab.count(css(".deck button.recording")) == 1,
    tab.count(css(".deck button.replaying")) == 1,
    tab.is_checked("Loop"),
    tab.is_checked("Unaided"),
  ]
}

test "a tap on any control counts once, whenever a note begins and ends" {
  set_time_limit(120s)
  (begins, ends) = (each(Stage.all), each(Stage.all))
  if Int(ends) < Int(begins) { return }
  tab = open_phone(390, 844)
  tab.set_frame_rate(20)
  record_space(tab, 500ms)
  for (control, wanted) in [
    ("Loop", [false, false, true, false]),
    ("Unaided", [false, false, true, true]),
    ("Play take", [false, true, true, true]),
    ("Record", [true, false, true, true]),
    ("Save sound", [true, false, true, true]),
  ] {
    tap_around_note(tab, control, begins, ends)
    expect switched_on(tab) == wanted
  }

  expect becomes_true(500ms, () => tab.downloads().size == 1)
}

type Miss = slides_off | slides_off_and_back | is_interrupted

test "a touch that isn't a tap does nothing, whether or not a note is sounding" {
  set_time_limit(120s)
  (miss, is_playing) = (each(Miss.all), each(false, true))
  tab = open_phone(390, 844)
  tab.set_frame_rate(20)
  record_space(tab, 500ms)
  for control in ["Record", "Play take", "Loop", "Unaided", "Save sound"] {
    if is_playing { put_finger(tab, playing_finger, 6400) }
    tab.finger_down(control, 4.0, 12.0, finger: tapping_finger)
    if miss is :is_interrupted {
      tab.cancel_touch()
      continue
    }

    // This is so near that a browser would still make a click of it.
    tab.finger_move(control, -4.0, 12.0, finger: tapping_finger)
    if miss is :slides_off_and_back { tab.finger_move(control, 4.0, 12.0, finger: tapping_finger) }
    tab.finger_up(finger: tapping_finger)
    if is_playing { tab.finger_up(finger: playing_finger) }
  }

  wait(500ms)
  expect switched_on(tab) == [false; 4] and tab.downloads().is_empty()
}

test "a touch that scrolls the page does nothing, though the control moves along under it" {
  set_time_limit(120s)
  tab = open_phone(390, 844)
  before = tab.bounding_box("Record")
  tab.finger_down("Record", 20.0, 12.0)
  tab.finger_move("Record", 20.0, -100.0)
  tab.finger_up()
  expect tab.bounding_box("Record").y < before.y and take_shown(tab) == "No take yet."
}

test "a tap on a button's icon counts once, though the tap replaces the icon" {
  set_time_limit(120s)
  tab = open_phone(1024, 768)
  (button, icon) = (tab.bounding_box("Record"), tab.bounding_boxes(css(".deck svg"))[0])
  tab.finger_down("Record", icon.x + icon.width / 2.0 - button.x, button.height / 2.0)
  tab.finger_up()
  wait(500ms)
  expect take_shown(tab) == "Waiting for your sound…" and tab.is_focused(field())
}

test "a note that moves during a tap isn't taken for a pinch" {
  set_time_limit(120s)
  tab = open_phone(390, 844)
  tab.finger_down("Loop", 20.0, 12.0, finger: tapping_finger)
  put_finger(tab, playing_finger, 6400)
  move_finger(tab, playing_finger, 7200)
  tab.finger_up(finger: tapping_finger)
  wait(500ms)
  expect tab.is_checked("Loop") and tone()?.pitch == 7200
}

test "a touch that lands just beside a control counts, as it does for a browser's own click" {
  set_time_limit(120s)
  tab = open_phone(390, 844)
  (page, button) = (tab.bounding_box(css("main")), tab.bounding_box("Record"))
  tab.finger_down(css("main"), button.x - 1.0, button.y + 12.0 - page.y, finger: tapping_finger)
  tab.finger_up(finger: tapping_finger)
  expect switched_on(tab)[0]
}

test "a mouse that's pressed on a control and let go elsewhere doesn't count" {
  set_time_limit(120s)
  tab = open_phone(390, 844)
  for control in ["Record", "Loop"] {
    tab.point_at(control, 20.0, 12.0)
    tab.pointer_down()
    tab.point_at(control, 20.0, -100.0)
    tab.pointer_up()
  }

  expect switched_on(tab) == [false; 4]
}
