// Reaching the take's controls, in the middle of playing.
import test_tabs { css, open_blank_tab, open_tab, wait }
import ./audio/speaker { Speaker }
import ./player {
  FakeSpeaker, field, hold_key, put_finger, record_space, take_shown, takes_tone, tone,
}

with test_tabs, Speaker = FakeSpeaker {}

test "the controls come straight after the field, and work by keyboard" {
  tab = open_tab("/")
  record_space(tab, 500ms)
  for control in ["Record", "Play take", "Loop", "Unaided", "Save sound"] {
    tab.press("tab")
    expect tab.is_focused(control)
    if control is "Play take" | "Loop" | "Unaided" { tab.press("space") }
  }

  wait(1s)
  expect takes_tone() is not none and tab.is_checked("Unaided")
}

test "clicking Record or Stop doesn't end a note that Space is holding" {
  tab = open_tab("/")
  tab.focus(field())
  tab.key_down("space")
  for control in ["Record", "Stop", "Loop", "Play take", "Unaided", "Stop"] {
    wait(300ms)
    tab.click(control)
  }

  wait(100ms)
  expect Speaker.play.calls[1..].all(call => call.args.tone?.pitch == 7200)
  expect take_shown(tab) == "0.3 seconds in C major pentatonic"
}

test "a click on a switch's knob or on its word flips it once, and doesn't end Space's note" {
  set_time_limit(120s)
  tab = open_tab("/")
  name = each("Loop", "Unaided")
  label = css(".deck label", text: name)
  width = tab.bounding_box(label).width
  tab.focus(field())
  tab.key_down("space")
  for x in [10.0, width - 10.0] {
    for turns_on in [true, false] {
      tab.point_at(label, x, 10.0)
      tab.pointer_down()
      tab.pointer_up()
      wait(100ms)
      expect tab.is_checked(name) == turns_on and tab.is_focused(field())
    }
  }

  expect Speaker.play.calls[1..].all(call => call.args.tone?.pitch == 7200)
}

test "after a click on Record, R stops it, even for a hand that only hovers" {
  tab = open_tab("/")
  tab.click("Record")
  tab.press("r")
  expect take_shown(tab) == "No take yet."
}

test "a second finger can tap Record and Stop while the first holds a note" {
  set_time_limit(120s)
  tab = open_tab("/")
  put_finger(tab, 1, 6400)
  for control in ["Record", "Stop", "Loop", "Unaided"] {
    wait(300ms)
    tab.finger_down(control, 10.0, 10.0, finger: 2)
    tab.finger_up(finger: 2)
  }

  expect take_shown(tab) == "0.3 seconds in C major pentatonic" and tone()?.pitch == 6400
  expect tab.is_checked("Loop") and tab.is_checked("Unaided")

  // A finger on its own is a click, and mustn't count twice.
  tab.finger_up()
  tab.tap("Play take")
  expect takes_tone() is not none
}

test "the field and the controls are in view, and the field stays put from no take to looping" {
  set_time_limit(120s)
  tab = open_blank_tab()
  (width, height) = each((1280, 800), (390, 844))
  if width == 390 { tab.add_touch_screen() }
  tab.visit("/")
  tab.set_frame_rate(10)
  tab.resize(width, height)
  tab.store(:local, "settings", `{"key": "c_sharp"}`)
  tab.set_storage_full(true)
  before = tab.bounding_box(field())
  recordings = ["Record", "play", "Stop", "Record", "play", "Stop"]
  for step in recordings[..] + ["Loop", "Unaided", "Play take", "Unaided"] {
    if step == "play" { hold_key(tab, "space", 400ms) } else { tab.click(step) }
    wait(200ms)
    expect tab.bounding_box(field()) == before
    controls = tab.bounding_boxes(css(".deck button, .deck label"))
    expect controls.size == 5 and not tab.overflows_horizontally(css(".deck"))
    key_entry = tab.bounding_box(css(".legend .swatch", text: "take"))
    expect key_entry.y == tab.bounding_box(css(".legend")).y
    for box in controls + [before, key_entry] {
      expect 0.0 <= box.x and box.x + box.width <= F64(width)
      expect 0.0 <= box.y and box.y + box.height <= F64(height)
      if tab.is_visible("Undo") { expect not tab.bounding_box(css(".toast")).overlaps(box) }
    }
  }
}
