// Where a notice about the take appears.
import test_tabs { BoundingBox, BrowserTab, css, wait }
import ./audio/speaker { Speaker }
import ./player { FakeSpeaker, field, open_phone, record_space, take_shown, takes_tone }

with test_tabs, Speaker = FakeSpeaker {}

fn bottom(box: BoundingBox) -> F64 { box.y + box.height }

// Plays near the bottom of the field, which is in view whenever Record is. A step that named the
// field would scroll to it.
fn record_by_touch(tab: BrowserTab, time: Duration) {
  (page, stage) = (tab.bounding_box(css("main")), tab.bounding_box(field()))
  tab.tap("Record")
  tab.finger_down(css("main"), stage.x + 100.0, bottom(stage) - 30.0 - page.y)
  wait(time)
  tab.finger_up()
  tab.tap("Stop")
}

fn notice_covers(tab: BrowserTab, selector: Str) -> Bool {
  notices = tab.bounding_boxes(css(".toast"))
  tab.bounding_boxes(css(selector)).any(box => notices.any(notice => notice.overlaps(box)))
}

fn is_undo_in_view(tab: BrowserTab, width: Int, height: Int) -> Bool {
  undo = tab.bounding_box("Undo")
  0.0 <= undo.x
    and undo.x + undo.width <= F64(width)
    and 0.0 <= undo.y
    and bottom(undo) <= F64(height)
}

test "on a phone, the notice of a new take is clear of its controls, and Play take plays that take" {
  set_time_limit(120s)
  (width, height) =
    each((375, 629), (375, 553), (360, 640), (390, 664), (390, 844), (667, 331), (844, 390))
  tab = open_phone(width, height)
  tab.set_frame_rate(10)
  tab.scroll_by(css("h1"), 0.0, max(bottom(tab.bounding_box("Record")) - F64(height), 0.0).ceil())
  before = tab.bounding_box(field())
  for time in [700ms, 2200ms] { record_by_touch(tab, time) }
  expect not notice_covers(tab, ".deck button, .deck label")
  expect notice_covers(tab, "#field") == (height == 331)
  expect tab.bounding_box(field()) == before and is_undo_in_view(tab, width, height)

  tab.tap("Play take")
  expect takes_tone() is not none and take_shown(tab) == "2.2 seconds in C major pentatonic"
  tab.tap("Undo")
  expect take_shown(tab) == "0.7 seconds in C major pentatonic"
}

test "in any window, however it's scrolled, the notice is in view and takes the room that's free" {
  set_time_limit(120s)
  (width, height) = each((320, 480), (667, 331), (768, 700), (844, 260), (1280, 330))
  tab = open_phone(width, height)
  tab.set_frame_rate(10)
  for _ in 0..2 { record_space(tab, 200ms) }
  tab.scroll_by(css("html"), 0.0, -2000.0)
  for _ in 0..12 {
    wait(100ms)
    expect is_undo_in_view(tab, width, height)
    expect not notice_covers(tab, ".deck button, .deck label")

    (notice, stage) = (tab.bounding_box(css(".toast")), tab.bounding_box(field()))
    lowest = max(bottom(stage), bottom(tab.bounding_box(css(".deck"))))
    has_room = max(stage.y, F64(height) - lowest) > notice.height + 2.0
    expect not (has_room and notice.overlaps(stage))
    tab.scroll_by(css("html"), 0.0, 55.0)
  }
}
