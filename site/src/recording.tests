// Recording a take, and keeping it.
import json
import test_tabs { BrowserTab, css, open_tab, role, wait }
import ./audio/speaker { Speaker }
import ./player {
  FakeSpeaker, field, hold_key, press_at, put_finger, record_phrase, record_space, take_shown, tone,
  written,
}
import ./rules/recorder { Take }

with test_tabs, Speaker = FakeSpeaker {}

fn stored_take(tab: BrowserTab) -> Take {
  json.decode<Take>(tab.stored(:local, "take") else panic("no take is stored"))
}

test "a take runs from the first sound to R, and outlasts a reload, new settings and Clear" {
  set_time_limit(120s)
  tab = open_tab("/")
  expect take_shown(tab) == "No take yet."
  record_phrase(tab)
  expect take_shown(tab) == "3.0 seconds in C major pentatonic" and written(tab) == "E4"
  expect stored_take(tab).ms() == 3000

  tab.type("Key", "D")
  tab.type("Scale", "Major")
  tab.click("Clear")
  tab.reload()
  expect take_shown(tab) == "3.0 seconds in C major pentatonic"
}

test "the page says that it's waiting, and then counts through sounds and rests" {
  tab = open_tab("/")
  tab.press_in("Record", "enter")
  wait(2s)
  expect take_shown(tab) == "Waiting for your sound…" and tab.is_focused("Stop")
  hold_key(tab, "space", 1s)
  expect take_shown(tab) == "Recording 1.0 seconds"
  wait(4s)
  expect take_shown(tab) == "Recording 5.0 seconds"
}

test "Stop before any sound changes nothing" {
  tab = open_tab("/")
  record_space(tab, 700ms)
  before = stored_take(tab)
  tab.click("Record")
  wait(1s)
  tab.click("Stop")
  expect stored_take(tab) == before and take_shown(tab) == "0.7 seconds in C major pentatonic"
  expect not tab.is_visible("Undo")
}

test "R in the middle of a note begins at once, and neither R disturbs the note" {
  set_time_limit(120s)
  tab = open_tab("/")
  press_at(tab, 6540)
  wait(1s)
  settled = Speaker.play.calls.size
  tab.key_down("r")
  tab.key_repeat("r")
  tab.key_up("r")
  expect take_shown(tab) == "Recording 0.0 seconds"
  wait(500ms)
  tab.press("r")
  wait(500ms)
  expect Speaker.play.calls[settled..].all(call => call.args.tone?.pitch == 6400)
  expect stored_take(tab).ticks.all(tick => tick?.heard() == 6400)
  expect take_shown(tab) == "0.5 seconds in C major pentatonic" and written(tab) == "E4"
}

test "R with a modifier is left to the browser" {
  tab = open_tab("/")
  tab.press_in(field(), each("ctrl+r", "alt+r", "meta+r"))
  expect take_shown(tab) == "No take yet."
}

test "a change of scale cuts the note off, and the take keeps the scale of its first sound" {
  set_time_limit(120s)
  tab = open_tab("/")
  tab.click("Record")
  tab.type("Key", "G")
  tab.focus(field())
  tab.key_down("space")
  wait(500ms)
  tab.store(:local, "settings", `{"key": "d", "mode": "blues"}`)
  wait(500ms)
  expect tone() is none
  tab.key_up("space")
  hold_key(tab, "space", 500ms)
  tab.press("r")
  expect take_shown(tab) == "1.5 seconds in G major pentatonic"
  ticks = stored_take(tab).ticks
  expect [25, 75, 125].map(at => ticks[at]?.heard()) == [6700, none, 7400]
}

test "fingers that take turns leave no rests in the take, and don't change its length" {
  set_time_limit(120s)
  tab = open_tab("/")
  tab.click("Record")
  put_finger(tab, 1, 6540)
  for _ in 0..10 {
    wait(100ms)
    put_finger(tab, 2, 7200)
    wait(100ms)
    tab.finger_up(finger: 2)
  }

  tab.press_in(field(), "r")
  ticks = stored_take(tab).ticks
  expect ticks.size == 200 and not ticks.has(none)
  expect ticks.count(tick => tick?.begins_sound == true) == 20
}

test "leaving the tab keeps the recording" {
  tab = open_tab("/")
  tab.click("Record")
  press_at(tab, 6400)
  wait(1s)
  tab.hide()
  wait(5s)
  tab.show()
  expect tone() is none and take_shown(tab) == "1.0 seconds in C major pentatonic"
}

test "the ghost ends a recording and Record ends the ghost, so it's never in a take" {
  tab = open_tab("/")
  tab.click("Record")
  hold_key(tab, "space", 1s)
  tab.click("Play back")
  wait(300ms)
  expect tone() is not none and take_shown(tab) == "1.0 seconds in C major pentatonic"
  tab.click("Record")
  wait(300ms)
  expect tone() is none and take_shown(tab) == "Waiting for your sound…"
}

test "a take that can't be stored is kept for this visit, and the page says so" {
  set_time_limit(120s)
  tab = open_tab("/")
  record_space(tab, 200ms)
  expect tab.count(css(".deck [role=alert]")) == 0
  tab.set_storage_full(true)
  record_space(tab, 300ms)
  wait(1m)
  tab.hide()
  tab.store(:local, "settings", `{"voice": "glass"}`)
  tab.show()
  expect tab.has_text(role(:alert), "couldn't store the take")
  expect take_shown(tab) == "0.3 seconds in C major pentatonic"

  tab.set_storage_full(false)
  record_space(tab, 100ms)
  expect tab.count(css(".deck [role=alert]")) == 0 and stored_take(tab).ms() == 100
}

test "a recording ends by itself at 60 seconds, the note sounds on, and Undo brings the old take" {
  set_time_limit(120s)
  tab = open_tab("/")
  tab.set_frame_rate(10)
  record_space(tab, 3s)
  tab.click("Clear")
  tab.click("Record")
  tab.focus(field())
  tab.key_down("space")
  wait(200ms)
  pressed = Speaker.play.calls.size
  wait(59s)
  expect tab.is_visible("Stop")
  wait(1800ms)
  expect take_shown(tab) == "60.0 seconds in C major pentatonic" and written(tab) == "C5"
  expect Speaker.play.calls[pressed..].all(call => call.args.tone?.pitch == 7200)
  expect stored_take(tab).ticks.count(tick => tick?.heard() == 7200) == 6000

  tab.key_up("space")
  tab.click("Undo")
  wait(500ms)
  tab.reload()
  expect take_shown(tab) == "3.0 seconds in C major pentatonic" and written(tab) == "C5"
}

test "the first take has nothing to undo, and a later one's Undo lasts ten seconds" {
  set_time_limit(120s)
  tab = open_tab("/")
  record_space(tab, 100ms)
  expect not tab.is_visible("Undo")
  record_space(tab, 200ms)
  wait(9500ms)
  expect tab.is_visible("Take replaced") and tab.is_visible("Undo")
  wait(1s)
  expect not tab.is_visible("Undo")

  record_space(tab, 300ms)
  tab.click("Undo")
  expect take_shown(tab) == "0.2 seconds in C major pentatonic" and not tab.is_visible("Undo")
}

test "two quick recordings can both be undone, even if they couldn't be stored" {
  set_time_limit(120s)
  tab = open_tab("/")
  tab.set_storage_full(each(false, true))
  for time in [100ms, 200ms, 300ms] { record_space(tab, time) }
  for length in ["0.2", "0.1"] {
    tab.click("Undo")
    expect take_shown(tab) == "{length} seconds in C major pentatonic"
  }
}

test "a take from another tab shows here, and can't be erased by this tab's Undo" {
  set_time_limit(120s)
  (tab, other) = (open_tab("/"), open_tab("/"))
  for time in [100ms, 200ms] { record_space(tab, time) }
  expect tab.is_visible("Undo")
  record_space(other, 300ms)
  expect take_shown(tab) == "0.3 seconds in C major pentatonic" and not tab.is_visible("Undo")
}

test "Clear and a new take each keep their own Undo, in either order" {
  set_time_limit(120s)
  tab = open_tab("/")
  record_space(tab, 500ms)
  tab.click("Clear")
  record_space(tab, 200ms)
  (notice, notes, length) = each(("1 note cleared", "C5", "0.2"), ("Take replaced", "", "0.5"))
  row = tab.texts(css(".toast")).find_where(text => text.contains(notice)) else panic("no notice")
  tab.click(css(".toast:nth-child({row + 1}) button", text: "Undo"))
  expect written(tab) == notes and take_shown(tab) == "{length} seconds in C major pentatonic"
  tab.click("Undo")
  expect written(tab) == "C5" and take_shown(tab) == "0.5 seconds in C major pentatonic"
}
