// Vibrato that comes and goes, and sways that aren't vibrato, as the page reads and writes them.
import math { tau }
import test_tabs { css, open_tab, wait }
import ./audio/speaker { Speaker }
import ./player {
  FakeSpeaker, hold_key, lift, misses, pitches_sent, press_at, reading, trace_path, written,
}

with test_tabs, Speaker = FakeSpeaker {}

// How far the hand is from its center, in a vibrato that takes half a second to reach `width`.
fn swell(seconds: F64, width: F64, hertz: F64) -> F64 {
  width / 2.0 * min(seconds / 0.5, 1.0) * (tau * hertz * seconds).sin()
}

test "a vibrato that swells out of a held note keeps its tuning, and is one note" {
  set_time_limit(120s)
  tab = open_tab("/")
  tab.set_frame_rate(40)
  press_at(tab, 6490)
  wait(1s)
  settled = pitches_sent().size
  readings = trace_path(tab, 2s, seconds => 6490.0 - swell(seconds, 150.0, 5.0))
  lift(tab)
  expect not readings.has("Slide")
  expect pitches_sent()[settled..].all(pitch => 6315 <= pitch <= 6485)
  expect written(tab) == "E4" and tab.count(css(".wave")) == 1
  expect (misses(tab)[0] - 90).abs() <= 10
}

test "a note that swells into vibrato counts once in a lesson" {
  set_time_limit(120s)
  tab = open_tab("/")
  tab.set_frame_rate(40)
  tab.type("Learn a tune", "Ode to Joy")
  press_at(tab, 7600)
  wait(1s)
  _ = trace_path(tab, 2s, seconds => 7600.0 - swell(seconds, 180.0, 4.0))
  lift(tab)
  expect written(tab) == "E5"
  expect tab.texts(css(".prompt")) == ["Note 2 of 15: lift, then hold E5"]
}

test "a note keeps its tuning through a pause in V" {
  set_time_limit(120s)
  tab = open_tab("/")
  tab.set_frame_rate(100)
  hold_key(tab, "down", 1040ms)
  tab.set_frame_rate(60)
  tab.key_down("space")
  wait(1s)
  expect reading(tab) == ["E4", "Held note", "Hand 91¢ sharp, eased down 91¢"]
  settled = pitches_sent().size
  hold_key(tab, "v", 1s + 20ms * each(0..=10))
  wait(180ms)
  hold_key(tab, "v", 1s)
  tab.key_up("space")
  wait(50ms)
  expect pitches_sent()[settled..].all(pitch => 6355 <= pitch <= 6445)
  expect written(tab) == "E4"
}

test "a barely trembling hand reads as a held note, gets no mark, and is recited plain" {
  set_time_limit(120s)
  tab = open_tab("/")
  tab.set_frame_rate(40)
  press_at(tab, 6470)
  readings = trace_path(tab, 3s, seconds => 6470.0 + 5.0 * (tau * 2.7 * seconds).sin())
  lift(tab)
  expect readings[8..].all(it => it == "Held note")
  expect written(tab) == "E4" and tab.count(css(".wave")) == 0

  played = pitches_sent().size
  tab.click("Play back")
  wait(1500ms)
  expect pitches_sent()[played..].size > 50 and pitches_sent()[played..].all(pitch => pitch == 6400)
}
