// These use the browser's own speaker, so that a call which Web Audio rejects fails a test.
import test_tabs { css, open_tab, role, wait }
import ./player { field, play_notes, press_at, take_shown, wobble }

with test_tabs

test "every voice, the take and the drone play in a real browser" {
  set_time_limit(120s)
  tab = open_tab("/")
  tab.click("Drone")
  tab.click("Record")
  for voice in ["Glass", "Singer", "Bowed", "Classic"] {
    tab.click(voice)
    play_notes(tab, [6440])
  }

  tab.click("Stop")
  tab.click("Play take")
  wait(2500ms)
  tab.click("Drone")
  expect tab.count(role(:alert)) == 0
}

// A fake speaker can't be called while its page is unloading.
test "a reload in the middle of a note keeps the recording" {
  set_time_limit(120s)
  tab = open_tab("/")
  tab.click("Record")
  press_at(tab, 6400)
  wait(500ms)
  tab.reload()
  expect take_shown(tab) == "0.5 seconds in C major pentatonic"
}

test "the page fits its window, and the field doesn't move while it's played" {
  set_time_limit(120s)
  tab = open_tab("/")
  (width, height) = each((320, 700), (340, 700), (900, 620))
  tab.resize(width, height)
  before = tab.bounding_box(field())
  press_at(tab, 6570)
  wobble(tab, 6450, 6570)
  expect tab.bounding_box(field()) == before
  expect not tab.overflows_horizontally(css("html"))
    and not tab.overflows_horizontally(css(".readout"))
}

test "random use breaks nothing" {
  set_time_limit(120s)
  open_tab("/").run_random_steps(60)
}
