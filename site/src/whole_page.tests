// These use the browser's own speaker, so that a call which Web Audio rejects fails a test.
import test_tabs { open_tab, role }
import ./player { play_notes }

with test_tabs

test "every voice and the drone play in a real browser" {
  tab = open_tab("/")
  tab.click("Drone")
  for voice in ["Glass", "Singer", "Bowed", "Classic"] {
    tab.click(voice)
    play_notes(tab, [6440])
  }

  tab.click("Drone")
  expect tab.count(role(:alert)) == 0
}
