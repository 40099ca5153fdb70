// Saving the take's sound. test/take.mjs listens to the file.
import test_tabs { becomes_true, open_tab, wait }
import ./audio/speaker { Speaker }
import ./player { FakeSpeaker, play_notes, record_space, takes_tone, tone }

with test_tabs, Speaker = FakeSpeaker {}

test "Save sound downloads one round and its echo, and stops nothing" {
  set_time_limit(120s)
  tab = open_tab("/")
  expect tab.is_disabled("Save sound")
  record_space(tab, 1s)
  tab.click("Loop")
  tab.click(each("Play take", "Record"))
  was_replaying = takes_tone() is not none
  tab.click("Save sound")
  expect becomes_true(500ms, () => not tab.downloads().is_empty())
  [file] = tab.downloads() else panic("there should be one download")
  expect file.name == "theremin.wav" and file.body.size == 44 + 4 * 44_100 * 36 / 10
  expect tab.is_visible("Stop") and tone() is none and (takes_tone() is not none) == was_replaying
}

test "Save sound follows the switch as it stood at the press, even if it's flipped at once" {
  set_time_limit(120s)
  tab = open_tab("/")
  tab.click("Record")
  play_notes(tab, [6940])
  tab.press("r")
  kept = tab.stored(:local, "take")
  for count in 1..=3 {
    tab.click("Save sound")
    tab.click("Unaided")
    expect tab.downloads().size == count - 1
    expect becomes_true(500ms, () => tab.downloads().size == count)
  }

  [before, unaided, after] = tab.downloads() else panic("there should be three downloads")
  expect [before.name, unaided.name, after.name]
    == ["theremin.wav", "theremin-unaided.wav", "theremin.wav"]
  expect unaided.body.size == before.body.size and unaided.body != before.body
  expect after.body == before.body and tab.stored(:local, "take") == kept
}

test "a save finishes without waiting on timers once the tab is hidden" {
  set_time_limit(120s)
  tab = open_tab("/")
  record_space(tab, 1s)
  tab.click("Save sound")
  tab.hide()
  wait(1ms)
  expect tab.downloads().size == 1
}
