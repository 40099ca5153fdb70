import test_tabs { open_tab, wait }
import ./audio/speaker { Speaker }
import ./player { FakeSpeaker, field, pitches_sent, reading, tone, written }

with test_tabs, Speaker = FakeSpeaker {}

test "a phrase can be played with the keys alone" {
  tab = open_tab("/")
  tab.press("tab")
  expect tab.is_focused(field())
  tab.key_down("space")
  wait(500ms)
  tab.key_down("up")
  wait(500ms)
  expect reading(tab)[1] == "Slide"
  tab.key_up("up")
  tab.key_down("right")
  wait(1s)
  tab.key_up("right")
  expect tone()?.pitch == 7600 and tone()?.loudness == 100

  tab.key_down("v")
  wait(1s)
  expect reading(tab)[..2] == ["E5", "Vibrato"]
  tab.key_up("space")
  wait(50ms)
  expect tone() is none and written(tab) == "C5 E5"
}

test "the hand can be moved in silence, and stops at the edge" {
  tab = open_tab("/")
  tab.focus(field())
  tab.key_down("down")
  wait(5s)
  tab.key_up("down")
  tab.key_down("up")
  wait(500ms)
  tab.key_up("up")
  expect tone() is none
  tab.key_down("space")
  wait(1s)
  expect tone()?.pitch == 6200
}

test "a key that's down when the focus leaves doesn't leave a note sounding" {
  tab = open_tab("/")
  tab.focus(field())
  tab.key_down("space")
  wait(100ms)
  expect tone() is not none
  tab.focus("Forgiveness")
  wait(50ms)
  expect tone() is none
}

test "a shortcut that uses one of the instrument's keys is left to the browser" {
  tab = open_tab("/")
  tab.focus(field())
  tab.key_down("alt")
  tab.key_down("space")
  wait(100ms)
  expect tone() is none
}

test "V gives vibrato at the top of the field" {
  tab = open_tab("/")
  tab.focus(field())
  tab.key_down("up")
  wait(3s)
  tab.key_up("up")
  tab.key_down("space")
  tab.key_down("v")
  wait(1s)
  expect reading(tab)[..2] == ["C6", "Vibrato"]
}

test "V's vibrato has its full width wherever the arrows have left the hand" {
  tab = open_tab("/")
  tab.focus(field())
  arrow = each("up", "down")
  tab.key_down(arrow)
  wait(100ms * each(0..=25))
  tab.key_up(arrow)
  tab.key_down("v")
  tab.key_down("space")
  wait(1500ms)
  latest = pitches_sent().reversed()
  (some(low), some(high)) = (latest[..24].min(), latest[..24].max()) else panic("it's silent")

  // Neither a frame nor a tick need fall on a crest, which can cost it 3 cents.
  expect 64 <= high - low <= 70
}
