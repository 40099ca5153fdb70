import test_tabs { css, open_blank_tab, open_tab, wait }
import ./audio/speaker { Speaker, Tone }
import ./player { FakeSpeaker, is_silent, move_to, press_at, reading, tone }

with test_tabs, Speaker = FakeSpeaker {}

fn drone_pitches() -> (Int, Int)? { (try Speaker.drone.calls.last()).args.pitches }

test "the key and the scale change the lines, and the notes that are aimed for" {
  tab = open_tab("/")
  tab.type("Key", "G")
  tab.type("Scale", "Minor pentatonic")
  expect tab.texts(css(".line")).join(" ") == "G3 B♭3 C4 D4 F4 G4 B♭4 C5 D5 F5 G5"

  // In G, the whole field is five semitones lower than in C.
  press_at(tab, 6330)
  wait(1s)
  expect reading(tab)[0] == "B♭3" and tone()?.pitch == 5800
}

test "the settings are heard, and outlast a reload" {
  tab = open_tab("/")
  tab.type("Scale", "Major")
  tab.type("Forgiveness", "25")
  tab.click("Glass")
  tab.reload()
  expect tab.is_visible("25%") and tab.attribute("Glass", "aria-pressed") == "true"
  press_at(tab, 6540)
  wait(1s)
  expect tone() == Tone { pitch: 6530, loudness: 50, voice: :glass }
  expect reading(tab) == ["F4", "Held note", "Hand 40¢ sharp, eased down 10¢"]
}

test "saved settings that make no sense give way to the usual ones" {
  tab = open_blank_tab()
  tab.store(:local, "settings", `{"forgiveness": 900}`)
  tab.visit("/")
  expect tab.is_visible("100%")
}

test "a scale that's chosen in another tab ends the note here" {
  tab = open_tab("/")
  press_at(tab, 6540)
  wait(1s)
  tab.store(:local, "settings", `{"mode": "chromatic"}`)
  wait(500ms)
  expect tone() is none

  tab.pointer_up()
  tab.pointer_down()
  wait(1s)
  expect tone()?.pitch == 6500
}

test "the drone follows the key, and keeps to the scale" {
  tab = open_tab("/")
  tab.click("Drone")
  expect drone_pitches() == (4800, 5500)
  tab.type("Key", "D")
  expect drone_pitches() == (5000, 5700)
  tab.type("Scale", "Whole tone")
  expect drone_pitches() == (5000, 6200)
  tab.click("Drone")
  expect drone_pitches() is none
}

test "with Hover to play, the field sounds until the pointer leaves it" {
  tab = open_tab("/")
  tab.click("Hover to play")
  expect is_silent(tab)
  move_to(tab, 6440)
  wait(1s)
  expect tone()?.pitch == 6400

  tab.hover("Drone")
  wait(50ms)
  expect tone() is none
}

test "Hover to play sounds again after a change of key has cut a note off" {
  tab = open_tab("/")
  tab.click("Hover to play")
  move_to(tab, 6440)
  wait(100ms)
  tab.press_in("Key", "down")
  wait(500ms)
  expect tone() is none

  tab.hover("Drone")
  wait(100ms)
  move_to(tab, 6440)
  wait(100ms)
  expect tone()?.pitch == 6540
}
