import test_tabs { css, open_tab, wait }
import ./audio/speaker { Speaker }
import ./player { FakeSpeaker, play_notes, press_at, reading, tone, wobble_slowly, written }

with test_tabs, Speaker = FakeSpeaker {}

test "a lesson sets its scale, and waits for each note to be held afresh" {
  tab = open_tab("/")
  tab.type("Learn a tune", "Ode to Joy")
  expect tab.value("Scale") == "major"
  expect tab.texts(css(".line.next")) == ["E5"]
  play_notes(tab, [7400])
  expect tab.texts(css(".prompt")) == ["Note 1 of 15: hold E5"]
  press_at(tab, 7560)
  wait(1500ms)
  tab.pointer_up()
  wait(50ms)
  expect tab.texts(css(".prompt")) == ["Note 2 of 15: lift, then hold E5"]
  play_notes(tab, [7620])
  expect tab.texts(css(".line.next")) == ["F5"]
}

test "a note that grows into a slow wobble stays on the staff, and counts once in a lesson" {
  set_time_limit(120s)
  tab = open_tab("/")
  tab.type("Learn a tune", "Ode to Joy")
  press_at(tab, 7600)
  wait(500ms)
  for _ in 0..3 {
    wobble_slowly(tab, 7600, 140)
    expect written(tab) == "E5"
  }

  tab.pointer_up()
  wait(50ms)
  expect written(tab) == "E5" and tab.count(css(".wave")) == 1
  expect tab.texts(css(".prompt")) == ["Note 2 of 15: lift, then hold E5"]
}

test "a tune can be played to its end, and started over" {
  set_time_limit(120s)
  tab = open_tab("/")
  tab.set_frame_rate(20)
  tab.type("Learn a tune", "Sakura")
  play_notes(
    tab,
    [72, 72, 74, 72, 72, 74, 72, 74, 75, 74, 72, 74, 72, 68, 67].map(note => note * 100 + 30),
  )
  expect tab.is_visible("Bravo! You played it all.") and tab.count(css(".line.next")) == 0
  tab.click("Start over")
  expect tab.texts(css(".prompt")) == ["Note 1 of 15: hold C5"]
}

test "a lesson moves to another key, and ends at another kind of scale" {
  tab = open_tab("/")
  tab.type("Learn a tune", "Swan Lake")
  tab.type("Key", "B")
  expect tab.texts(css(".line.next")) == ["F♯5"]
  tab.type("Scale", "Blues")
  expect tab.value("Learn a tune") == "" and tab.count(css(".line.next")) == 0
}

test "listening to a tune doesn't count as playing it, and choosing another stops it" {
  tab = open_tab("/")
  tab.type("Learn a tune", "Amazing Grace")
  tab.click("Listen")
  wait(900ms)
  expect reading(tab) == ["G4", "Held note", "Hand 45¢ sharp, eased down 45¢"]
  wait(3s)
  tab.click("Stop")
  expect written(tab) == "" and tab.texts(css(".prompt")) == ["Note 1 of 16: hold G4"]
  tab.click("Listen")
  wait(900ms)
  tab.type("Learn a tune", "None, just play")
  wait(100ms)
  expect tone() is none and written(tab) == ""
}

test "another tune begins at its first note" {
  tab = open_tab("/")
  tab.type("Learn a tune", "Sakura")
  play_notes(tab, [7200])
  expect tab.has_text(css(".prompt"), "Note 2 of 15")
  tab.type("Learn a tune", "Swan Lake")
  expect tab.texts(css(".prompt")) == ["Note 1 of 16: hold G5"]
}

test "a crest that was taken back off the staff doesn't count in a lesson" {
  set_time_limit(120s)
  tab = open_tab("/")
  tab.type("Learn a tune", "Ode to Joy")

  // This is nearer to F5, but it begins by swinging down toward E5.
  press_at(tab, 7655)
  for _ in 0..3 { wobble_slowly(tab, 7655, -24) }
  expect written(tab) == "F5"
  expect tab.texts(css(".prompt")) == ["Note 1 of 15: hold E5"]
}
