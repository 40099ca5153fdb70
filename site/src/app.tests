import test_tabs { becomes_true, css, open_tab, wait }
import ./audio/speaker { Speaker }
import ./player {
  FakeSpeaker, field, is_silent, lift, move_to, pitches_drawn, place_of, press_at, reading, tone,
  wobble, written,
}

with test_tabs, Speaker = FakeSpeaker {}

test "the field has a line for each note of the scale, at that note's height" {
  tab = open_tab("/")
  expect tab.texts(css(".line")).join(" ") == "C4 D4 E4 G4 A4 C5 D5 E5 G5 A5 C6"
  line = tab.bounding_box(css(".line", text: "G4"))
  expect (line.y + 0.5 - tab.bounding_box(field()).y).is_near(place_of(tab, 6700).1, 0.1)
}

test "a held note is eased into tune, for as long as the button is down" {
  tab = open_tab("/")
  move_to(tab, 6440)
  wait(300ms)
  expect is_silent(tab)

  tab.pointer_down()
  wait(1s)
  expect reading(tab) == ["E4", "Held note", "Hand 40¢ sharp, eased down 40¢"]
  expect tab.texts(css(".line.lit")) == ["E4"]

  tab.pointer_up()
  wait(50ms)
  expect is_silent(tab) and tab.count(css(".line.lit")) == 0
}

test "a slide is left alone" {
  tab = open_tab("/")
  press_at(tab, 6050)
  for step in 1..20 {
    move_to(tab, 6050 + 60 * step)
    wait(50ms)
    expect reading(tab)[1..] == ["Slide", "Left alone"]
  }
}

test "a wobble is read as vibrato, and its center is tuned" {
  tab = open_tab("/")
  press_at(tab, 6700)
  wobble(tab, 6600, 6700)
  expect reading(tab) == ["G4", "Vibrato", "Hand 50¢ flat, eased up 50¢, 100¢ wide"]
}

test "the sound stops when the tab is hidden, and doesn't come back with it" {
  tab = open_tab("/")
  press_at(tab, 6440)
  wait(500ms)
  tab.hide()
  tab.show()
  wait(100ms)
  expect is_silent(tab)
}

test "the newest finger plays, and an interrupted touch ends the note" {
  tab = open_tab("/")
  ((x, low), (_, high)) = (place_of(tab, 6400), place_of(tab, 7900))
  tab.finger_down(field(), x, low)
  wait(400ms)
  tab.finger_down(field(), x, high, finger: 2)
  tab.finger_move(field(), x, low + 20.0)
  tab.finger_up()
  wait(400ms)
  expect reading(tab)[0] == "G5"

  tab.cancel_touch()
  wait(50ms)
  expect is_silent(tab)
}

test "one trail stays with the hand while the other eases to the note" {
  tab = open_tab("/")
  press_at(tab, 6520)
  wait(1s)
  expect pitches_drawn(tab, ".hand").all(pitch => pitch == 6520)

  heard = pitches_drawn(tab, ".is-hold .heard")
  expect (heard.first(), heard.last()) == (some(6520), some(6400))
  for i in 1..heard.size { expect 0 <= heard[i - 1] - heard[i] <= 6 }
}

test "the ring is at the hand, and the ball is at the pitch heard" {
  tab = open_tab("/")
  press_at(tab, 6520)
  wait(1s)
  corner = tab.bounding_box(field())
  for (selector, pitch) in [(".ring", 6520), (".ball", 6400)] {
    (box, (x, y)) = (tab.bounding_box(css(selector)), place_of(tab, pitch))
    expect (box.x + box.width / 2.0 - corner.x).is_near(x, 0.5)
    expect (box.y + box.height / 2.0 - corner.y).is_near(y, 0.5)
  }
}

test "the heard trail shows vibrato at the hand's own width, and stays to be looked at" {
  tab = open_tab("/")
  press_at(tab, 6700)
  wobble(tab, 6600, 6700)
  tab.pointer_up()
  wait(1m)
  heard = pitches_drawn(tab, ".is-vibrato .heard").reversed()
  expect (heard[..40].min(), heard[..40].max()) == (some(6650), some(6750))
}

test "the welcome lets a press through to the field, and then gets out of the way" {
  tab = open_tab("/")
  expect tab.is_visible("Press anywhere, and glide.")
  press_at(tab, 8250)
  wait(100ms)
  expect not is_silent(tab) and not tab.is_visible("Press anywhere, and glide.")
}

test "Hear it play starts a demonstration, which can be stopped" {
  tab = open_tab("/")
  tab.click("Hear it play")
  wait(900ms)
  expect reading(tab)[0] == "G4"
  tab.click("Stop and take over")
  expect is_silent(tab) and not tab.is_visible("Stop and take over")
}

test "a right click isn't a note, so it doesn't interrupt a demonstration" {
  tab = open_tab("/")
  tab.click("Hear it play")
  wait(100ms)
  tab.right_click(field())
  wait(100ms)
  expect not is_silent(tab)
}

test "the first tune in README.md works as it's shown" {
  set_time_limit(120s)
  tab = open_tab("/")
  tab.press("tab")
  tab.key_down("space")
  wait(1s)
  expect tone()?.pitch == 7200 and written(tab) == "C5"
  tab.key_up("space")
  wait(500ms)

  press_at(tab, 6500)
  wait(1s)
  expect reading(tab) == ["E4", "Held note", "Hand 100¢ sharp, eased down 100¢"]
  wobble(tab, 6450, 6550)
  expect reading(tab)[..2] == ["E4", "Vibrato"]
  lift(tab)

  tab.click("Play back")
  for pitch in [7200, 6400] { expect becomes_true(2s, () => tone()?.pitch == pitch) }
  expect written(tab) == "C5 E4"
}
