// Playing with several fingers at once.
import random
import test_tabs { open_tab, wait }
import ./audio/speaker { Speaker }
import ./player {
  FakeSpeaker, field, move_finger, move_to, pitch_changes, put_finger, tone, written,
}

with test_tabs, Speaker = FakeSpeaker {}

// The hand's pitches and silences, from its first sound.
fn heard() -> List<Int?> {
  pitches = pitch_changes(Speaker.play.calls.map(call => call.args.tone))
  pitches.strip_prefix([none]) else pitches
}

test "when the newest finger lifts, the first takes over from where it is now" {
  tab = open_tab("/")
  put_finger(tab, 1, 6400)
  wait(600ms)
  put_finger(tab, 2, 6700)
  move_finger(tab, 1, 6200)
  wait(600ms)
  tab.finger_up(finger: 2)
  wait(600ms)
  tab.finger_up(finger: 1)
  wait(50ms)
  expect heard() == [6400, 6700, 6200, none] and written(tab) == "E4 G4 D4"
}

test "of three fingers, the newest that's still down is the one that sounds" {
  tab = open_tab("/")
  for i, pitch in [6000, 6400, 6700] { put_finger(tab, i + 1, pitch) }
  tab.finger_up(finger: 2)
  wait(100ms)
  expect tone()?.pitch == 6700
  tab.finger_up(finger: 3)
  wait(100ms)
  expect tone()?.pitch == 6000
  tab.finger_up(finger: 1)
  wait(100ms)
  expect tone() is none
}

test "leaving the tab forgets every finger" {
  tab = open_tab("/")
  put_finger(tab, 1, 6000)
  put_finger(tab, 2, 6400)
  wait(100ms)
  tab.hide()
  tab.show()
  tab.finger_up(finger: 2)
  wait(100ms)
  expect tone() is none

  put_finger(tab, 3, 6700)
  wait(100ms)
  expect tone()?.pitch == 6700
  tab.finger_up(finger: 3)
  wait(100ms)
  expect tone() is none
}

test "a second finger on another note owes nothing to the first one's correction" {
  tab = open_tab("/")
  put_finger(tab, 1, 6540)
  wait(1s)
  expect tone()?.pitch == 6400
  earlier = heard().size
  put_finger(tab, 2, 7200)
  wait(1s)
  expect heard()[earlier..] == [7200] and written(tab) == "E4 C5"
}

test "a second finger on the same place carries the note on, and so does its lifting" {
  tab = open_tab("/")
  put_finger(tab, 1, 6540)
  wait(1s)
  earlier = heard().size
  put_finger(tab, 2, 6540)
  wait(600ms)
  tab.finger_up(finger: 2)
  wait(600ms)
  expect heard()[earlier - 1..] == [6400] and written(tab) == "E4"
}

// In a swap, one finger lifts and the next is down before a tick has passed.
type Takeover = press | lift | swap

test "however a finger takes over, it begins a new sound just if it's a semitone or more away" {
  tab = open_tab("/")
  takeover = each(Takeover.all)
  (pitch, notes) = each((6440, "E4 E4"), (6441, "E4"), (6639, "E4 G4"), (6640, "E4 G4"))
  if takeover is :lift { put_finger(tab, 2, pitch) }
  put_finger(tab, 1, 6540)
  wait(1s)
  earlier = heard().size
  if takeover is not :press { tab.finger_up(finger: 1) }
  if takeover is not :lift { put_finger(tab, 2, pitch) }
  wait(50ms)
  if (pitch - 6540).abs() >= 100 {
    expect heard()[earlier..] == [pitch]
  } else {
    // The first finger's 140 cents can fade by 6 in each of at most seven ticks.
    expect tone() is some(now) and 98 <= pitch - now.pitch <= 140
  }

  wait(600ms)
  expect written(tab) == notes and not heard().has(none)
}

// Each run opens a real browser, so there are a few long ones.
test "whatever the fingers do, the newest that's down sounds, with no silence" {
  set_time_limit(120s)
  tab = open_tab("/")
  tab.set_frame_rate(20)

  // Fingers that take turns quickly can make a vibrato, whose tuning would hide which is playing.
  tab.type("Forgiveness", "0")
  var dice = random.new(each(0..6)), down = List<(Int, Int)>(), silences = 0
  for _ in 0..30 {
    (finger, pitch) = (1 + dice.below(3), 6000 + 50 * dice.below(8))
    was_sounding = not down.is_empty()
    if was_sounding and dice.below(12) == 0 {
      tab.cancel_touch()
      down = []
    } else if down.find_where(it => it.0 == finger) is not some(age) {
      put_finger(tab, finger, pitch)
      down.push((finger, pitch))
    } else if dice.below(3) == 0 {
      move_finger(tab, finger, pitch)
      down[age].1 = pitch
    } else {
      tab.finger_up(finger: finger)
      _ = down.remove(age)
    }

    wait(100ms)
    if was_sounding and down.is_empty() { silences += 1 }
    expect tone()?.pitch == down.last()?.1
    expect heard().count(sent => sent is none) == silences
  }
}

test "a finger takes over from Space with no silence, and Space holds its note once it lifts" {
  set_time_limit(120s)
  tab = open_tab("/")
  move_to(tab, 6540)
  tab.focus(field())
  tab.key_down("space")
  wait(1s)
  expect tone()?.pitch == 6400
  earlier = heard().size
  put_finger(tab, 1, 7200)
  wait(600ms)
  tab.finger_up()
  wait(600ms)
  expect heard()[earlier..] == [7200]
  tab.key_up("space")
  wait(50ms)
  expect heard()[earlier..] == [7200, none] and written(tab) == "E4 C5"
}

test "a finger takes over from a hovering mouse with no silence, and its lift ends the sound" {
  set_time_limit(120s)
  tab = open_tab("/")
  tab.click("Hover to play")
  move_to(tab, 6540)
  wait(1s)
  expect tone()?.pitch == 6400
  earlier = heard().size
  put_finger(tab, 1, 7200)
  wait(600ms)
  expect heard()[earlier..] == [7200]
  tab.finger_up()
  wait(50ms)
  expect heard()[earlier..] == [7200, none] and written(tab) == "E4 C5"
}
