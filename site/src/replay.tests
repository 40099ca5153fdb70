// Playing the take, and playing over it.
import test_tabs { BrowserTab, css, open_tab, wait }
import ./audio/speaker { Speaker, Tone }
import ./player {
  FakeSpeaker, field, hold_key, is_silent, pitches_drawn, play_notes, press_at, reading,
  record_phrase, record_space, take_shown, takes_tone, tone, written,
}

with test_tabs, Speaker = FakeSpeaker {}

// Plays the take of `record_phrase` to its end, and changes the scale on the way.
fn expect_phrase(tab: BrowserTab, scale: Str) {
  tab.click("Play take")
  expect takes_tone() == Tone { pitch: 6540, loudness: 50, voice: :classic }
  wait(600ms)
  expect takes_tone() == Tone { pitch: 6400, loudness: 50, voice: :classic }
  tab.type("Scale", scale)
  wait(360ms)
  expect takes_tone()?.pitch == 6400
  for time in [80ms, 420ms] {
    wait(time)
    expect takes_tone() is none
  }

  // These are a quarter, a half and three quarters of the way up, where the hand stays for 50 ms.
  wait(50ms)
  for (pitch, loudness) in [(6300, 30), (6600, 50), (6900, 70)] {
    wait(250ms)
    expect takes_tone() == Tone { pitch, loudness, voice: :classic }
  }

  wait(700ms)
  expect takes_tone() is none and tab.is_visible("Stop") and is_silent(tab)
  wait(80ms)
  expect tab.is_visible("Play take")
}

test "a take sounds as it was played, whatever the settings are, and after a reload" {
  set_time_limit(120s)
  tab = open_tab("/")
  expect tab.is_disabled("Play take")
  record_phrase(tab)
  expect_phrase(tab, "Major pentatonic")
  expect written(tab) == "E4"

  for (control, choice) in [("Key", "D"), ("Scale", "Major"), ("Forgiveness", "0")] {
    tab.type(control, choice)
  }

  tab.click("Glass")
  tab.reload()
  expect_phrase(tab, "Blues")
}

test "a take changes voice where the player did" {
  tab = open_tab("/")
  tab.click("Record")
  tab.focus(field())
  tab.key_down("space")
  wait(300ms)
  tab.store(:local, "settings", `{"voice": "bowed"}`)
  wait(300ms)
  tab.press("r")
  tab.click("Play take")
  wait(270ms)
  expect takes_tone()?.voice == :classic
  wait(60ms)
  expect takes_tone()?.voice == :bowed
}

test "a hand over a looping take is heard, read and written as the player's own" {
  set_time_limit(120s)
  tab = open_tab("/")
  record_phrase(tab)
  tab.click("Loop")
  tab.click("Play take")
  press_at(tab, 6730)
  wait(900ms)
  expect (tone()?.pitch, takes_tone()?.pitch) == (some(6700), some(6400))
  expect reading(tab) == ["G4", "Held note", "Hand 30¢ sharp, eased down 30¢"]
  wait(100ms)
  tab.pointer_up()
  wait(3s)
  expect written(tab) == "E4 G4" and tab.is_visible("Stop")
}

test "the 21st round begins after 60 seconds, and turning Loop off lets a round finish" {
  set_time_limit(120s)
  tab = open_tab("/")
  tab.click("Record")
  hold_key(tab, "space", 1s)
  wait(2s)
  tab.press("r")
  tab.click("Loop")
  tab.click("Play take")
  tab.set_frame_rate(4)
  wait(59s)
  tab.set_frame_rate(60)
  wait(980ms)
  expect takes_tone() is none
  wait(40ms)
  expect takes_tone() is not none

  wait(980ms)
  tab.click("Loop")
  wait(1980ms)
  expect tab.is_visible("Stop")
  wait(40ms)
  expect tab.is_visible("Play take") and takes_tone() is none
}

test "a take with no last rest loops with no silence" {
  tab = open_tab("/")
  tab.click("Record")
  tab.focus(field())
  tab.key_down("space")
  wait(300ms)
  tab.press("r")
  tab.click("Loop")
  tab.click("Play take")
  wait(1s)
  expect Speaker.play_take.calls.all(call => call.args.tone?.pitch == 7200)
}

test "Loop is off after a reload, so the take stops by itself" {
  tab = open_tab("/")
  record_space(tab, 1s)
  tab.click("Loop")
  expect tab.is_checked("Loop")
  tab.reload()
  expect not tab.is_checked("Loop")
  tab.click("Play take")
  wait(900ms)
  expect takes_tone() is not none
  wait(300ms)
  expect takes_tone() is none and tab.is_visible("Play take")
}

test "a take from another tab stops the one that's looping here, and leaves Loop on" {
  set_time_limit(120s)
  (tab, other) = (open_tab("/"), open_tab("/"))
  record_space(tab, 1s)
  tab.click("Loop")
  tab.click("Play take")
  wait(1200ms)
  expect takes_tone() is not none
  record_space(other, 300ms)
  expect takes_tone() is none and tab.is_visible("Play take") and tab.is_checked("Loop")
  expect take_shown(tab) == "0.3 seconds in C major pentatonic"
}

test "a take never moves a lesson on" {
  set_time_limit(120s)
  tab = open_tab("/")
  tab.set_frame_rate(20)
  tab.type("Learn a tune", "Amazing Grace")
  tab.click("Record")
  play_notes(tab, [6700, 7200], time: 1s)
  tab.press("r")
  expect tab.has_text(css(".prompt"), "Note 3 of")
  tab.click("Start over")
  tab.click("Play take")
  wait(2500ms)
  expect tab.has_text(css(".prompt"), "Note 1 of") and written(tab) == "G4 C5"
  expect Speaker.play_take.calls.any(call => call.args.tone?.pitch == 7200)
}

// Returns all that the speaker was sent for the hand.
fn play_with_keys(tab: BrowserTab) -> List<Tone?> {
  before = Speaker.play.calls.size
  tab.focus(field())
  for (key, time) in [("space", 600ms), ("up", 230ms), ("v", 900ms)] {
    tab.key_down(key)
    wait(time)
    if key == "up" { tab.key_up(key) }
  }

  for key in ["space", "v"] { tab.key_up(key) }
  wait(1s)
  Speaker.play.calls[before..].map(call => call.args.tone)
}

test "the hand sounds just the same over a take, or while it's recorded, as it does alone" {
  set_time_limit(120s)
  control = each("Play take", "Record")
  var results = List<(List<Tone?>, List<Text>)>()
  for is_alone in [true, false] {
    tab = open_tab("/", browser: "{is_alone}")
    record_space(tab, 500ms)
    tab.click("Loop")
    if not is_alone { tab.click(control) }

    // This makes each run a whole number of 16 ms frames, so both get theirs at the same moments.
    wait(134ms)
    results.push((play_with_keys(tab), tab.texts(css("#notes li"))))
    tab.hide()
  }

  expect results[0] == results[1] and results[0].1.size == 3
}

type Activity = recording | replaying | play_back | listen

table Activity.control(self) -> Str {
  :recording => "Record"
  :replaying => "Play take"
  :play_back => "Play back"
  :listen    => "Listen"
}

test "of recording, the take and the ghost, starting one ends the others, as leaving does" {
  set_time_limit(120s)
  tab = open_tab("/")
  tab.set_frame_rate(20)
  tab.type("Learn a tune", "Amazing Grace")
  record_space(tab, 1s)
  tab.click("Loop")
  first = each(Activity.all)
  for second in Activity.all.filter(other => other != first) {
    for activity in [first, second] {
      tab.click(activity.control())
      wait(200ms)
      expect Activity.all.filter(it => not tab.is_visible(it.control())) == [activity]
      expect (takes_tone() is not none) == (activity is :replaying)
      expect (tone() is not none) == (activity is :play_back | :listen)
    }

    tab.hide()
    expect tone() is none and takes_tone() is none
    tab.show()
    expect not tab.is_visible("Stop")
  }
}

test "Play take ends a recording and plays it, and Stop or Undo stops it" {
  set_time_limit(120s)
  tab = open_tab("/")
  record_space(tab, 100ms)
  tab.click("Record")
  hold_key(tab, "space", 1s)
  tab.click("Play take")
  wait(500ms)
  expect takes_tone() is not none and take_shown(tab) == "1.0 seconds in C major pentatonic"
  tab.click(each("Stop", "Undo"))
  expect takes_tone() is none and tab.is_visible("Play take")
}

test "the take's trails are at their true pitches in any key, and stay until the next sound" {
  set_time_limit(120s)
  tab = open_tab("/")
  tab.click("Record")
  play_notes(tab, [6540], time: 700ms)
  tab.press("r")
  tab.reload()
  tab.click("Play take")
  wait(2s)
  expect not tab.is_visible("Press anywhere, and glide.")
  expect pitches_drawn(tab, ".of-take .hand").all(pitch => pitch == 6540)
  heard = pitches_drawn(tab, ".of-take .heard")
  expect (heard.first(), heard.last()) == (some(6540), some(6400))

  // In D, the same pitch is two semitones further down the field.
  tab.type("Key", "D")
  expect pitches_drawn(tab, ".of-take .heard").last() == 6200
  hold_key(tab, "space", 100ms)
  expect tab.count(css(".of-take")) == 0
}
