// Hearing the take without its forgiveness.
import math { tau }
import test_tabs { BrowserTab, css, open_tab, wait }
import ./audio/speaker { Speaker, Tone }
import ./player {
  FakeSpeaker, hold_key, pitch_changes, pitches_drawn, press_at, record_space, takes_tone, tone,
  trace_path, written,
}

with test_tabs, Speaker = FakeSpeaker {}

// Holds 6540 and then 6730 for a second each, with a second's rest after each.
fn record_two_misses(tab: BrowserTab) {
  tab.click("Record")
  for pitch in [6540, 6730] {
    press_at(tab, pitch)
    wait(1s)
    tab.pointer_up()
    wait(1s)
  }

  tab.press("r")
}

// The take's pitches for the next while, without repeats. A rest is none.
fn listen(time: Duration) -> List<Int?> {
  from = Speaker.play_take.calls.size - 1
  wait(time)
  pitch_changes(Speaker.play_take.calls[from..].map(call => call.args.tone))
}

fn lines(tab: BrowserTab, kind: Str) -> List<List<Int>> {
  selectors = if kind == "hand" {
    [".hand:nth-of-type(1)", ".hand:nth-of-type(2)"]
  } else {
    ["g:nth-of-type(1) .heard", "g:nth-of-type(2) .heard"]
  }

  selectors.map(selector => pitches_drawn(tab, ".of-take {selector}"))
}

test "unaided, a take has the hand's pitches, and afterward it's as it was played" {
  set_time_limit(120s)
  tab = open_tab("/")
  record_two_misses(tab)
  kept = tab.stored(:local, "take")
  tab.click("Unaided")
  tab.click("Play take")
  expect takes_tone() == Tone { pitch: 6540, loudness: 50, voice: :classic }
  expect listen(950ms) == [6540]
  expect listen(100ms) == [6540, none] and listen(900ms) == [none]
  expect listen(100ms) == [none, 6730] and listen(900ms) == [6730]
  expect listen(1100ms) == [6730, none] and tab.is_visible("Play take")
  expect lines(tab, "heard") == lines(tab, "hand")

  tab.click("Unaided")
  tab.click("Play take")
  wait(600ms)
  expect takes_tone()?.pitch == 6400
  wait(2s)
  expect takes_tone()?.pitch == 6700 and lines(tab, "heard") != lines(tab, "hand")
  expect kept is not none and tab.stored(:local, "take") == kept
}

test "a looping take keeps its place when the switch is flipped in its rests" {
  set_time_limit(120s)
  tab = open_tab("/")
  record_two_misses(tab)
  tab.click("Loop")
  tab.click("Play take")
  wait(1500ms)
  tab.click("Unaided")
  expect listen(2450ms) == [none, 6730, none]
  expect listen(100ms) == [none, 6540]
  expect listen(3450ms) == [6540, none, 6730, none]
  tab.click("Unaided")
  expect listen(450ms) == [none] and listen(100ms) == [none, 6540]
  wait(550ms)
  expect takes_tone()?.pitch == 6400
}

test "a flip in mid-note is heard at once, and glides there and back" {
  set_time_limit(120s)
  tab = open_tab("/")
  tab.click("Record")
  press_at(tab, 6540)
  wait(2s)
  tab.pointer_up()
  tab.press("r")
  tab.click("Play take")
  wait(700ms)
  for (from, to) in [(6400, 6540), (6540, 6400), (6400, 6540)] {
    tab.click("Unaided")
    expect listen(30ms).size > 1 and (takes_tone()?.pitch else from) != from
    glide = listen(240ms).map(pitch => pitch else panic("the take fell silent"))
    expect glide.last() == to

    // A frame has one or two ticks.
    for i in 1..glide.size { expect (glide[i] - glide[i - 1]).abs() <= 12 }
  }

  expect listen(440ms) == [6540] and listen(100ms) == [6540, none]
}

test "an unaided vibrato swings where the hand did" {
  set_time_limit(240s)
  tab = open_tab("/")
  tab.set_frame_rate(40)
  tab.click("Record")
  press_at(tab, 6440)
  _ = trace_path(tab, 3s, seconds => 6440.0 + 40.0 * (tau * 5.0 * seconds).sin())
  tab.pointer_up()
  tab.press("r")
  for (low, high) in [(6360, 6440), (6400, 6480)] {
    tab.click("Play take")
    wait(2s)
    pitches = listen(1100ms).filter_map(pitch => pitch)
    expect ((pitches.min() else 0) - low).abs() <= 5 and ((pitches.max() else 0) - high).abs() <= 5
    tab.click("Unaided")
  }
}

test "a hand over an unaided take is still tuned, and only its own note is written" {
  set_time_limit(120s)
  tab = open_tab("/")
  record_two_misses(tab)
  for control in ["Loop", "Unaided", "Play take"] { tab.click(control) }
  press_at(tab, 6930)
  wait(900ms)
  expect (tone()?.pitch, takes_tone()?.pitch) == (some(6900), some(6540))
  wait(100ms)
  tab.pointer_up()
  wait(3500ms)
  expect written(tab) == "E4 G4 A4" and takes_tone()?.pitch == 6540
}

test "a recording made with the switch on keeps its forgiveness, and a reload turns it off" {
  set_time_limit(120s)
  tab = open_tab("/")
  tab.click("Unaided")
  tab.type("Forgiveness", "50")
  tab.click("Record")
  press_at(tab, 6540)
  wait(1s)
  expect tone()?.pitch == 6470
  tab.pointer_up()
  tab.press("r")
  tab.click("Play take")
  expect listen(1100ms) == [6540, none]

  tab.reload()
  expect not tab.is_checked("Unaided")
  tab.click("Play take")
  wait(600ms)
  expect takes_tone()?.pitch == 6470
}

test "flipping the switch changes nothing for the hand, a recording or the ghost" {
  set_time_limit(120s)
  control = each("Play take", "Record", "Listen")
  var results = List<(List<Tone?>, List<Text>, Text?)>()
  for flips in [true, false] {
    tab = open_tab("/", browser: "{flips}")
    tab.type("Learn a tune", "Amazing Grace")
    record_space(tab, 500ms)
    tab.click("Loop")
    hold_key(tab, "up", 96ms)
    before = Speaker.play.calls.size
    tab.click(control)
    if control != "Listen" { tab.key_down("space") }
    for _ in 0..5 {
      // A test draws some frames after each step, so both runs have to take one.
      if flips { tab.click("Unaided") } else { tab.hover("Unaided") }
      wait(240ms)
    }

    tab.hide()
    tones = Speaker.play.calls[before..].map(call => call.args.tone)
    expect tones.any(it => it is some(now) and now.pitch % 100 != 0)
    results.push((tones, tab.texts(css("#notes li")), tab.stored(:local, "take")))

    // This makes each run a whole number of 16 ms frames, so both get theirs at the same moments.
    wait(16ms)
  }

  expect results[0] == results[1]
}
