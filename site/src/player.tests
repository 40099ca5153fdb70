// Steps that the page tests share. They play in the key of C, where the field runs from 8550 cents
// at its top to 5850 at its bottom.
import math { tau }
import test_tabs { BrowserTab, css, open_blank_tab, wait }
import ./audio/speaker { Speaker, Tone }

pub fn field() -> Text { css("#field") }

pub fn open_phone(width: Int, height: Int) -> BrowserTab {
  tab = open_blank_tab()
  tab.add_touch_screen()
  tab.visit("/")
  tab.resize(width, height)
  tab
}

pub fn place_of(tab: BrowserTab, pitch: Int, across: F64 = 0.5) -> (F64, F64) {
  box = tab.bounding_box(field())
  (box.width * across, box.height * F64(8550 - pitch) / 2700.0)
}

pub fn move_to(tab: BrowserTab, pitch: Int, across: F64 = 0.5) {
  (x, y) = place_of(tab, pitch, across: across)
  tab.point_at(field(), x, y)
}

pub fn press_at(tab: BrowserTab, pitch: Int) {
  move_to(tab, pitch)
  tab.pointer_down()
}

pub fn lift(tab: BrowserTab) {
  tab.pointer_up()
  wait(50ms)
}

pub fn put_finger(tab: BrowserTab, finger: Int, pitch: Int) {
  (x, y) = place_of(tab, pitch)
  tab.finger_down(field(), x, y, finger: finger)
}

pub fn move_finger(tab: BrowserTab, finger: Int, pitch: Int) {
  (x, y) = place_of(tab, pitch)
  tab.finger_move(field(), x, y, finger: finger)
}

// Moves every `step` to the pitch that `path` gives for the seconds so far, and returns each
// reading.
pub fn trace_path(
  tab: BrowserTab,
  time: Duration,
  path: fn(F64) -> F64,
  step: Duration = 25ms,
) -> List<Text> {
  box = tab.bounding_box(field())
  var readings = List<Text>()
  for count in 1..=time.ms() / step.ms() {
    pitch = path(F64(count * step.ms()) / 1000.0)
    tab.point_at(field(), box.width / 2.0, box.height * (8550.0 - pitch) / 2700.0)
    wait(step)
    readings.push(reading(tab)[1])
  }

  readings
}

// Holds each pitch, and lets go after it.
pub fn play_notes(tab: BrowserTab, pitches: [Int], time: Duration = 500ms) {
  for pitch in pitches {
    press_at(tab, pitch)
    wait(time)
    lift(tab)
  }
}

// Swings between two pitches, five times a second.
pub fn wobble(tab: BrowserTab, low: Int, high: Int) {
  for _ in 0..7 {
    for pitch in [low, high] {
      move_to(tab, pitch)
      wait(100ms)
    }
  }
}

// Swings smoothly around a pitch, once, at one and a half wobbles a second.
pub fn wobble_slowly(tab: BrowserTab, center: Int, width: Int) {
  _ = trace_path(
    tab,
    660ms,
    seconds => F64(center) + F64(width) / 2.0 * (tau * seconds / 0.66).sin(),
    step: 55ms,
  )
}

pub fn reading(tab: BrowserTab) -> List<Text> { tab.texts(css(".reading > *")) }

pub fn is_silent(tab: BrowserTab) -> Bool { reading(tab)[1] == "Silent" }

pub data FakeSpeaker { has_sound: Bool = true }

pub FakeSpeaker is Speaker {
  fn wake(self) -> Bool { @has_sound }
  fn play(self, _tone: Tone?) {}
  fn play_take(self, _tone: Tone?) {}
  fn drone(self, _pitches: (Int, Int)?) {}
}

// What the speaker is playing now.
pub fn tone() -> Tone? { (try Speaker.play.calls.last()).args.tone }

pub fn takes_tone() -> Tone? { (try Speaker.play_take.calls.last()).args.tone }

pub fn pitches_sent() -> List<Int> { Speaker.play.calls.filter_map(call => call.args.tone?.pitch) }

// Each pitch that these tones went to, with none for each silence.
pub fn pitch_changes(tones: [Tone?]) -> List<Int?> {
  var pitches = List<Int?>()
  for sent in tones {
    if pitches.last() != some(sent?.pitch) { pitches.push(sent?.pitch) }
  }

  pitches
}

pub fn written(tab: BrowserTab) -> Text { tab.texts(css("#notes b")).join(" ") }

// Stores a notebook as another tab would. Each note is a MIDI number and a length in milliseconds.
pub fn store_notes(tab: BrowserTab, notes: [(Int, Int)]) {
  listed = notes.map(((note, ms)) => "\{\"note\": {note}, \"ms\": {ms}}").join(", ")
  tab.store(:local, "notebook", `{"notes": [` + listed + "]}")
}

// The cents under each written note.
pub fn misses(tab: BrowserTab) -> List<Int> {
  tab.texts(css("#notes small"))
    .map(text => text.replace("−", "-").replace("¢", "").to_int() else panic("a miss is a number"))
}

pub fn take_shown(tab: BrowserTab) -> Text { tab.texts(css(".deck .state")).join("") }

// Holds 6540 for a second, rests for half of one, slides up an octave and to the right in a second,
// and rests for another half.
pub fn record_phrase(tab: BrowserTab) {
  tab.click("Record")
  wait(2s)
  press_at(tab, 6540)
  wait(1s)
  tab.pointer_up()
  wait(500ms)
  move_to(tab, 6000, across: 0.1)
  tab.pointer_down()
  ((left, low), (right, high)) =
    (place_of(tab, 6000, across: 0.1), place_of(tab, 7200, across: 0.9))
  for step in 1..=20 {
    wait(25ms)
    share = F64(step) / 20.0
    tab.point_at(field(), left + (right - left) * share, low + (high - low) * share)
    wait(25ms)
  }

  tab.pointer_up()
  wait(500ms)
  tab.press("r")
}

// Holds a key on the field. Space is C5 in the key of C, and is quick since it needs no layout.
pub fn hold_key(tab: BrowserTab, key: Str, time: Duration) {
  tab.focus(field())
  tab.key_down(key)
  wait(time)
  tab.key_up(key)
}

pub fn record_space(tab: BrowserTab, time: Duration) {
  tab.click("Record")
  hold_key(tab, "space", time)
  tab.press("r")
  wait(300ms)
}

// The pitch at each tick of a trail, from the oldest.
pub fn pitches_drawn(tab: BrowserTab, selector: Str) -> List<Int> {
  points = tab.attribute(css(selector), "points") else panic("the trail has no points")
  points.split(' ')
    .list()
    .map(point => 8550 - (point.cut(',').1?.to_int() else panic("a point has no y")))
}
