// What the page sends to the speaker.
import test_tabs { BrowserTab, open_tab, role, wait }
import ./audio/speaker { Speaker, Tone }
import ./player {
  FakeSpeaker, field, move_to, pitches_sent, place_of, press_at, reading, store_notes, tone, wobble,
  wobble_slowly,
}

with test_tabs, Speaker = FakeSpeaker {}

test "the speaker plays the corrected pitch, which gets there without a jump" {
  tab = open_tab("/")
  press_at(tab, 6520)
  wait(1s)
  sent = pitches_sent()
  expect (sent.first(), sent.last()) == (some(6520), some(6400))

  // A frame has up to two ticks.
  for i in 1..sent.size { expect 0 <= sent[i - 1] - sent[i] <= 12 }
  expect Speaker.wake.calls.size == 1 and tab.count(role(:alert)) == 0
}

test "further right is louder, and letting go is silent" {
  tab = open_tab("/")
  press_at(tab, 6900)
  move_to(tab, 6900, across: 0.9)
  wait(100ms)
  expect tone() == Tone { pitch: 6900, loudness: 90, voice: :classic }
  tab.pointer_up()
  wait(50ms)
  expect tone() is none
}

test "vibrato reaches the speaker at the hand's own width" {
  tab = open_tab("/")
  press_at(tab, 6700)
  wobble(tab, 6600, 6700)
  latest = pitches_sent().reversed()
  expect (latest[..24].min(), latest[..24].max()) == (some(6650), some(6750))
}

test "a slow wobble is read as vibrato, and reaches the speaker at the hand's own width" {
  set_time_limit(120s)
  tab = open_tab("/")
  press_at(tab, 6450)
  for _ in 0..2 { wobble_slowly(tab, 6450, 120) }
  settled = pitches_sent().size
  wobble_slowly(tab, 6450, 120)
  expect reading(tab) == ["E4", "Vibrato", "Hand 50¢ sharp, eased down 50¢, 120¢ wide"]
  sent = pitches_sent()
  expect (sent[settled..].min(), sent[settled..].max()) == (some(6340), some(6460))
}

test "a hidden tab doesn't go on sounding" {
  tab = open_tab("/")
  press_at(tab, 6900)
  wait(100ms)
  expect tone() is not none
  tab.hide()
  expect tone() is none
}

test "a browser with no sound says so" with Speaker = FakeSpeaker { has_sound: false } {
  tab = open_tab("/")
  press_at(tab, 6900)
  expect tab.has_text(role(:alert), "can't make sound")
}

test "a second finger on the same note doesn't make the correction jump" {
  tab = open_tab("/")
  (x, y) = place_of(tab, 6520)
  tab.finger_down(field(), x, y)
  wait(1s)
  tab.finger_down(field(), x + 80.0, y, finger: 2)
  wait(50ms)
  expect tone()?.pitch == 6400
}

type Way = pressing | hovering | space_bar
type Interruption = new_key | hidden_tab | recital

fn Way.begin(self, tab: BrowserTab) {
  if tab.is_checked("Hover to play") != (self is :hovering) { tab.click("Hover to play") }
  match self {
    :pressing => press_at(tab, 7240)
    :hovering => move_to(tab, 7240)
    :space_bar => {
      tab.focus(field())
      tab.key_down("space")
    }
  }

  wait(400ms)
}

fn Way.end(self, tab: BrowserTab) {
  if self is :pressing { tab.pointer_up() }
  if self is :space_bar { tab.key_up("space") } else { tab.hover("Drone") }
  wait(200ms)
}

test "a hand that has lifted can always play again, whatever happened to its last note" {
  set_time_limit(120s)
  tab = open_tab("/")
  tab.set_frame_rate(10)
  store_notes(tab, [(67, 500)])
  way = each(Way.all)
  way.begin(tab)
  match each(Interruption.all) {
    :new_key => tab.store(:local, "settings", `{"key": "d"}`)
    :recital => tab.press_in("Play back", "enter")
    :hidden_tab => {
      tab.hide()
      tab.show()
    }
  }

  wait(1s)
  way.end(tab)
  expect tone() is none
  way.begin(tab)
  expect tone() is not none
}
