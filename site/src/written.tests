import test_tabs { BrowserTab, css, open_tab, wait }
import ./audio/speaker { Speaker }
import ./player {
  FakeSpeaker, field, hold_key, move_to, play_notes, press_at, reading, store_notes, tone, wobble,
  written,
}
import ./rules/midi
import ./rules/notebook { HeldNote }

with test_tabs, Speaker = FakeSpeaker {}

test "a note is written while it's held, once, and a slide past other notes adds nothing" {
  tab = open_tab("/")
  expect tab.is_visible("Rest on a note, and it's written here.") and tab.is_disabled("Clear")
  press_at(tab, 6040)
  wait(500ms)
  expect tab.texts(css("#notes .current b")) == ["C4"]

  for pitch in [6200, 6400, 6700, 6860] {
    move_to(tab, pitch)
    wait(80ms)
  }

  wait(500ms)
  tab.pointer_up()
  wait(50ms)
  expect written(tab) == "C4 A4" and tab.is_visible("2 notes")
  expect tab.texts(css("#notes small")) == ["+40¢", "−40¢"]
  expect tab.count(css("#notes .current")) == 0
  tab.reload()
  expect written(tab) == "C4 A4"
}

test "a note that's held in tune says so, though the hand leaves it slowly" {
  set_time_limit(120s)
  tab = open_tab("/")
  tab.set_frame_rate(20)
  press_at(tab, 6700)
  wait(3s)
  for step in 1..=40 {
    move_to(tab, 6700 + 5 * step)
    wait(50ms)
  }

  wait(1s)
  expect written(tab) == "G4 A4" and tab.texts(css("#notes small")) == ["0¢", "0¢"]
}

test "the staff shows each note's height, length and vibrato" {
  tab = open_tab("/")
  play_notes(tab, [6400])
  press_at(tab, 7400)
  wobble(tab, 7350, 7450)

  // The five lines are at 32, 40, 48, 56 and 64. E4 is the lowest of them, and D5 the fourth.
  expect tab.attribute(css("li:first-child ellipse:not(.long)"), "cy") == "64"
  expect tab.attribute(css("li:last-child ellipse.long"), "cy") == "40"
  expect tab.count(css(".wave")) == 1 and tab.count(css("li:last-child .wave")) == 1
}

test "the list has only notes of the chosen scale, and the others come back with theirs" {
  tab = open_tab("/")
  tab.type("Scale", "Minor")
  play_notes(tab, [6000, 6300, 6500, 6700])
  expect written(tab) == "C4 E♭4 F4 G4" and tab.texts(css("#notes text")) == ["♭"]
  tab.type("Scale", "Major")
  expect written(tab) == "C4 F4 G4" and tab.is_visible("3 notes, and 1 hidden outside this scale")
  tab.type("Scale", "Minor")
  expect written(tab) == "C4 E♭4 F4 G4"
}

test "a note that's interrupted is still written" {
  tab = open_tab("/")
  press_at(tab, 6700)
  wait(500ms)
  tab.hide()
  tab.show()
  tab.reload()
  expect written(tab) == "G4"
}

test "Undo brings back cleared notes, and keeps those played since" {
  tab = open_tab("/")
  play_notes(tab, [6000, 6200])
  tab.click("Clear")
  expect written(tab) == ""
  play_notes(tab, [6900])
  tab.click("Undo")
  expect written(tab) == "C4 D4 A4"
}

test "Clear's Undo lasts ten seconds, and the list then stays empty" {
  tab = open_tab("/")
  play_notes(tab, [6400])
  expect written(tab) == "E4"
  tab.click("Clear")
  wait(9500ms)
  expect tab.is_visible("Undo") and written(tab) == ""
  wait(1s)
  expect not tab.is_visible("Undo") and written(tab) == ""
}

test "Clear says how many notes it took, and how many of them were hidden" {
  tab = open_tab("/")
  tab.type("Scale", "Major")
  play_notes(tab, [6000, 6500, 6700])
  tab.type("Scale", "Major pentatonic")
  tab.click("Clear")
  expect tab.is_visible("3 notes cleared, 1 of them hidden")
  tab.click("Undo")
  tab.type("Scale", "Major")
  expect written(tab) == "C4 F4 G4"
  tab.click("Clear")
  expect tab.is_visible("3 notes cleared")
}

test "two Clears can both be undone, and the notes come back in order" {
  tab = open_tab("/")
  for pitch in [6000, 6200] {
    play_notes(tab, [pitch])
    tab.click("Clear")
  }

  for _ in 0..2 { tab.click("Undo") }
  expect written(tab) == "C4 D4"
}

test "a Clear whose Undo has gone isn't undone with a later one" {
  tab = open_tab("/")
  store_notes(tab, [(60, 500)])
  tab.click("Clear")
  wait(1m)
  store_notes(tab, [(62, 500)])
  tab.click("Clear")
  tab.click("Undo")
  expect written(tab) == "D4" and not tab.is_visible("Undo")
}

type Edit = play_and_clear | play | clear | undo
type Edits = List<Edit> where it.size <= 8

test "no run of Clears and Undos loses a note or puts one out of order" (edits: Edits) {
  tab = open_tab("/")
  tab.set_frame_rate(10)
  tab.type("Scale", "Chromatic")
  var played = List<Text>()
  for step in edits + List.filled(edits.size, Edit.undo) {
    if step is :play | :play_and_clear {
      hold_key(tab, "space", 600ms)
      hold_key(tab, "up", 300ms)
      played += tab.texts(css("#notes li:last-child b"))
    }

    if step is :clear | :play_and_clear and tab.is_enabled("Clear") { tab.click("Clear") }
    if step is :undo and tab.is_visible("Undo") { tab.click("Undo") }
  }

  expect written(tab) == played.join(" ")
}

test "a long list scrolls to its newest note" {
  tab = open_tab("/")
  store_notes(tab, List.filled(300, (60, 500)))
  play_notes(tab, [8100])
  expect tab.is_visible("300 notes")
  expect tab.bounding_box(css("#notes b", text: "A5")).overlaps(tab.bounding_box(css("#notes")))
}

const full_notice = "The list is full, so each new note drops the oldest."

// The hidden notes are the oldest. The shown ones are E6s, which are the highest on the staff.
fn hidden_and_shown(hidden: Size, shown: Size) -> List<(Int, Int)> {
  List.filled(hidden, (65, 500)) + List.filled(shown, (88, 500))
}

fn says_full(tab: BrowserTab) -> Bool { tab.has_text(css(".summary"), full_notice) }

test "the list says that it's full from its 300th note until Clear" {
  tab = open_tab("/")
  store_notes(tab, hidden_and_shown(0, 299))
  expect tab.is_visible("299 notes") and not says_full(tab)
  play_notes(tab, [6400])
  expect tab.is_visible("300 notes") and says_full(tab)
  tab.click("Clear")
  expect not says_full(tab)
}

test "the page counts every note that it has or clears, shown or hidden" {
  set_time_limit(120s)
  tab = open_tab("/")
  tab.set_frame_rate(10)
  (total, hidden) = (each(1, 2, 298, 299, 300), each(0, 1, 2))
  if hidden > total { return }
  store_notes(tab, hidden_and_shown(hidden, total - hidden))
  expect says_full(tab) == (total == 300)

  // A note that's being held is in the list, where it drops the oldest, even before it's saved.
  tab.focus(field())
  tab.key_down("space")
  wait(600ms)
  expect says_full(tab) == (total >= 299)
  still_hidden = if total == 300 { max(hidden - 1, 0) } else { hidden }
  shown = (min(total + 1, 300) - still_hidden).with_noun("note", "notes")
  outside = if still_hidden == 0 { "" } else { ", and {still_hidden} hidden outside this scale" }
  expect tab.is_visible(shown + outside)

  tab.key_up("space")
  wait(200ms)
  tab.click("Clear")
  of_them = if still_hidden == 0 { "" } else { ", {still_hidden} of them hidden" }
  expect tab.is_visible("{min(total + 1, 300)} notes cleared{of_them}") and not says_full(tab)
}

test "each Clear keeps its own notice, for when its Undo comes round" {
  tab = open_tab("/")
  for (hidden, shown) in [(0, 1), (2, 0)] {
    store_notes(tab, hidden_and_shown(hidden, shown))
    tab.click("Clear")
  }

  expect tab.is_visible("2 notes cleared, 2 of them hidden")
  tab.click("Undo")
  expect tab.is_visible("1 note cleared")
}

test "the full list's notice can be read in any window, and doesn't move the field" {
  set_time_limit(120s)
  tab = open_tab("/")
  (width, height) = each((340, 700), (844, 390), (1000, 620), (1280, 800))
  tab.resize(width, height)
  store_notes(tab, hidden_and_shown(100, 199))
  before = tab.bounding_box(field())
  store_notes(tab, hidden_and_shown(100, 200))
  expect says_full(tab) and tab.bounding_box(field()) == before

  notice = css(".summary *", text: full_notice)
  box = tab.bounding_box(notice)
  expect not tab.overflows_horizontally(notice) and box.x + box.width <= F64(width)
  for other in ["#field", ".written h2", ".written button > *", "#notes ellipse"] {
    expect not tab.bounding_boxes(css(other)).any(it => it.overlaps(box))
  }
}

test "Play back sounds the notes that are shown, marks each in turn, and writes nothing" {
  tab = open_tab("/")
  expect tab.is_disabled("Play back")
  tab.type("Scale", "Major")
  play_notes(tab, [6040, 6500, 6660])
  tab.type("Scale", "Major pentatonic")
  tab.click("Play back")
  wait(300ms)
  expect tone()?.pitch == 6000 and tab.texts(css("#notes .current b")) == ["C4"]
  wait(500ms)
  expect tone()?.pitch == 6700 and tab.texts(css("#notes .current b")) == ["G4"]
  wait(180ms)
  expect written(tab) == "C4 G4"
  wait(300ms)
  expect tone() is none and written(tab) == "C4 G4" and tab.is_visible("Play back")
}

test "a recital of the written notes ends at Stop, at Clear, and at a change of key" {
  tab = open_tab("/")
  store_notes(tab, [(67, 3000)])
  tab.click("Play back")
  wait(600ms)
  expect tone()?.pitch == 6700
  (control, left) = each(("Stop", "G4"), ("Clear", ""), ("Key", "G4"))
  if control == "Key" { tab.type("Key", "G") } else { tab.click(control) }
  wait(100ms)
  expect tone() is none and written(tab) == left and tab.is_visible("Play back")
}

test "Undo doesn't leave a recital marking the wrong note" {
  tab = open_tab("/")
  play_notes(tab, [6000])
  tab.click("Clear")
  play_notes(tab, [6700, 6900])
  tab.click("Play back")
  wait(100ms)
  tab.click("Undo")
  wait(100ms)
  expect written(tab) == "C4 G4 A4"
  expect tab.texts(css("#notes .current b")) == [] and tone() is none
}

type Step = Int where 0 <= it <= 4
type Phrase = List<Step> where it.size <= 3

fn notes_in(phrase: Phrase) -> List<(Int, Int)> {
  phrase.map(step => ([60, 62, 64, 65, 67][step], 500))
}

test "the marked note is the one that sounds, however the list changes under a recital" (
  before: Phrase,
  after: Phrase,
) {
  tab = open_tab("/")
  tab.set_frame_rate(10)
  store_notes(tab, notes_in(before))
  if tab.is_enabled("Play back") { tab.click("Play back") }
  store_notes(tab, notes_in(after))
  wait(400ms)
  for _ in before {
    sounding = if tone() is none { [] } else { reading(tab)[..1] }
    expect tab.texts(css("#notes .current b")) == sounding
    wait(500ms)
  }
}

test "Play back includes a note that's still being held" {
  tab = open_tab("/")
  tab.click("Hover to play")
  move_to(tab, 6440)
  wait(1s)
  tab.press_in("Play back", "enter")
  wait(300ms)
  expect reading(tab) == ["E4", "Held note", "Hand in tune, not eased"]
}

test "the player can take over from a recital" {
  tab = open_tab("/")
  store_notes(tab, [(67, 3000)])
  tab.click("Play back")
  wait(600ms)
  play_notes(tab, [7200])
  expect written(tab) == "G4 C5" and tone() is none
}

test "Copy and Save MIDI give just the notes that are shown" {
  tab = open_tab("/")
  expect tab.is_disabled("Copy") and tab.is_disabled("Save MIDI")
  store_notes(tab, [(60, 500), (65, 500), (69, 900)])
  tab.click("Copy")
  expect tab.copied() == "C4 A4" and tab.is_visible("Note names copied")
  tab.click("Save MIDI")
  [file] = tab.downloads() else panic("there should be one download")
  expect file.name == "theremin.mid"
  expect file.body == midi.encode([HeldNote { note: 60, ms: 500 }, HeldNote { note: 69, ms: 900 }])
}
