// The labels of the field's lines.
import test_tabs { BrowserTab, css, open_tab }
import ./audio/speaker { Speaker }
import ./player { FakeSpeaker, play_notes }
import ./rules/scale { Mode }

with test_tabs, Speaker = FakeSpeaker {}

fn labels(tab: BrowserTab) -> List<Text> { tab.texts(css(".line span")) }

// A label's box is only as tall as its line, but its letters need 15 pixels.
fn labels_overlap(tab: BrowserTab) -> Bool {
  heights = tab.bounding_boxes(css(".line span")).map(box => box.y)
  for i in 1..heights.size {
    if heights[i - 1] - heights[i] < 15.0 { return true }
  }

  false
}

test "on a phone held sideways, no labels overlap and the home notes have theirs" {
  tab = open_tab("/")
  tab.resize(844, 390)
  tab.type("Scale", each("Major", "Chromatic"))
  expect not labels_overlap(tab)
  expect ["C4", "C5", "C6"].all(home => labels(tab).has(home))
}

test "no labels overlap in any scale or window, and a tall field has them all" {
  set_time_limit(120s)
  tab = open_tab("/")
  tab.type("Scale", each(Mode.all).label)
  for (width, height) in [(667, 375), (844, 390), (390, 560), (390, 844)] {
    tab.resize(width, height)
    expect not labels_overlap(tab)
    expect ["C4", "C5", "C6"].all(home => labels(tab).has(home))
  }

  for height in 660..=700 by 10 {
    tab.resize(1280, height)
    expect not labels_overlap(tab)
  }

  expect labels(tab).size == tab.count(css(".line"))
}

test "a lesson's next note keeps its label on a short field" {
  set_time_limit(120s)
  tab = open_tab("/")
  tab.resize(844, 390)
  tab.type("Learn a tune", "Ode to Joy")
  for (name, pitch) in [("E5", 7600), ("E5", 7600), ("F5", 7700), ("G5", 7900)] {
    expect tab.texts(css(".line.next span")) == [name] and not labels_overlap(tab)
    play_notes(tab, [pitch])
  }
}
