// The labels of the field's lines.
import test_tabs { BrowserTab, css, open_tab }
import ./audio/speaker { Speaker }
import ./player { FakeSpeaker }

with test_tabs, Speaker = FakeSpeaker {}

fn labels(tab: BrowserTab) -> List<Text> { tab.texts(css(".line span")) }

// A label's box is only as tall as its line, but its letters need 15 pixels.
fn labels_overlap(tab: BrowserTab) -> Bool {
  heights = tab.bounding_boxes(css(".line span")).map(box => box.y)
  for i in 1..heights.size {
    if heights[i - 1] - heights[i] < 15.0 { return true }
  }

  false
}

test "on a phone held sideways, no labels overlap and the home notes have theirs" {
  tab = open_tab("/")
  tab.resize(844, 390)
  tab.type("Scale", each("Major", "Chromatic"))
  expect not labels_overlap(tab)
  expect ["C4", "C5", "C6"].all(home => labels(tab).has(home))
}
