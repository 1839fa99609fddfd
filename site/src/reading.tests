// Ways for the page tests to set up a game, and to read what's on the screen.
import json
import test_tabs { BrowserTab, becomes_true, css, open_tab }
import ./rules/economy { Economy }

// Each row of the table of totals, as its item, paid, gained and net.
pub fn totals(tab: BrowserTab) -> List<Text> {
  tab.texts(css(".totals td"))
    .filter(text => not text.is_empty())
    .chunks(4)
    .map(row => row.join(" "))
}

pub fn open_game(game: Economy, address: Str) -> BrowserTab {
  tab = open_tab(address)
  tab.store(:local, "gold-project", "\{\"economy\":{json.encode(game)}}")
  finish_search(tab)
  tab
}

pub fn finish_search(tab: BrowserTab) {
  expect becomes_true(10s, () => tab.count(css("[aria-busy=true]")) == 0)
}

// Whether each of these boxes has all of its parts inside its own border, and covers no other.
pub fn are_whole(tab: BrowserTab, boxes: Str, parts: Str) -> Bool {
  (outer, inner) = (tab.bounding_boxes(css(boxes)), tab.bounding_boxes(css("{boxes} {parts}")))
  parts_each = inner.size / outer.size
  for at, part in inner {
    box = outer[at / parts_each]
    if part.y < box.y or part.y + part.height > box.y + box.height { return false }
  }

  outer.all(box => outer.count(other => other.overlaps(box)) == 1)
}

pub fn headlines(tab: BrowserTab) -> List<Text> {
  finish_search(tab)
  tab.texts(css(".loop b"))
}
