// Ways for the page tests to set up a game, and to read what's on the screen.
import json
import test_tabs { BrowserTab, becomes_true, css, open_tab }
import ./rules/economy { Economy }

// Each row of the table of totals, as its item, paid, gained and net.
pub fn totals(tab: BrowserTab) -> List<Text> {
  tab.texts(css(".totals td"))
    .filter(text => not text.is_empty())
    .chunks(4)
    .map(row => row.join(" "))
}

pub fn open_game(game: Economy, address: Str) -> BrowserTab {
  tab = open_tab(address)
  tab.store(:local, "gold-project", "\{\"economy\":{json.encode(game)}}")
  finish_search(tab)
  tab
}

pub fn finish_search(tab: BrowserTab) {
  expect becomes_true(10s, () => tab.count(css("[aria-busy=true]")) == 0)
}

pub fn headlines(tab: BrowserTab) -> List<Text> {
  finish_search(tab)
  tab.texts(css(".loop b"))
}
