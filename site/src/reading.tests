// Ways for the page tests to read what's on the screen.
import test_tabs { BrowserTab, css }

// Each row of the table of totals, as its item, paid, gained and net.
pub fn totals(tab: BrowserTab) -> List<Text> {
  tab.texts(css(".totals td"))
    .filter(text => not text.is_empty())
    .chunks(4)
    .map(row => row.join(" "))
}
