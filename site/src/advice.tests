// Waiting for a loop's fixes and smallest round, and keeping them.
import test_tabs { css, open_tab, wait }
import ./reading { finish_search, headlines, open_game }
import ./rules/crafting

with test_tabs

test "a loop of 466 steps has its payout's fix in seconds, and at once on coming back" {
  set_time_limit(120s)
  tab = open_game(crafting.lattice(20, 30), "/?view=loops")
  expect headlines(tab).size == 1 and tab.count(css(".loop.endless")) == 1
  payout = css(".fixes li:has([aria-label='Apply to Sell']) p")
  expect tab.texts(payout) == ["Give 10 Gold, not 12."]
  expect tab.has_text(css(".detail"), "There may be others.")
  tab.click("Explore")
  tab.click("Free profit")
  expect tab.texts(payout) == ["Give 10 Gold, not 12."]
  tab.click("Apply to Sell")
  expect headlines(tab).is_empty() and tab.is_visible("No free profit found")
}

test "nothing that's been worked out for a loop is waited for again, wherever the designer goes" {
  set_time_limit(120s)
  tab = open_game(crafting.shield_game(), "/?view=loops")
  (first, second) = (css(".loop.endless"), css(".loop:not(.endless)"))
  seen = tab.texts(css(".detail"))
  tab.click(second)
  finish_search(tab)
  other = tab.texts(css(".detail"))
  expect other != seen
  for screen in ["Explore", "Income", "Dead ends", "Exchanges"] {
    tab.click(screen)
    tab.click("Free profit")
    expect tab.count(css("[aria-busy=true]")) == 0 and tab.texts(css(".detail")) == other
    tab.click(first)
    expect tab.count(css("[aria-busy=true]")) == 0 and tab.texts(css(".detail")) == seen
    tab.click(second)
  }
}

test "a loop's fixes go on being looked for while the designer is on another screen" {
  set_time_limit(120s)
  tab = open_game(crafting.sword_game(), "/")
  tab.click("Free profit")
  expect tab.is_visible("Looking for changes that would close it…")
  tab.click("Explore")
  wait(10s)
  tab.click("Free profit")
  expect tab.count(css(".fixes li")) == 11 and not tab.has_text(css(".detail"), "may be others")
}

test "a changed loop never shows the fixes that it had before" {
  set_time_limit(120s)
  tab = open_game(crafting.sword_game(), "/?view=loops")
  other = open_tab("/")
  other.click("Edit Sell Sword")
  other.type("Count gained 1", "90")
  other.click("Save")
  expect headlines(tab) == ["+15 Gold a round, without limit"]
  expect tab.texts(css(".fixes li:last-child p")) == ["Give 75 Gold, not 90."]
}
