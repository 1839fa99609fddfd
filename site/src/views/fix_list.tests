// The fixes that a loop is offered, and applying them.
import test_tabs { css, open_tab }
import ../reading { finish_search, headlines, open_game, totals }
import ../rules/crafting

with test_tabs

test "each of the sample's limited loops has a fix for every step" {
  tab = open_tab("/?view=loops")
  finish_search(tab)
  tab.click(css(".loop:nth-last-child(2)"))
  expect tab.texts(css(".fixes p")) == ["Charge 17 Gold, not 15.", "Give 10 Gold, not 11."]
  tab.click(css(".loop:last-child"))
  expect tab.texts(css(".fixes p"))
    == ["Charge 125 Gold, not 90.", "Charge 6 Fair ticket, not 4.", "Give 360 Gold, not 500."]
}

test "a suggested fix closes its loop, and can be undone" {
  tab = open_tab("/?view=loops")
  finish_search(tab)
  expect tab.texts(css(".fixes p")) == [
    "Charge 30 Gold, not 15.",
    "Charge 46 Gold, not 36.",
    "Charge 3 Moonleaf, not 2.",
    "Give 23 Gold, not 28.",
  ]
  tab.click("Apply to Sell an elixir")
  expect tab.is_visible("Sell an elixir now gives 23 Gold.")
  expect headlines(tab) == ["+6 Gold a day", "+280 Gold a day"]
  tab.click("Undo")
  expect headlines(tab).size == 3

  // Dearer jars close the recycling loop too.
  tab.double_click("Apply to Buy jars")
  expect headlines(tab) == ["+280 Gold a day"]
  tab.click("Apply to Prize booth")
  expect headlines(tab).is_empty() and tab.is_visible("No free profit found")
}

test "a sword's eleven steps are a loop, and its fix brings an all clear at any length" {
  tab = open_game(crafting.sword_game(), "/")
  expect tab.count(css(".way:has(.danger)")) == 5
  tab.click("Loop through Sell Sword")
  expect headlines(tab) == ["+5 Gold a round, without limit"] and tab.count(css(".step")) == 11
  expect tab.is_visible("In this order, a player needs 75 Gold to start with.")
  expect tab.texts(css(".fixes p")).has("Give 75 Gold, not 80.")
  tab.click("Replay in the tally")
  expect totals(tab)[0] == "Gold 75 80 +5" and tab.texts(css(".outcome b")) == ["Free profit."]
  tab.back()
  finish_search(tab)
  tab.click("Apply to Sell Sword")
  expect headlines(tab).is_empty()
  expect tab.is_visible("No loop leaves a player richer for free, at any length.")
  expect not tab.has_text(css(".found"), "closing one may reveal another")
  tab.click("Income")
  finish_search(tab)
  expect tab.texts(css(".figure")) == ["0", "0", "0"]
}
