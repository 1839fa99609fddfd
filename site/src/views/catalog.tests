import test_tabs { css, open_tab, wait }
import ../reading { open_game }
import ../rules/games
import ../rules/helpers { add }

with test_tabs

test "the table has every exchange, and is searched by ingredient" {
  tab = open_tab("/")
  tab.click("Exchanges")
  expect tab.count(css("tbody .pencil")) == 20
  tab.type(css("input[type=search]"), "feather")
  wait(1s)
  expect tab.texts(css("td:nth-child(3) a")) == ["20 Energy", "1 Sword"]
  expect tab.texts(css("td:nth-child(4) a")) == ["2 Griffin feather", "1 Sword"]
  expect tab.texts(css("td:not(:has(a, button))")) == ["Griffin hunt", "Reward", "1", "New"]
}

test "a shop price that's entered here appears as it was typed" {
  tab = open_tab("/?view=exchanges")
  tab.click("New exchange")
  tab.click(css(".segmented button", text: "Shop"))
  tab.click("New in this update")
  tab.type("Item paid 1", "Iron bar")
  tab.type("Item gained 1", "Gold")
  tab.type("Count gained 1", "1200")
  tab.click("Save")
  expect tab.texts(css("tr:last-child td"))[..4]
    == ["Sell Iron bar", "Shop", "1 Iron bar", "1,200 Gold"]
  expect tab.texts(css("tr:last-child .badge")) == ["Live"]
}

test "once only stands in place of a limit, sorts below any, and can be searched for" {
  var game = games.starter_game()
  add(edit game, "Ad", [], [(2, "Gems")], limit: 10)
  add(edit game, "Chest", [], [(1, "Gems")], limit: 2)
  tab = open_game(game, "/?view=exchanges")
  tab.click(css("th button", text: "Daily limit"))
  expect tab.texts(css("td:nth-child(5)")) == ["Once only", "1", "2", "10"]
  tab.type(css("input[type=search]"), "once")
  wait(1s)
  expect tab.texts(css("td:first-child")) == ["Starter pack"]
}
