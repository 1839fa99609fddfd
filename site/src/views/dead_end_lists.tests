import test_tabs { css, open_tab }
import ../reading { open_game }
import ../rules/economy { Economy, Item }
import ../rules/helpers { add }

with test_tabs

test "the sample's dead ends are flagged in the explorer, and listed with their exchanges" {
  tab = open_tab("/")
  expect tab.texts(css(".rail a:has(.flag)"))
    == ["Dragon scale", "Dragon shield", "Griffin feather"]
  tab.click("Dead ends")
  expect tab.has_text(css("main > header"), "enter it as a free reward, and tick “Once only”.")
  expect tab.texts(css(".no_source h3")) == ["Dragon scale"]
  expect tab.texts(css(".blocked h3")) == ["Dragon shield"]
  expect tab.texts(css(".no_use h3")) == ["Griffin feather"]
  expect tab.texts(css(".reason")) == [
    "Needed for Forge a dragon shield",
    "Comes from Forge a dragon shield",
    "Comes from Griffin hunt",
  ]
}

test "a source for the scales unblocks the shield too" {
  tab = open_tab("/?view=dead_ends")
  tab.click("Add a source for Dragon scale")
  tab.click("Reward")
  tab.click("Save")
  expect tab.texts(css("h3")) == ["Griffin feather"] and tab.texts(css("nav .mild")) == ["1"]
  tab.click("Add a use for Griffin feather")
  tab.click("Save")
  tab.click("Explore")
  expect tab.is_visible("Every item has a source and a use")
}

test "salvaging a shield for its scales doesn't hide that nothing drops any" {
  tab = open_tab("/?view=dead_ends")
  tab.click("Add a source for Dragon scale")
  tab.type("Item paid 1", "Dragon shield")
  tab.click("Save")
  expect tab.texts(css(".blocked h3")) == ["Dragon scale", "Dragon shield"]
}

test "a once-only reward unblocks what it leads to, however little it gives" {
  var game = Economy()
  add(edit game, "Buy Ore", [(10, "Gold")], [(1, "Ore")])
  add(edit game, "Sell Ore", [(1, "Ore")], [(4, "Gold")])
  tab = open_game(game, "/?view=dead_ends")
  expect tab.texts(css(".blocked h3")) == ["Gold", "Ore"]
  tab.click("Add a source for Gold")
  tab.click("Reward")
  tab.type("Count gained 1", each("50", "1"))
  tab.click("Once only")
  tab.click("Save")
  expect tab.count(css("h3")) == 0
}

test "an item that no exchange names is one dead end, with no source and no use" {
  var game = Economy()
  add(edit game, "Login", [], [(100, "Gold")], limit: 1)
  add(edit game, "Tax", [(10, "Gold")], [])
  game.put_item(Item { id: game.unused_item_id(), name: "Rope" })
  tab = open_game(game, "/")
  expect tab.texts(css(".summary a")) == ["No free profit at any length", "1 item is a dead end"]
  tab.click("Dead ends")
  for list in [".no_source", ".no_use"] {
    expect tab.texts(css("{list} :is(h3, .reason)")) == ["Rope", "It isn't part of any exchange."]
  }

  expect tab.texts(css(".blocked > :not(hgroup)")) == ["There are none."]
}
