import test_tabs { css, open_tab }

with test_tabs

test "the sample's dead ends are flagged in the explorer, and listed with their exchanges" {
  tab = open_tab("/")
  expect tab.texts(css(".rail a:has(.flag)"))
    == ["Dragon scale", "Dragon shield", "Griffin feather"]
  tab.click("Dead ends")
  expect tab.has_text(css("main > header"), "enter it as a free reward with a limit of 1.")
  expect tab.texts(css(".no_source h3")) == ["Dragon scale"]
  expect tab.texts(css(".blocked h3")) == ["Dragon shield"]
  expect tab.texts(css(".no_use h3")) == ["Griffin feather"]
  expect tab.texts(css(".reason")) == [
    "Needed for Forge a dragon shield",
    "Comes from Forge a dragon shield",
    "Comes from Griffin hunt",
  ]
}

test "a source for the scales unblocks the shield too" {
  tab = open_tab("/?view=dead_ends")
  tab.click("Add a source for Dragon scale")
  tab.click("Reward")
  tab.click("Save")
  expect tab.texts(css("h3")) == ["Griffin feather"] and tab.texts(css("nav .mild")) == ["1"]
  tab.click("Add a use for Griffin feather")
  tab.click("Save")
  tab.click("Explore")
  expect tab.is_visible("Every item has a source and a use")
}

test "salvaging a shield for its scales doesn't hide that nothing drops any" {
  tab = open_tab("/?view=dead_ends")
  tab.click("Add a source for Dragon scale")
  tab.type("Item paid 1", "Dragon shield")
  tab.click("Save")
  expect tab.texts(css(".blocked h3")) == ["Dragon scale", "Dragon shield"]
}
