import test_tabs { css, open_tab }
import ../reading { headlines }

with test_tabs

test "a new item needs a name of its own, and is then centered" {
  tab = open_tab("/")
  tab.click("New item")
  expect tab.is_disabled("Save")
  tab.type("Name", " gold ")
  tab.press("enter")
  expect tab.is_visible("Another item has that name.") and tab.is_disabled("Save")
  tab.type("Name", "Gold ring")
  tab.click("Save")
  expect tab.texts(css("h1")) == ["Gold ring"] and tab.attribute(css(".coin"), "data-icon") == "💍"
}

test "a renamed item keeps its exchanges, and a currency moves up the list" {
  tab = open_tab("/")
  tab.click("Center Jar")
  tab.click("Edit Jar")
  tab.type("Name", "Flask")
  tab.type("Icon", "🏺🏺")
  tab.click("It's a currency, so count profits in it")
  tab.click("Save")
  expect tab.texts(css(".sources .item-chip")) == ["15 Gold", "3 Flask"]
  expect tab.texts(css(".rail .name"))[2] == "Flask"
    and tab.attribute(css(".coin"), "data-icon") == "🏺"
}

test "deleting an ingredient asks first, and doesn't make its recipes cheaper" {
  tab = open_tab("/")
  tab.click("Center Firewood")
  tab.click("Edit Firewood")
  tab.click("Delete")
  expect tab.is_visible("This also deletes the 3 exchanges that it's part of.")
  tab.click("Keep it")
  tab.click("Delete")
  tab.click("Delete them all")
  expect tab.texts(css("h1")) == ["Gold"] and tab.count(css(".rail li")) == 13
  tab.click("Free profit")
  expect headlines(tab).size == 3
}

test "a loop's profit is counted in a currency" {
  tab = open_tab("/")
  tab.click("Edit Gold")
  tab.click("It's a currency, so count profits in it")
  tab.click("Save")
  tab.click("Edit Buy a sack of gold")
  tab.type("Count paid 1", "9")
  tab.click("Save")
  tab.click("Free profit")
  expect headlines(tab)[2] == "+2 Gems and +280 Gold a day"
}

test "an open form warns before it replaces an item that another tab has added" {
  (first, second) = (open_tab("/?item=14"), open_tab("/?item=14"))
  first.click("Edit Griffin feather")

  // The new item gets the deleted one's id.
  for target in ["Edit Griffin feather", "Delete", "Delete them all", "New item"] {
    second.click(target)
  }

  second.type("Name", "Ruby")
  second.click("Save")
  expect first.texts(css("dialog .alert"))
    == ["Another tab has changed this item. Saving will replace its “Ruby”."]
}
