import test_tabs { BrowserTab, css, open_tab }
import unicode
import ../reading { finish_search, headlines, open_game, totals }
import ../rules/economy { Economy }
import ../rules/exchange { ItemId }

with test_tabs

fn enter_line(tab: BrowserTab, line: Str, count: Str, item: Str) {
  tab.type("Item {line}", item)
  tab.press("tab")
  tab.type("Count {line}", count)
}

test "a new recipe opens a loop, and a side ingredient closes it again" {
  tab = open_tab("/")
  tab.click("Center Sword")
  tab.click("Add a way to get Sword")
  enter_line(tab, "paid 1", "5", "iron ore")
  tab.type("Daily limit, in batches", "3")
  tab.click("Save")
  expect tab.texts(css(".sources h3")) == ["Forge a sword", "Craft Sword"]
  tab.click("Free profit")
  expect headlines(tab).has("+60 Gold a day")

  tab.click("Explore")
  tab.click("Edit Craft Sword")
  tab.click("Add an item paid")
  expect tab.is_focused("Item paid 2")
  enter_line(tab, "paid 2", "1", "Rune dust")
  expect tab.is_visible("This will be a new item.")
  tab.click("Save")
  expect tab.is_visible("Center Rune dust") and tab.count(css(".sources h3")) == 2
  tab.click("Free profit")
  expect headlines(tab).size == 3
}

test "Enter completes an item's name without sending the form" {
  tab = open_tab("/")
  tab.click("Add a way to get Gold")
  tab.type("Item paid 1", "moon")
  tab.press("enter")
  expect tab.value("Item paid 1") == "Moonleaf"
}

test "a form with a mistake isn't saved, and one that's canceled leaves nothing behind" {
  tab = open_tab("/")
  tab.click("Add a way to spend Gold")
  enter_line(tab, "gained 1", "", "Cake")
  tab.click("Save")
  expect tab.is_visible("Say how many of Cake.")
  for typed in ["0", "1.5", "10000001"] {
    tab.type("Count gained 1", typed)
    tab.click("Save")
  }

  tab.type("Count gained 1", "1")
  tab.type("Daily limit, in batches", "0")
  tab.click("Save")
  tab.click("Cancel")
  expect tab.is_disabled("Undo") and tab.count(css(".rail li")) == 14
  tab.click("Add a way to spend Gold")
  expect tab.value("Item gained 1") == "" and tab.value("Item paid 1") == "Gold"
}

test "removing a line keeps the others' counts" {
  tab = open_tab("/")
  tab.click("Edit Daily login")
  tab.click("Remove item gained 1")
  expect tab.value("Item gained 1") == "Energy" and tab.value("Count gained 1") == "30"
}

test "the tally follows a change of price, a deletion and its undoing" {
  tab = open_tab("/")
  tab.click("Follow Buy ore")
  tab.click("Edit Buy ore")
  tab.type("Count paid 1", "45")
  tab.click("Save")
  expect totals(tab) == ["Gold 45 0 −45", "Iron ore 0 5 +5"]
  tab.click("Follow Clear the old mine")
  tab.click("Edit Buy ore")
  tab.click("Delete")
  expect tab.texts(css(".stop > span")) == ["Clear the old mine"]
  tab.click("Undo")
  expect totals(tab) == ["Gold 45 25 −20", "Iron ore 0 9 +9", "Energy 10 0 −10"]
}

test "an open form keeps another tab's work, and warns if they overlap" {
  (first, second) = (open_tab("/"), open_tab("/"))
  first.click("Edit Buy ore")
  first.type("Count paid 1", "41")
  for name in ["Buy jars", "Buy ore"] {
    expect first.count(css("dialog .alert")) == 0
    second.click("Edit {name}")
    second.type("Count paid 1", "77")
    second.click("Save")
  }

  expect first.has_text(css("dialog .alert"), "Another tab has changed this exchange.")
  first.click("Save")
  expect second.texts(css(".uses .terms > :first-child"))[..3] == ["41 Gold", "12 Gold", "77 Gold"]
}

test "Escape in an item's field doesn't throw away the recipe that's being typed" {
  tab = open_tab("/")
  tab.click("Add a way to get Gold")
  tab.type("Count gained 1", "250")
  tab.type("Item paid 1", "Iron helmet")
  tab.press("escape")
  tab.click("Keep editing")
  expect tab.value("Item paid 1") == "Iron helmet" and tab.value("Count gained 1") == "250"
}

test "Enter doesn't swap an item for one that differs by an accent" {
  tab = open_tab("/")
  tab.click("New item")
  tab.type("Name", "Élixir")
  tab.click("Save")
  tab.click("Add a way to get Élixir")
  tab.type("Item paid 1", "Élixir")
  tab.press("enter")
  expect tab.value("Item paid 1") == "Élixir"
}

test "Enter keeps any item that's been named in full, however alike the others are" {
  set_time_limit(120s)
  names: List<Text> = ["Pâté en croûte", "Pâté", "Pâte", "Pate", "Spate", "Maße", "Massé"]
  var game = Economy()
  for id, name in names { game.put_item(Item { id: ItemId(id), name }) }
  tab = open_game(game, "/?view=exchanges")
  tab.click("New exchange")
  for name in names {
    for typed in [name, unicode.upper(name), unicode.nfd(name)] {
      tab.type("Item paid 1", typed)
      tab.press("enter")
      expect game.item_named(tab.value("Item paid 1"))?.name == name
    }
  }
}

const mark = "New in this update"

// The badge on the listed loop that has this headline.
fn origin_of(tab: BrowserTab, headline: Text) -> Text {
  at = headlines(tab).find(headline) else return "There's no such loop."
  tab.texts(css(".loop .badge"))[at]
}

test "a loop that's opened by raising a live price uses the update, and one Undo takes both back" {
  tab = open_tab("/")
  tab.click("Edit Sell a sword")
  tab.type("Count gained 1", "70")
  is_ticked_before_saving = tab.is_checked(mark)
  tab.click("Save")
  tab.click("Free profit")
  expect origin_of(tab, "+40 Gold a round, without limit") == "Uses the update"
  expect is_ticked_before_saving

  tab.click("Undo")
  tab.click("Explore")
  tab.click("Edit Sell a sword")
  expect tab.value("Count gained 1") == "60" and not tab.is_checked(mark)
}

test "a box that's been set by hand stays as it was set, in that form alone" {
  tab = open_tab("/")
  tab.click("Edit Sell a sword")
  tab.type("Count gained 1", "70")
  tab.click(mark)
  tab.type("Count gained 1", "75")
  expect not tab.is_checked(mark)
  tab.click("Save")
  tab.click("Free profit")
  expect origin_of(tab, "+90 Gold a round, without limit") == "Already live"

  tab.click("Explore")
  tab.click("Edit Sell a sword")
  tab.type("Count gained 1", "76")
  expect tab.is_checked(mark)
  tab.click(mark)
  tab.click(mark)
  tab.type("Count gained 1", "75")
  expect tab.is_checked(mark)
}

test "the box is ticked just while the typing favors the player" {
  set_time_limit(120s)
  tab = open_tab("/")
  for (name, field, better, other) in [
    ("Buy ore", "Count paid 1", "4", "45"),
    ("Buy ore", "Count gained 1", "6", "5"),
    ("Buy ore", "Item paid 1", "Gems", " GOLD"),
    ("Recycle jars", "Daily limit, in batches", "7", "6"),
    ("Recycle jars", "Daily limit, in batches", "", "5"),
    ("Daily login", "Count gained 2", "31", "29"),
  ] {
    tab.click("Edit {name}")
    tab.type("Name", "Renamed")
    expect not tab.is_checked(mark)
    tab.type(field, better)
    expect tab.is_checked(mark)
    tab.type(field, other)
    expect not tab.is_checked(mark)
    tab.press("tab")
    tab.click("Cancel")
  }
}

test "a reward that stops being free is ticked, even while another line is half typed" {
  tab = open_tab("/")
  tab.click("Edit Daily login")
  tab.click("Shop")
  expect tab.is_checked(mark)
  tab.click("Reward")
  tab.type("Count gained 1", "")
  expect not tab.is_checked(mark)
  tab.click("Add an item paid")
  enter_line(tab, "paid 1", "1", "Gold")
  expect tab.is_checked(mark)
}

test "a worse deal or a suggested fix leaves the mark as it was" {
  tab = open_tab("/")
  tab.click("Edit Buy moonleaf")
  tab.type("Count paid 1", "37")
  expect tab.is_checked(mark)
  tab.click("Save")
  tab.click("Free profit")
  finish_search(tab)
  tab.click("Apply to Sell an elixir")
  finish_search(tab)
  tab.click("Apply to Recycle jars")
  tab.click("Explore")
  expect tab.texts(css(".way:has(.badge.primary) h3"))
    == ["Sell an elixir", "Sell a dragon shield", "Buy moonleaf", "Buy fair tickets"]
}

test "a form that would undo another tab's fix is ticked" {
  (tab, other) = (open_tab("/"), open_tab("/"))
  tab.click("Edit Recycle jars")
  other.click("Edit Recycle jars")
  other.type("Count gained 1", "10")
  other.click("Save")
  expect tab.is_checked(mark)
  tab.click("Save")
  tab.click("Free profit")
  expect origin_of(tab, "+6 Gold a day") == "Uses the update"
}

test "Escape asks about the box only if it's been left changed" {
  tab = open_tab("/")
  tab.click("Edit Buy ore")
  tab.click(mark)
  tab.press("escape")
  tab.click("Keep editing")
  tab.click(mark)
  tab.press("escape")
  expect tab.count(css("dialog")) == 0
}

const limit_field = "Daily limit, in batches"

test "any kind of exchange can be once only, which shuts out a limit and isn't marked as new" {
  set_time_limit(120s)
  name = each("Smelt iron", "Refill energy", "Prize booth", "Daily login")
  tab = open_tab("/?view=exchanges")
  tab.click("Economy")
  tab.click("Mark the update as shipped")
  tab.click("Edit {name}")
  tab.click("Once only")
  expect tab.is_disabled(limit_field) and tab.value(limit_field) == "" and not tab.is_checked(mark)
  tab.click("Save")
  tab.reload()
  tab.click("Edit {name}")
  expect tab.is_checked("Once only") and not tab.is_checked(mark)
  tab.click("Once only")
  expect tab.value(limit_field) == "" and tab.is_checked(mark)
  tab.type(limit_field, "1")
  expect tab.is_checked(mark)
}

test "a tick that's taken back leaves the limit, and a tick doesn't excuse a better deal" {
  tab = open_tab("/")
  tab.click("Edit Recycle jars")
  tab.click("Once only")
  tab.click("Once only")
  expect tab.value(limit_field) == "6" and not tab.is_checked(mark)
  tab.click("Once only")
  tab.type("Count gained 1", "12")
  expect tab.is_checked(mark)
}

test "a mistyped limit doesn't stop an exchange from being saved as once only" {
  tab = open_tab("/")
  tab.click("Edit Recycle jars")
  tab.type(limit_field, "once")
  tab.click("Once only")
  tab.click("Save")
  expect tab.count(css("dialog")) == 0
}
