import test_tabs { BrowserTab, css, open_tab }
import ../reading { finish_search, headlines, open_game, totals }
import ../rules/crafting
import ../rules/economy_file
import ../rules/exchange { Amount, Exchange }
import ../rules/games
import ../rules/helpers { add, ore, trade }
import ../rules/markets

with test_tabs

fn figures(tab: BrowserTab) -> List<Text> {
  finish_search(tab)
  tab.texts(css(".figure"))
}

// Each line of the breakdown, as its exchange, batches, change, limit and mark.
fn lines(tab: BrowserTab) -> List<Text> {
  finish_search(tab)
  tab.texts(css(".breakdown td"))
    .filter(text => not text.is_empty())
    .chunks(5)
    .map(row => row.join(" | "))
}

fn choose(tab: BrowserTab, name: Str) {
  tab.type("Choose an item", name)
  tab.press("enter")
}

fn show_without_update(tab: BrowserTab) { tab.click(css("[role=tab]", text: "Without the update")) }

test "the sample's gold is without limit by the elixir loop, and 765 without the update" {
  tab = open_tab("/")
  tab.click(css("nav a", text: "Income"))
  expect tab.value("Choose an item") == "Gold" and figures(tab) == ["without limit", "765"]
  expect tab.has_text(css("main"), "left out whole")
  expect tab.texts(css(".step"))
    == ["2 × Buy jars", "3 × Buy moonleaf", "6 × Brew an elixir", "6 × Sell an elixir"]
  show_without_update(tab)
  expect lines(tab) == [
    "Buy a sack of gold | 1 | +500 | None | Live",
    "Sell a sword | 2 | +120 | None | Live",
    "Daily login | 1 | +100 | 1 a day At its limit | Live",
    "Clear the old mine | 3 | +75 | None | Live",
    "Recycle jars | 6 | +66 | 6 a day At its limit | Live",
    "Buy firewood | 3 | −36 | None | Live",
    "Buy jars | 4 | −60 | None | Live",
    "Watch an ad | 5 | 0 | 5 a day At its limit | Live",
    "Smelt iron | 4 | 0 | None | Live",
    "Forge a sword | 2 | 0 | None | Live",
  ]
}

test "any item can be chosen, here or from the explorer, and each has its own address" {
  set_time_limit(120s)
  tab = open_tab("/")
  tab.click("Center Gems")
  tab.click("Income of Gems")
  expect figures(tab) == ["30", "10", "+20"]
  show_without_update(tab)
  expect lines(tab) == ["Watch an ad | 5 | +10 | 5 a day At its limit | Live"]
  choose(tab, "griffin")
  expect figures(tab) == ["2", "0", "+2"] and lines(tab).is_empty()
  tab.type("Choose an item", "dragon")
  tab.click(css("[role=option]", text: "Dragon shield"))
  tab.reload()
  expect tab.value("Choose an item") == "Dragon shield" and figures(tab) == ["0", "0", "0"]
  tab.back()
  expect tab.value("Choose an item") == "Griffin feather" and figures(tab) == ["2", "0", "+2"]
}

test "the figures follow a fix and its Undo" {
  set_time_limit(120s)
  tab = open_tab("/?view=loops")
  finish_search(tab)
  tab.click("Apply to Sell an elixir")
  tab.click("Income")
  expect figures(tab) == ["1,045", "765", "+280"]
  choose(tab, "Gems")
  expect figures(tab) == ["20.9", "10", "+10.9"]
  choose(tab, "Gold")
  tab.click("Undo")
  expect figures(tab) == ["without limit", "765"]
}

test "no old figure or breakdown stands while a new one is worked out" {
  set_time_limit(120s)
  tab = open_game(crafting.sword_game(sales: 3), "/?view=income")
  expect figures(tab) == ["15", "15", "0"]
  tab.click("Edit Sell Sword")
  tab.type("Count gained 1", "75")
  tab.click("Save")
  expect tab.count(css(".figure, .breakdown")) == 0
  expect figures(tab) == ["0", "0", "0"]
  tab.click("Undo")
  expect figures(tab) == ["15", "15", "0"]
  choose(tab, "Ore")
  expect tab.count(css(".figure, .breakdown")) == 0
  expect figures(tab) == ["1.5", "1.5", "0"]

  tab.add_file("shield.json", "application/json", economy_file.write(crafting.shield_game()).bytes)
  tab.type("Open a file", "shield.json")
  tab.click("Replace")
  choose(tab, "Gold")
  expect figures(tab) == ["without limit", "15"]
}

test "login energy that makes a fortune is no loop, but shows in the income" {
  // A limit that's almost reached changes nothing.
  (limit, limit_text): (Amount?, Text) = each((none, "None"), (34, "34 a day"))
  var game = Economy()
  add(edit game, "Login", [], [(100, "Energy")], limit: 1)
  add(edit game, "Buy Ore", [(10, "Gold")], [(1, "Ore")], limit: limit)
  add(edit game, "Make Ring", [(1, "Ore"), (3, "Energy")], [(1, "Ring")], is_new: true)
  add(edit game, "Sell Ring", [(1, "Ring")], [(5000, "Gold")], is_new: true)
  tab = open_game(game, "/?view=loops")
  expect tab.is_visible("No free profit found")
  tab.click("Income")
  expect figures(tab) == ["166,333.33", "0", "+166,333.33"]
  expect lines(tab) == [
    "Sell Ring | 33.33 | +166,666.66 | None | New",
    "Buy Ore | 33.33 | −333.33 | {limit_text} | Live",
    "Login | 1 | 0 | 1 a day At its limit | Live",
    "Make Ring | 33.33 | 0 | None | New",
  ]
  expect tab.is_visible("A fraction of a batch is an average over several days.")
}

test "an income sells the by-product that each loop leaves over" {
  var game = Economy()
  add(edit game, "Buy a chest", [(100, "Gold")], [(1, "Sword"), (1, "Ruby")], limit: 5)
  add(edit game, "Sell Sword", [(1, "Sword")], [(101, "Gold")])
  add(edit game, "Sell Ruby", [(1, "Ruby")], [(500, "Gold")])
  tab = open_game(game, "/?view=loops")
  expect headlines(tab) == ["+5 Gold and +5 Ruby a day", "+2,000 Gold and +5 Sword a day"]
  tab.click("Income")
  expect figures(tab) == ["2,505", "2,505", "0"]
}

test "a free reward with no limit makes a round to replay, until it's given one" {
  set_time_limit(120s)
  var game = Economy()
  add(edit game, "Buy gold", [(10, "Gems")], [(500, "Gold")])
  add(edit game, "Watch an ad", [], [(5, "Gems")])
  tab = open_game(game, "/?view=income&item=1")
  expect figures(tab) == ["without limit", "without limit"]
  expect tab.texts(css(".step")) == ["2 × Watch an ad", "1 × Buy gold"]
  tab.click("Replay in the tally")
  expect totals(tab) == ["Gems 10 10 0", "Gold 0 500 +500"]
  tab.back()
  finish_search(tab)
  tab.click("Edit Watch an ad")
  tab.type("Daily limit, in batches", "5")
  tab.click("Save")
  expect figures(tab) == ["1,250", "1,250", "0"]
  choose(tab, "Gems")
  expect figures(tab) == ["25", "25", "0"]
}

test "200 tiers that break even add nothing to the daily reward" {
  set_time_limit(120s)
  tab = open_game(crafting.tiers(200), "/?view=income")
  expect figures(tab) == ["100", "100", "0"]
  expect lines(tab) == ["Daily login | 1 | +100 | 1 a day At its limit | Live"]
}

test "a round that doesn't fit in the tally is given, but can't be replayed" {
  tab = open_game(games.too_large_to_replay(), "/?view=income")
  expect tab.texts(css(".step"))[2] == "999,999,900,000,000,000,000 × Trade 3"
  expect tab.is_visible("It's too large to replay in the tally.")
  expect not tab.is_visible("Replay in the tally")
}

test "an income that can't be settled has no figure" {
  set_time_limit(300s)
  var game = markets.tangled()
  game.put_exchange(trade(500, [], [(ore, 5)], limit: 1))
  tab = open_game(game, "/?view=income&item=0")
  expect figures(tab) == List.filled(2, "Couldn't be settled")
}

test "with no currency it starts on the first item, and with no items it says what to enter" {
  var game = Economy()
  tab = open_game(game, "/?view=income")
  expect tab.has_text(css(".empty"), "First enter a recipe, a shop price or a reward.")
  add(edit game, "Forage", [], [(2, "Berry"), (1, "Nut")], limit: 3)
  other = open_game(game, "/?view=income")
  expect other.value("Choose an item") == "Berry" and figures(other) == ["6", "6", "0"]
}

const once_note = "Once-only exchanges are left out of both figures and their breakdowns."

test "a starter pack is left out, and the screen says so" {
  tab = open_game(games.starter_game(), "/?view=income")
  expect figures(tab) == ["100", "100", "0"] and tab.is_visible(once_note)
  expect lines(tab) == ["Login | 1 | +100 | 1 a day At its limit | Live"]
  choose(tab, "Pick")
  expect figures(tab) == ["0", "0", "0"]
  expect tab.is_visible(
    "No repeatable exchanges leave a player with more Pick and less of nothing."
  )
}

test "starting gold is no income in a game that only loses it" {
  var game = Economy()
  add(edit game, "Buy Ore", [(10, "Gold")], [(1, "Ore")])
  add(edit game, "Sell Ore", [(1, "Ore")], [(4, "Gold")])
  add(edit game, "Starting gold", [], [(50, "Gold")], is_once_only: true)
  expect figures(open_game(game, "/?view=income")) == ["0", "0", "0"]
}

test "a welcome offer stops counting once it's ticked, and comes back as new if it's unticked" {
  set_time_limit(120s)
  var game = Economy()
  add(edit game, "Watch an ad", [], [(2, "Gems")], limit: 5)
  add(edit game, "Sack", [(10, "Gems")], [(500, "Gold")])
  add(edit game, "Welcome offer", [(10, "Gems")], [(2000, "Gold")], limit: 1)
  game.put_exchange(Exchange { ..game.exchanges[2], kind: :shop })
  tab = open_game(game, "/?view=income&item=1")
  expect figures(tab) == ["2,000", "2,000", "0"] and not tab.is_visible(once_note)
  tab.click("Edit Welcome offer")
  tab.click("Once only")
  tab.click("Save")
  expect figures(tab) == ["500", "500", "0"]
  expect lines(tab)
    == ["Sack | 1 | +500 | None | Live", "Watch an ad | 5 | 0 | 5 a day At its limit | Live"]

  tab.click("Exchanges")
  expect tab.texts(css("tr:last-child td"))[4..6] == ["Once only", "Live"]
  tab.click("Edit Welcome offer")
  tab.click("Once only")
  tab.type("Daily limit, in batches", "1")
  expect tab.is_checked("New in this update")
  tab.click("Save")
  tab.click("Income")
  expect figures(tab) == ["2,000", "500", "+1,500"]
}

test "the sample's gold falls to 506 if its login is once only, and one Undo brings back 765" {
  set_time_limit(120s)
  tab = open_tab("/?view=income")
  finish_search(tab)
  show_without_update(tab)
  tab.click("Edit Daily login")
  tab.click("Once only")
  tab.click("Save")
  expect figures(tab) == ["without limit", "506"]
  expect lines(tab) == [
    "Buy a sack of gold | 1 | +500 | None | Live",
    "Recycle jars | 6 | +66 | 6 a day At its limit | Live",
    "Buy jars | 4 | −60 | None | Live",
    "Watch an ad | 5 | 0 | 5 a day At its limit | Live",
  ]
  tab.click("Undo")
  expect figures(tab) == ["without limit", "765"]
  expect lines(tab).has("Daily login | 1 | +100 | 1 a day At its limit | Live")
}
