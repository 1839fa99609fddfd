import json
import test_tabs { BrowserTab, css, open_tab }
import ../reading { open_game, totals }
import ../rules/economy { Economy }
import ../rules/games
import ../rules/helpers { add, economy_of, free_reward, gold, ore, times, trade }
import ../rules/trail { Trail }

with test_tabs

fn set_batches(tab: BrowserTab, name: Str, typed: Str) {
  tab.type("Batches of {name}", typed)
  tab.press("enter")
}

fn outcome(tab: BrowserTab) -> List<Text> { tab.texts(css(".outcome p")) }

test "swords look like a profit until their firewood is paid for" {
  tab = open_tab("/")
  tab.click("Follow Buy ore")
  expect tab.texts(css("h1")) == ["Iron ore"]
  for name in ["Smelt iron", "Forge a sword", "Sell a sword"] { tab.click("Follow {name}") }
  set_batches(tab, "Buy ore", "6")
  set_batches(tab, "Smelt iron", "10")
  set_batches(tab, "Forge a sword", "5")
  set_batches(tab, "Sell a sword", "5")
  expect totals(tab) == [
    "Gold 240 300 +60", "Iron ore 30 30 0", "Firewood 15 0 −15", "Iron bar 10 10 0", "Sword 5 5 0",
  ]
  expect outcome(tab) == ["Not free. The player is down 15 Firewood."]
  expect tab.is_visible("In this order, a player needs 240 Gold and 15 Firewood to start with.")

  tab.click("Follow Buy firewood")
  set_batches(tab, "Buy firewood", "8")
  expect outcome(tab) == ["Not free. The player is down 36 Gold."]
}

test "a profit past a daily limit is said to take more days" {
  tab = open_tab("/")
  tab.click("Follow Buy jars")
  tab.click("Follow Recycle jars")
  set_batches(tab, "Buy jars", "4")
  set_batches(tab, "Recycle jars", "6")
  expect outcome(tab) == ["Free profit. More of something, and less of nothing."]
  tab.click("Follow Buy jars")
  tab.click("Follow Recycle jars")
  expect totals(tab) == ["Gold 75 77 +2", "Jar 14 15 +1"]
  expect outcome(tab)[1] == "This takes 2 days. Recycle jars is limited to 6 a day."
}

test "past a once-only exchange's batch, the tally names it and gives no number of days" {
  set_time_limit(120s)
  tab = open_game(games.starter_game(), "/")
  for name in ["Starter pack", "Login", "Login", "Login"] { tab.click("Follow {name}") }
  expect totals(tab) == ["Gold 0 5,300 +5,300", "Pick 0 1 +1"]
  expect outcome(tab)[1..] == ["This takes 3 days. Login is limited to 1 a day."]
  tab.click("Follow Starter pack")
  expect totals(tab) == ["Gold 0 10,300 +10,300", "Pick 0 2 +2"]
  expect outcome(tab)[1..] == ["No player can do Starter pack more than once."]
  tab.resize(360, 740)
  expect tab.texts(css(".strip b")) == ["No player can do Starter pack more than once."]
}

test "a once-only offer that's followed twice is not possible, and not free profit" {
  set_time_limit(120s)
  var game = Economy()
  add(edit game, "Key offer", [(10, "Gold")], [(1, "Key")], is_once_only: true)
  add(edit game, "Chest", [(2, "Key")], [(500, "Gold")])
  tab = open_game(game, "/")
  for name in ["Key offer", "Key offer", "Chest"] { tab.click("Follow {name}") }
  expect totals(tab) == ["Gold 20 500 +480", "Key 2 2 0"]
  expect outcome(tab) == ["Not possible.", "No player can do Key offer more than once."]
  set_batches(tab, "Key offer", "1")
  expect totals(tab) == ["Gold 10 500 +490", "Key 2 1 −1"]
  expect outcome(tab) == ["Not free. The player is down 1 Key."]
  set_batches(tab, "Key offer", "2")
  tab.click("Edit Key offer")
  tab.click("Once only")
  tab.click("Save")
  expect outcome(tab) == ["Free profit. More of something, and less of nothing."]
}

test "a starter pack puts a player ahead once, and is not possible twice" {
  var game = Economy()
  add(edit game, "Starter pack", [], [(5000, "Gold")], is_once_only: true)
  tab = open_game(game, "/")
  tab.click("Follow Starter pack")
  expect outcome(tab) == ["Ahead, thanks to rewards that cost nothing."]
  tab.click("Follow Starter pack")
  expect totals(tab) == ["Gold 0 10,000 +10,000"]
  expect outcome(tab) == ["Not possible.", "No player can do Starter pack more than once."]
}

test "each once-only exchange that's overdone is named, and no other" {
  var game = games.starter_game()
  for name in ["Prologue", "Finale"] {
    add(edit game, name, [], [(10, "Gold")], is_once_only: true)
  }

  tab = open_game(game, "/")
  for name in ["Starter pack", "Prologue", "Finale", "Finale"] { tab.click("Follow {name}") }
  set_batches(tab, "Starter pack", "7")
  expect outcome(tab)[1..] == ["No player can do Starter pack or Finale more than once."]
}

test "a long name that's overdone fits a phone" {
  set_time_limit(120s)
  var game = games.starter_game()
  name = "W".repeat(60)
  add(edit game, name, [], [(10, "Gold")], is_once_only: true)
  tab = open_game(game, "/")
  for _ in 0..2 { tab.click("Follow {name}") }
  tab.resize(360, 740)
  expect not tab.overflows_horizontally(css("html"))
}

test "a free reward isn't called free profit, and leaves its item in the center" {
  tab = open_tab("/")
  tab.click("Center Energy")
  tab.click("Follow Daily login")
  expect outcome(tab) == ["Ahead, thanks to rewards that cost nothing."]
  expect tab.texts(css("h1")) == ["Energy"]
}

test "a round trip is even, and a reward doesn't make up for a loss of something else" {
  game = economy_of([
    trade(1, [(gold, 4)], [(ore, 1)]),
    trade(2, [(ore, 1)], [(gold, 4)]),
    free_reward(3, [(gold, 3)]),
  ])
  tab = open_game(game, "/")
  tab.click("Follow Trade 1")
  tab.click("Follow Trade 2")
  expect outcome(tab) == ["Even. Nothing is gained or lost."]
  tab.click("Follow Trade 3")
  tab.click("Follow Trade 1")
  expect outcome(tab) == ["Not free. The player is down 1 Gold."]
}

test "only a whole number of batches is taken" {
  tab = open_tab("/")
  tab.click("Follow Buy ore")
  for typed in ["1.5", "0", "-2", "", "1000000001"] {
    set_batches(tab, "Buy ore", typed)
    expect totals(tab) == ["Gold 40 0 −40", "Iron ore 0 5 +5"]
  }
}

test "a total is exact when it's too large for a browser's own numbers" {
  tab = open_game(economy_of([trade(1, [(gold, 9_999_999)], [(gold, 9_999_997)])]), "/")
  tab.click("Follow Trade 1")
  set_batches(tab, "Trade 1", "999999999")
  expect totals(tab) == ["Gold 9,999,998,990,000,001 9,999,996,990,000,003 −1,999,999,998"]
}

test "the order of the steps decides what a player has to start with" {
  set_time_limit(120s)
  tab = open_tab("/")
  tab.click("Follow Daily login")
  tab.click("Follow Buy ore")
  expect tab.is_visible("In this order, a player needs nothing to start with.")
  tab.focus(css(".stops li:first-child > button"))
  for key in ["space", "down", "space"] { tab.press(key) }
  expect tab.texts(css(".stop > span")) == ["Buy ore", "Daily login"]
  expect tab.is_visible("In this order, a player needs 40 Gold to start with.")
}

test "a tally can be shortened, cleared and brought back, and outlasts a reload" {
  tab = open_tab("/")
  tab.click("Follow Buy ore")
  tab.click("Follow Smelt iron")
  tab.click("Remove Buy ore")
  tab.click("Clear")
  expect totals(tab).is_empty()
  tab.click("Undo")
  tab.click("Undo")
  tab.click("Redo")
  tab.reload()
  expect totals(tab) == ["Iron ore 3 0 −3", "Firewood 1 0 −1", "Iron bar 0 1 +1"]
}

test "two tabs add to one tally, and neither can undo the other's step" {
  (first, second) = (open_tab("/"), open_tab("/"))
  first.click("Follow Buy ore")
  second.click("Follow Buy jars")
  expect totals(first) == ["Gold 55 0 −55", "Iron ore 0 5 +5", "Jar 0 3 +3"]
  expect first.is_disabled("Undo") and not second.is_disabled("Undo")
}

test "the totals fit beside the item" {
  set_time_limit(120s)
  tab = open_tab("/")
  for name in ["Buy ore", "Smelt iron", "Forge a dragon shield"] { tab.click("Follow {name}") }
  expect totals(tab).size == 6 and not tab.overflows_horizontally(css(".totals"))
}

test "a full tally refuses another step, but takes another batch of its last" {
  set_time_limit(5m)
  var game = Economy()
  add(edit game, "Buy", [(10, "Gold")], [(1, "Ore")])
  add(edit game, "Sell", [(1, "Ore")], [(8, "Gold")])
  full = Trail.of(List.filled_by(500, at => times(1, game.exchanges[at % 2])))
  tab = open_tab("/")
  tab.store(:local, "gold-project", json.encode(project.Project { economy: game, trail: full }))
  tab.click("Follow Buy")
  expect tab.is_visible("The tally is full. Remove a step, or clear it.")
  expect tab.texts(css("h1")) == ["Gold"]
  expect totals(tab) == ["Gold 2,500 2,000 −500", "Ore 250 250 0"]
  tab.click("Follow Sell")
  expect tab.count(css(".stop")) == 500
  expect totals(tab) == ["Gold 2,500 2,008 −492", "Ore 251 250 −1"]
}
