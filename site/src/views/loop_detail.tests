// The open loop: its replay, its ring and its notes.
import test_tabs { css, open_tab }
import ../reading { finish_search, headlines, open_game, totals }
import ../rules/games
import ../rules/helpers { economy_of, gold, once, ore, trade }

with test_tabs

test "a loop's replay gives the same figures in the tally" {
  tab = open_tab("/?view=loops")
  finish_search(tab)
  tab.click(css(".loop:last-child"))
  expect tab.texts(css(".step"))
    == ["8 × Buy fair tickets", "4 × Prize booth", "2 × Buy a sack of gold"]
  expect tab.is_visible("In this order, a player needs 720 Gold to start with.")
  expect tab.count(css(".alert")) == 0
  tab.click("Replay in the tally")
  expect totals(tab) == ["Gold 720 1,000 +280", "Fair ticket 16 16 0", "Gems 20 20 0"]
  expect tab.texts(css(".outcome b")) == ["Free profit."]
}

test "the ring carries each item from its maker to its spender" {
  tab = open_tab("/?view=loops")
  finish_search(tab)
  expect tab.texts(css(".station-name"))
    == ["Buy jars", "Buy moonleaf", "Brew an elixir", "Sell an elixir"]
  expect tab.texts(css("figcaption")) == ["+30 Gold"]
  expect tab.texts(css(".passage text")) == ["🫙", "🌿", "🧪", "🪙", "🪙"]
  expect List.filled_by(5, i => tab.attribute(css("g:nth-of-type({i + 1})"), "aria-label") else "")
    == [
      "Jar from step 1 to step 3",
      "Moonleaf from step 2 to step 3",
      "Elixir from step 3 to step 4",
      "Gold from step 4 to step 1",
      "Gold from step 4 to step 2",
    ]
}

test "a slow loop gives its days, and says when it shares its limit" {
  game = economy_of([
    trade(1, [(gold, 1)], [(ore, 1)], limit: 2),
    trade(2, [(ore, 5)], [(gold, 20)]),
    trade(3, [(ore, 1)], [(gold, 2)]),
  ])
  tab = open_game(game, "/?view=loops")
  expect headlines(tab) == ["+15 Gold every 3 days", "+2 Gold a day"]
  expect tab.is_visible("Other loops share the limit on Trade 1, so their gains may not add up.")
}

test "daily limits stretch a once-only loop over days, and loops that share its batch say so" {
  set_time_limit(120s)
  game = economy_of([
    once(trade(1, [(gold, 10)], [(ore, 100)])),
    trade(2, [(ore, 1)], [(gold, 5)], limit: 2),
    trade(3, [(ore, 50)], [(gold, 20)]),
  ])
  tab = open_game(game, "/?view=loops")
  expect headlines(tab) == ["+490 Gold over 50 days, once only", "+30 Gold in all, once only"]
  expect tab.has_text(css(".smallest"), "1 × Trade 1 and 3 × Trade 2, for +5 Gold and +97 Ore.")
  expect tab.has_text(css(".smallest"), "It takes 2 days.")
  expect tab.has_text(css(".detail .alert"), "Other loops share the limit on Trade 1,")
}

test "a recipe whose ingredients were left out is free profit, until it's a limited reward" {
  tab = open_game(economy_of([trade(1, [(ore, 1)], [(gold, 60)])]), "/?item=1")
  tab.click("Add a way to get Ore")
  tab.click("Save")
  tab.click("Free profit")
  expect headlines(tab) == ["+1 Ore a round, without limit"]
  expect tab.has_text(css(".alert"), "Give it a price, or make it a reward")
  expect tab.attribute(css(".passage"), "aria-label") == "Ore from step 1 to step 1"
  tab.click("Replay in the tally")
  tab.click("Follow Trade 1")
  expect tab.texts(css(".outcome b")) == ["Free profit."]

  tab.click("Free profit")
  tab.click("Edit Craft Ore")
  tab.click("Reward")
  tab.click("Save")
  expect headlines(tab).is_empty() and not tab.is_visible("No free profit found")
  tab.click("Edit Craft Ore")
  tab.type("Daily limit, in batches", "1")
  tab.click("Save")
  expect headlines(tab).is_empty() and tab.is_visible("No free profit found")
}

test "a once-only trade that costs nothing is a loop, and isn't told to get a daily limit" {
  tab = open_game(economy_of([once(trade(1, [], [(gold, 50)]))]), "/?view=loops")
  expect headlines(tab) == ["+50 Gold in all, once only"]
  expect tab.has_text(css(".detail .alert"), "or make it a reward if it's meant to be free.")
}

test "the open loop stays open when one of its prices is edited" {
  set_time_limit(120s)
  tab = open_game(games.every_limit_game(), "/?view=loops")
  tab.click(css(".loop b", text: "+6 Gold a day"))
  tab.click("Edit Sell bar")
  tab.type("Count gained 1", "15")
  tab.click("Save")
  finish_search(tab)
  expect tab.texts(css(".detail h2")) == ["+10 Gold a day"]
  expect tab.texts(css(".loop[aria-pressed=true] > *"))
    == ["+10 Gold a day", "Buy ore → Smelt → Sell bar", "Uses the update"]
  expect tab.texts(css(".fixes p"))
    == ["Charge 15 Gold, not 10.", "Charge 2 Ore, not 1.", "Give 10 Gold, not 15."]
}

test "a loop that was found before a change can't be fixed or replayed until it's found again" {
  tab = open_tab("/?view=loops")
  finish_search(tab)
  tab.click("Economy")
  tab.click("Mark the update as shipped")
  expect tab.is_disabled("Apply to Buy jars") and tab.is_disabled("Replay in the tally")
  finish_search(tab)
  expect tab.is_enabled("Apply to Buy jars") and tab.is_enabled("Replay in the tally")
}
