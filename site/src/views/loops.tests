import test_tabs { css, open_tab, wait }
import ../reading { are_whole, finish_search, headlines, open_game, totals }
import ../rules/crafting
import ../rules/economy { Economy, Item }
import ../rules/exchange { Amount, Exchange, ItemId }
import ../rules/games
import ../rules/helpers { add, coal, economy_of, free_reward, gold, ingot, once, ore, trade }

with test_tabs

test "the sample's loops are listed with their gains, capped by their limits" {
  tab = open_tab("/")
  tab.click("Free profit")
  expect headlines(tab) == ["+30 Gold a round, without limit", "+6 Gold a day", "+280 Gold a day"]
  expect tab.texts(css(".loop .badge")) == ["Uses the update", "Already live", "Uses the update"]
  expect tab.texts(css("nav .count:not(.mild)")) == ["3"]
  expect tab.count(css(".average, .gifts")) == 0
  expect totals(tab) == ["Gold 138 168 +30", "Jar 6 6 0", "Moonleaf 12 12 0", "Elixir 6 6 0"]
}

test "a loop's replay gives the same figures in the tally" {
  tab = open_tab("/?view=loops")
  finish_search(tab)
  tab.click(css(".loop:last-child"))
  expect tab.texts(css(".step"))
    == ["8 × Buy fair tickets", "4 × Prize booth", "2 × Buy a sack of gold"]
  expect tab.is_visible("In this order, a player needs 720 Gold to start with.")
  expect tab.count(css(".alert")) == 0
  tab.click("Replay in the tally")
  expect totals(tab) == ["Gold 720 1,000 +280", "Fair ticket 16 16 0", "Gems 20 20 0"]
  expect tab.texts(css(".outcome b")) == ["Free profit."]
}

test "the shortest search still lists the sample's three loops" {
  tab = open_tab("/?view=loops")
  tab.type("Longest loop to look for", "2 exchanges")
  expect headlines(tab) == ["+30 Gold a round, without limit", "+6 Gold a day", "+280 Gold a day"]
  expect tab.has_text(css(".found"), "closing one may reveal another")
}

test "a sword's eleven steps are a loop, and its fix brings an all clear at any length" {
  tab = open_game(crafting.sword_game(), "/")
  expect tab.count(css(".way:has(.danger)")) == 5
  tab.click("Loop through Sell Sword")
  expect headlines(tab) == ["+5 Gold a round, without limit"] and tab.count(css(".step")) == 11
  expect tab.is_visible("In this order, a player needs 75 Gold to start with.")
  expect tab.texts(css(".fixes p")).has("Give 75 Gold, not 80.")
  tab.click("Replay in the tally")
  expect totals(tab)[0] == "Gold 75 80 +5" and tab.texts(css(".outcome b")) == ["Free profit."]
  tab.back()
  finish_search(tab)
  tab.click("Apply to Sell Sword")
  expect headlines(tab).is_empty()
  expect tab.is_visible("No loop leaves a player richer for free, at any length.")
  expect not tab.has_text(css(".found"), "closing one may reveal another")
  tab.click("Income")
  finish_search(tab)
  expect tab.texts(css(".figure")) == ["0", "0", "0"]
}

test "two long loops that share seven steps are both listed" {
  tab = open_game(crafting.shield_game(), "/?view=loops")
  expect headlines(tab) == ["+7 Gold a round, without limit", "+15 Gold a day"]
  expect tab.texts(css(".loop .badge")) == ["Uses the update", "Already live"]
  expect tab.count(css(".step")) == 9
}

test "a sound economy gets an all clear at any length" {
  tab = open_game(economy_of([trade(1, [(gold, 2)], [(ore, 1)])]), "/?view=loops")
  expect tab.is_visible("No loop leaves a player richer for free, at any length.")
  tab.click("Explore")
  expect tab.texts(css(".summary a")) == ["No free profit at any length", "5 items are dead ends"]
}

test "a slow loop gives its days, and says when it shares its limit" {
  game = economy_of([
    trade(1, [(gold, 1)], [(ore, 1)], limit: 2),
    trade(2, [(ore, 5)], [(gold, 20)]),
    trade(3, [(ore, 1)], [(gold, 2)]),
  ])
  tab = open_game(game, "/?view=loops")
  expect headlines(tab) == ["+15 Gold every 3 days", "+2 Gold a day"]
  expect tab.is_visible("Other loops share the limit on Trade 1, so their gains may not add up.")
}

test "a search that stops early owns up to it" {
  buys = List.filled_by(8, id => trade(id, [(gold, 1)], [(ore, 1)]))
  sales = List.filled_by(8, id => trade(id + 8, [(ore, 1)], [(gold, 2)]))
  tab = open_game(economy_of(buys + sales), "/?view=loops")
  expect headlines(tab).size == 60
  expect tab.is_visible(
    "There was too much to search. Some loops of more than 1 exchange may be missing."
  )
}

test "the ring carries each item from its maker to its spender" {
  tab = open_tab("/?view=loops")
  finish_search(tab)
  expect tab.texts(css(".station-name"))
    == ["Buy jars", "Buy moonleaf", "Brew an elixir", "Sell an elixir"]
  expect tab.texts(css("figcaption")) == ["+30 Gold"]
  expect tab.texts(css(".passage text")) == ["🫙", "🌿", "🧪", "🪙", "🪙"]
  expect List.filled_by(5, i => tab.attribute(css("g:nth-of-type({i + 1})"), "aria-label") else "")
    == [
      "Jar from step 1 to step 3",
      "Moonleaf from step 2 to step 3",
      "Elixir from step 3 to step 4",
      "Gold from step 4 to step 1",
      "Gold from step 4 to step 2",
    ]
}

test "each of the sample's limited loops has a fix for every step" {
  tab = open_tab("/?view=loops")
  finish_search(tab)
  tab.click(css(".loop:nth-last-child(2)"))
  expect tab.texts(css(".fixes p")) == ["Charge 17 Gold, not 15.", "Give 10 Gold, not 11."]
  tab.click(css(".loop:last-child"))
  expect tab.texts(css(".fixes p"))
    == ["Charge 125 Gold, not 90.", "Charge 6 Fair ticket, not 4.", "Give 360 Gold, not 500."]
}

test "a suggested fix closes its loop, and can be undone" {
  tab = open_tab("/?view=loops")
  finish_search(tab)
  expect tab.texts(css(".fixes p")) == [
    "Charge 30 Gold, not 15.",
    "Charge 46 Gold, not 36.",
    "Charge 3 Moonleaf, not 2.",
    "Give 23 Gold, not 28.",
  ]
  tab.click("Apply to Sell an elixir")
  expect tab.is_visible("Sell an elixir now gives 23 Gold.")
  expect headlines(tab) == ["+6 Gold a day", "+280 Gold a day"]
  tab.click("Undo")
  expect headlines(tab).size == 3

  // Dearer jars close the recycling loop too.
  tab.double_click("Apply to Buy jars")
  expect headlines(tab) == ["+280 Gold a day"]
  tab.click("Apply to Prize booth")
  expect headlines(tab).is_empty() and tab.is_visible("No free profit found")
}

test "the explorer sums up the findings, and marks the exchanges that are in loops" {
  tab = open_tab("/")
  finish_search(tab)
  expect tab.texts(css(".summary a"))
    == ["3 loops make a free profit, 1 without limit", "3 items are dead ends"]
  expect tab.texts(css(".uses .way:has(.danger) h3"))
    == ["Buy jars", "Buy moonleaf", "Buy fair tickets"]
  tab.click("Loop through Recycle jars")
  expect tab.texts(css(".detail h2")) == ["+6 Gold a day"]
}

test "there's no all clear while a loop is too large to replay" {
  tab = open_game(games.too_large_to_replay(), "/")
  tab.click("Some loops couldn't be checked")
  expect tab.has_text(css(".alert"), "Check Trade 1, Trade 2, Trade 3 and Trade 4.")
  expect not tab.is_visible("No free profit found")
}

test "a day's gain that couldn't be settled isn't called the most" {
  buy = trade(1, [(gold, 10_000)], [(ore, 9_999)], limit: 25_000)
  tab = open_game(economy_of([buy, trade(2, [(ore, 9_998)], [(gold, 9_999)])]), "/?view=loops")
  expect headlines(tab) == ["At least +2 Gold a day"]
  expect tab.has_text(css(".detail hgroup"), "it may pay more")
}

test "a loop that was found before a change can't be fixed or replayed until it's found again" {
  tab = open_tab("/?view=loops")
  finish_search(tab)
  tab.click("Economy")
  tab.click("Mark the update as shipped")
  expect tab.is_disabled("Apply to Buy jars") and tab.is_disabled("Replay in the tally")
  finish_search(tab)
  expect tab.is_enabled("Apply to Buy jars") and tab.is_enabled("Replay in the tally")
}

test "a recipe whose ingredients were left out is free profit, until it's a limited reward" {
  tab = open_game(economy_of([trade(1, [(ore, 1)], [(gold, 60)])]), "/?item=1")
  tab.click("Add a way to get Ore")
  tab.click("Save")
  tab.click("Free profit")
  expect headlines(tab) == ["+1 Ore a round, without limit"]
  expect tab.has_text(css(".alert"), "Give it a price, or make it a reward")
  expect tab.attribute(css(".passage"), "aria-label") == "Ore from step 1 to step 1"
  tab.click("Replay in the tally")
  tab.click("Follow Trade 1")
  expect tab.texts(css(".outcome b")) == ["Free profit."]

  tab.click("Free profit")
  tab.click("Edit Craft Ore")
  tab.click("Reward")
  tab.click("Save")
  expect headlines(tab).is_empty() and not tab.is_visible("No free profit found")
  tab.click("Edit Craft Ore")
  tab.type("Daily limit, in batches", "1")
  tab.click("Save")
  expect headlines(tab).is_empty() and tab.is_visible("No free profit found")
}

test "a limited loop gives what a player averages by keeping its leftovers" {
  game =
    economy_of([trade(1, [(gold, 100)], [(ore, 10)]), trade(2, [(ore, 1)], [(gold, 40)], limit: 3)])
  tab = open_game(game, "/?view=loops")
  expect headlines(tab) == ["+20 Gold and +7 Ore a day"]
  expect tab.has_text(css(".loop"), "90 Gold a day")
  expect tab.has_text(css(".detail"), "90 Gold a day")
  expect tab.has_text(css(".detail hgroup"), "carries no leftovers")
}

test "an average is rounded down, and is shown however little it's above the headline" {
  set_time_limit(120s)
  (exchanges, headline, average): (List<Exchange>, Text, Text) = each(
    (
      [trade(1, [(gold, 1)], [(ore, 100)], limit: 1), trade(2, [(ore, 51)], [(gold, 100)])],
      "+99 Gold and +49 Ore a day",
      "195.07",
    ),
    (
      [trade(1, [(gold, 10)], [(ore, 1)], limit: 3), trade(2, [(ore, 5)], [(gold, 200)])],
      "+150 Gold every 2 days",
      "90",
    ),
    (
      [
        trade(1, [(gold, 420)], [(ore, 61)], limit: 465),
        trade(2, [(ore, 60)], [(coal, 95)]),
        trade(3, [(coal, 40)], [(gold, 174)]),
      ],
      "At least +66 Gold every 2 days",
      "63.93",
    ),
    (
      [trade(1, [(gold, 1)], [(ore, 1001)], limit: 1), trade(2, [(ore, 1000)], [(gold, 3)])],
      "+2 Gold and +1 Ore a day",
      "2",
    ),
    (
      [trade(1, [(gold, 1)], [(ore, 1)], limit: 2), trade(2, [(ore, 301)], [(gold, 302)])],
      "+1 Gold every 151 days",
      "under 0.01",
    ),
    // This one is too large for an Int.
    (
      [
        trade(1, [(gold, 1)], [(ore, 10_000_000)], limit: 10_000_000),
        trade(2, [(ore, 1)], [(gold, 10_000_000)]),
      ],
      "At least +9,999,999,999,999,900 Gold a day",
      "999,999,999,999,990,000,000",
    ),
  )
  tab = open_game(economy_of(exchanges), "/?view=loops")
  expect headlines(tab) == [headline]
  expect tab.texts(css(".average strong")) == List.filled(2, "{average} Gold a day")
  expect tab.has_text(css(".detail hgroup"), "no leftovers")
}

test "a free reward with no limit is named, and holds back the all clear on both screens" {
  ad = Exchange { ..free_reward(1, [(ore, 5)]), name: "Watch an ad" }
  tab = open_game(economy_of([ad, trade(2, [(ore, 10)], [(gold, 500)])]), "/?item=1")
  expect tab.texts(css(".summary a"))[..2]
    == ["No loop of any length was found", "1 free reward has no daily limit"]
  expect tab.count(css(".summary .sound")) == 0
  tab.click("Follow Watch an ad")
  expect tab.texts(css(".outcome b")) == ["Ahead,"]

  tab.click("1 free reward has no daily limit")
  expect headlines(tab).is_empty() and tab.texts(css(".gifts .row b")) == ["Watch an ad"]
  expect not tab.is_visible("No free profit found")
  tab.click("Edit Watch an ad")
  tab.type("Daily limit, in batches", "5")
  tab.click("Save")
  finish_search(tab)
  expect tab.count(css(".gifts")) == 0 and tab.is_visible("No free profit found")
  tab.click("Explore")
  expect tab.texts(css(".summary a")) == ["No free profit at any length", "4 items are dead ends"]
}

test "beside any loops, only the rewards with no price and no limit are counted" {
  game = economy_of([
    free_reward(1, [(gold, 5)]),
    Exchange { ..free_reward(2, [(gold, 5)]), daily_limit: 1 },
    Exchange { ..trade(3, [(gold, 5)], [(ore, 1)]), kind: :reward },
    trade(4, [], [(coal, 1)]),
    free_reward(5, [(ingot, 1)]),
  ])
  tab = open_game(game, "/")
  expect tab.texts(css(".summary a"))[..2]
    == ["1 loop makes a free profit, 1 without limit", "2 free rewards have no daily limit"]
  tab.click("Free profit")
  expect headlines(tab) == ["+1 Coal a round, without limit"]
  expect tab.texts(css(".gifts .row b")) == ["Trade 1", "Trade 5"]
}

test "a loop of 30 steps is a numbered list, with its average and smallest round, and fits a phone" {
  set_time_limit(120s)
  tab = open_game(crafting.bundled_chain(14, 26, 100), "/?view=loops")
  tab.resize(360, 740)
  expect headlines(tab) == ["+196 Gold a day"] and tab.count(css(".ring")) == 0
  expect tab.texts(css(".loop .muted")) == ["30 exchanges: Start → … → Buy 14 → Make 14 → Sell"]
  expect tab.texts(css(".average strong")) == List.filled(2, "200 Gold a day")
  expect tab.texts(css(".step"))[27..] == ["14 × Buy 14", "98 × Make 14", "98 × Sell"]
  expect tab.texts(css(".smallest p"))
    == ["These batches, for +14 Gold. A player needs 168 Gold to start with."]
  expect tab.texts(css(".smallest li"))[27..] == ["1 × Buy 14", "7 × Make 14", "7 × Sell"]
  expect tab.count(css(".fixes li")) == 30 and not tab.overflows_horizontally(css("html"))
}

test "a loop through a once-only offer pays once, and holds back the all clear until it's fixed" {
  set_time_limit(120s)
  offer = once(trade(1, [(gold, 10)], [(ore, 100)]))
  tab = open_game(economy_of([offer, trade(2, [(ore, 1)], [(gold, 5)])]), "/?view=loops")
  expect headlines(tab) == ["+490 Gold in all, once only"] and tab.count(css(".average")) == 0
  expect tab.texts(css(".step")) == ["1 × Trade 1", "100 × Trade 2"]
  expect tab.texts(css(".steps .badge")) == ["Once only"]
  expect tab.has_text(css(".detail"), "This is the most Gold that these exchanges can ever make.")
  tab.click("Explore")
  expect tab.texts(css(".summary a"))[0] == "1 loop makes a free profit"
  tab.click("Free profit")
  expect tab.texts(css(".fixes li p")) == ["Charge 500 Gold, not 10.", "Charge 50 Ore, not 1."]
  tab.click("Apply to Trade 1")
  expect headlines(tab).is_empty() and tab.is_visible("No free profit found")
}

test "daily limits stretch a once-only loop over days, and loops that share its batch say so" {
  set_time_limit(120s)
  game = economy_of([
    once(trade(1, [(gold, 10)], [(ore, 100)])),
    trade(2, [(ore, 1)], [(gold, 5)], limit: 2),
    trade(3, [(ore, 50)], [(gold, 20)]),
  ])
  tab = open_game(game, "/?view=loops")
  expect headlines(tab) == ["+490 Gold over 50 days, once only", "+30 Gold in all, once only"]
  expect tab.has_text(css(".smallest"), "1 × Trade 1 and 3 × Trade 2, for +5 Gold and +97 Ore.")
  expect tab.has_text(css(".smallest"), "It takes 2 days.")
  expect tab.has_text(css(".detail .alert"), "Other loops share the limit on Trade 1,")
}

test "a loop that needs a once-only offer twice gets a warning, and no replay or all clear" {
  offer = once(trade(1, [(gold, 10)], [(ore, 5)]))
  tab = open_game(economy_of([offer, trade(2, [(ore, 10)], [(gold, 100)])]), "/?view=loops")
  expect headlines(tab).is_empty() and not tab.is_visible("No free profit found")
  expect tab.texts(css(".unplayed")) == [
    "Check Trade 1 and Trade 2. Their rates add up to a profit, but no round of just these was found that does Trade 1 only once.",
  ]
}

test "a long loop pays once if its sale is once only" {
  var game = crafting.sword_game()
  game.put_exchange(once(game.exchanges[10]))
  expect headlines(open_game(game, "/?view=loops")) == ["+5 Gold in all, once only"]
}

test "a once-only trade that costs nothing is a loop, and isn't told to get a daily limit" {
  tab = open_game(economy_of([once(trade(1, [], [(gold, 50)]))]), "/?view=loops")
  expect headlines(tab) == ["+50 Gold in all, once only"]
  expect tab.has_text(css(".detail .alert"), "or make it a reward if it's meant to be free.")
}

test "a once-only loop's gain that couldn't be settled isn't called the most" {
  set_time_limit(120s)
  game = economy_of([
    once(trade(1, [(gold, 1)], [(coal, 45_000)])),
    trade(2, [(gold, 10_000), (coal, 1)], [(ore, 9_999)]),
    trade(3, [(ore, 9_998)], [(gold, 9_999)]),
  ])
  tab = open_game(game, "/?view=loops")
  expect headlines(tab) == ["At least +1 Gold and +25,004 Coal in all, once only"]
  expect tab.texts(css(".step"))[0] == "1 × Trade 1"
  expect tab.has_text(css(".detail hgroup"), "The best round couldn't be settled")
}

test "eight loops each show their whole route and badge on a desktop" {
  set_time_limit(120s)
  tab = open_game(games.ore_shops(8), "/?view=loops")
  tab.resize(1366, 768)
  expect headlines(tab) == List.filled(8, "+6 Gold a day")
  expect tab.texts(css(".loop:has(.primary) > *"))
    == ["+6 Gold a day", "Buy ore 4 → Sell ore 4", "Uses the update"]
  expect are_whole(tab, ".loop", "> *")
}

test "ten loops and two warnings can be read in full, in a list that scrolls" {
  set_time_limit(120s)
  var game = games.ore_shops(10)
  add(edit game, "Offer", [(1, "Gold")], [(5, "Shard")], is_once_only: true)
  add(edit game, "Sale", [(10, "Shard")], [(90, "Gold")])
  add(edit game, "Treat", [], [(1, "Candy")])
  tab = open_game(game, "/?view=loops")
  for (width, height) in [(1366, 768), (1920, 1080), (390, 800)] {
    tab.resize(width, height)
    expect headlines(tab).size == 10 and tab.count(css(".found .warning")) == 2
    expect are_whole(tab, ".loop", "> *") and are_whole(tab, ".gifts", "> *")

    // Its text takes three lines or more.
    expect tab.bounding_box(css(".unplayed")).height > 70.0
    tab.click(css(".loop:last-child"))
    expect tab.texts(css(".step")) == ["3 × Buy ore 10", "3 × Sell ore 10"]
  }
}

test "a daily deal doesn't hide the loop without limit that has the same sale" {
  set_time_limit(120s)
  is_deal_first = each(true, false)
  var game = Economy()
  if not is_deal_first { games.add_gold_mine(edit game) }
  add(edit game, "Deal", [(5, "Gold")], [(1, "T6")], limit: 1)
  if is_deal_first { games.add_gold_mine(edit game) }
  tab = open_game(game, "/?view=loops")
  for longest in [6, 2, 8] {
    tab.type("Longest loop to look for", "{longest} exchanges")
    expect headlines(tab) == ["+990 Gold a round, without limit", "+995 Gold a day"]
    expect tab.texts(css(".loop .muted"))
      == ["Buy → Make T2 → Make T3 → Make T4 → Make T5 → Make T6 → Sell", "Deal → Sell"]
  }
}

test "story quests come after the loops that can be repeated, and hide neither" {
  set_time_limit(120s)
  tab = open_game(games.quest_game(each(59, 200)), "/?view=loops")
  expect headlines(tab)[..2] == ["+40 Gold a round, without limit", "+45 Gold a day"]
  expect tab.texts(css(".loop .muted"))[..2]
    == ["Buy ore → Smelt → Sell bar", "Daily deal → Sell bar"]
  expect headlines(tab).size >= 61
  expect headlines(tab)[2..].all(it => it == "+90 Gold in all, once only")
}

test "sixty story chapters don't hide the update's loop" {
  set_time_limit(120s)
  var game = Economy()
  add(edit game, "Refill", [(200, "Gold")], [(30, "Energy")], limit: 3)
  for n in 1..=60 {
    add(edit game, "Chapter {n}", [(10, "Energy")], [(300, "Gold")], is_once_only: true)
  }

  add(edit game, "Buy jars", [(15, "Gold")], [(3, "Jar")])
  add(edit game, "Recycle", [(2, "Jar")], [(11, "Gold")], limit: 6)
  add(edit game, "Cheap jars", [(1, "Gold")], [(3, "Jar")], is_new: true)
  tab = open_game(game, "/?view=loops")
  expect headlines(tab)[..2] == ["+6 Gold a day", "+62 Gold a day"]
  expect tab.texts(css(".loop .muted"))[..2] == ["Buy jars → Recycle", "Cheap jars → Recycle"]
  expect tab.texts(css(".loop .badge"))[..2] == ["Already live", "Uses the update"]
  expect headlines(tab)[2..] == List.filled(60, "+100 Gold and +20 Energy in all, once only")
}

test "a loop of 466 steps has its payout's fix in seconds, and at once on coming back" {
  set_time_limit(120s)
  tab = open_game(crafting.lattice(20, 30), "/?view=loops")
  expect headlines(tab).size == 1 and tab.count(css(".loop.endless")) == 1
  payout = css(".fixes li:has([aria-label='Apply to Sell']) p")
  expect tab.texts(payout) == ["Give 10 Gold, not 12."]
  expect tab.has_text(css(".detail"), "There may be others.")
  tab.click("Explore")
  tab.click("Free profit")
  expect tab.texts(payout) == ["Give 10 Gold, not 12."]
  tab.click("Apply to Sell")
  expect headlines(tab).is_empty() and tab.is_visible("No free profit found")
}

test "nothing that's been worked out for a loop is waited for again, wherever the designer goes" {
  set_time_limit(120s)
  tab = open_game(crafting.shield_game(), "/?view=loops")
  (first, second) = (css(".loop.endless"), css(".loop:not(.endless)"))
  seen = tab.texts(css(".detail"))
  tab.click(second)
  finish_search(tab)
  other = tab.texts(css(".detail"))
  expect other != seen
  for screen in ["Explore", "Income", "Dead ends", "Exchanges"] {
    tab.click(screen)
    tab.click("Free profit")
    expect tab.count(css("[aria-busy=true]")) == 0 and tab.texts(css(".detail")) == other
    tab.click(first)
    expect tab.count(css("[aria-busy=true]")) == 0 and tab.texts(css(".detail")) == seen
    tab.click(second)
  }
}

test "a loop's fixes go on being looked for while the designer is on another screen" {
  set_time_limit(120s)
  tab = open_game(crafting.sword_game(), "/")
  tab.click("Free profit")
  expect tab.is_visible("Looking for changes that would close it…")
  tab.click("Explore")
  wait(10s)
  tab.click("Free profit")
  expect tab.count(css(".fixes li")) == 11 and not tab.has_text(css(".detail"), "may be others")
}

test "a changed loop never shows the fixes that it had before" {
  set_time_limit(120s)
  tab = open_game(crafting.sword_game(), "/?view=loops")
  other = open_tab("/")
  other.click("Edit Sell Sword")
  other.type("Count gained 1", "90")
  other.click("Save")
  expect headlines(tab) == ["+15 Gold a round, without limit"]
  expect tab.texts(css(".fixes li:last-child p")) == ["Give 75 Gold, not 90."]
}

test "a headline names three gains, but counts the rest of four, which the replay's table gives" {
  set_time_limit(120s)
  var game = Economy()
  add(edit game, "Buy crate", [(10, "Gold")], [(1, "Crate")])
  var roped = copy game
  add(edit game, "Open crate", [(1, "Crate")], [(12, "Gold"), (1, "Nail"), (1, "Plank")])
  expect headlines(open_game(game, "/?view=loops"))
    == ["+2 Gold, +1 Nail and +1 Plank a round, without limit"]

  add(
    edit roped,
    "Open crate",
    [(1, "Crate")],
    [(12, "Gold"), (1, "Nail"), (1, "Plank"), (1, "Rope")],
  )
  tab = open_game(roped, "/?view=loops")
  expect tab.texts(css(".loop b, .detail h2"))
    == List.filled(2, "+2 Gold and 3 other items a round, without limit")
  expect totals(tab)[2..] == ["Nail 0 1 +1", "Plank 0 1 +1", "Rope 0 1 +1"]
}

test "the headline of a loop with hundreds of leftovers is all on the first screen" {
  set_time_limit(5m)
  tab = open_game(crafting.lattice(20, 30), "/?view=loops")
  tab.resize(1366, 768)
  expect tab.bounding_boxes(css(".loop, .detail h2")).all(box => box.y + box.height <= 768.0)
  gains = totals(tab).filter(row => row.contains("+"))
  net = gains[0].cut('+').1 else panic("it's a gain")
  expect gains[0].starts_with("Gold ") and gains.size > 300
  expect tab.texts(css(".loop b, .detail h2"))
    == List.filled(2, "+{net} Gold and {gains.size - 1} other items a round, without limit")
}

test "with any mix of gains, a headline names its prize and currencies, and leaves nothing uncounted" {
  set_time_limit(120s)

  // Item n is gained n times over. The first `currencies` items are currencies, and come out last.
  for (currencies, others, expected) in [
    (0, 3, "+1 Item 1, +3 Item 3 and +2 Item 2"),
    (0, 4, "+1 Item 1 and 3 other items"),
    (1, 2, "+1 Item 1, +3 Item 3 and +2 Item 2"),
    (1, 40, "+1 Item 1 and 40 other items"),
    (2, 1, "+1 Item 1, +3 Item 3 and +2 Item 2"),
    (2, 2, "+1 Item 1, +2 Item 2 and 2 other items"),
    (3, 1, "+1 Item 1, +3 Item 3, +2 Item 2 and 1 other item"),
    (4, 0, "+1 Item 1, +4 Item 4, +3 Item 3 and +2 Item 2"),
  ] {
    var game = Economy(), gets = List<(ItemId, Amount)>()
    for n in 1..=currencies + others {
      game.put_item(Item { id: ItemId(n), name: "Item {n}", is_currency: n <= currencies })
      gets.insert(0, (ItemId(n), n))
    }

    game.put_exchange(trade(1, [], gets, limit: 1))
    tab = open_game(game, "/?view=loops")
    expect tab.texts(css(".loop b, .detail h2")) == List.filled(2, "{expected} a day")
    expect totals(tab).size == currencies + others
    tab.close()
  }
}

test "loops are listed by their kind of limit, and then the shorter first, at any length of search" {
  set_time_limit(120s)
  tab = open_game(games.every_limit_game(), "/?view=loops")
  for longest in [6, 2] {
    tab.type("Longest loop to look for", "{longest} exchanges")
    expect headlines(tab) == [
      "+3 Gold a round, without limit",
      "+4 Gold a day",
      "+6 Gold a day",
      "+40 Gold in all, once only",
    ]
    expect tab.count(css(".warning")) == 0
  }
}

test "the open loop stays open when one of its prices is edited" {
  set_time_limit(120s)
  tab = open_game(games.every_limit_game(), "/?view=loops")
  tab.click(css(".loop b", text: "+6 Gold a day"))
  tab.click("Edit Sell bar")
  tab.type("Count gained 1", "15")
  tab.click("Save")
  finish_search(tab)
  expect tab.texts(css(".detail h2")) == ["+10 Gold a day"]
  expect tab.texts(css(".loop[aria-pressed=true] > *"))
    == ["+10 Gold a day", "Buy ore → Smelt → Sell bar", "Uses the update"]
  expect tab.texts(css(".fixes p"))
    == ["Charge 15 Gold, not 10.", "Charge 2 Ore, not 1.", "Give 10 Gold, not 15."]
}

test "a loop that can't keep to its two once-only offers gets one warning, at any length of search" {
  set_time_limit(120s)
  var game = Economy()
  add(edit game, "Offer", [(10, "Gold")], [(1, "Key")], is_once_only: true)
  add(edit game, "Permit", [(10, "Gold")], [(1, "Pass")], is_once_only: true)
  add(edit game, "Chest", [(2, "Key"), (1, "Pass")], [(500, "Gold")])
  tab = open_game(game, "/?view=loops")

  // At 2, it's the whole game's check that finds it, and that takes once-only exchanges last.
  for (longest, names) in [(6, "Offer, Permit and Chest"), (2, "Chest, Offer and Permit")] {
    tab.type("Longest loop to look for", "{longest} exchanges")
    expect headlines(tab).is_empty() and not tab.is_visible("No free profit found")
    expect tab.texts(css(".warning")) == [
      "Check {names}. Their rates add up to a profit, but no round of just these was found that does Offer and Permit only once.",
    ]
  }
}

test "a loop without limit is listed on top of sixty daily ones" {
  set_time_limit(120s)
  tab = open_game(games.full_list_game(), "/?view=loops")
  expect headlines(tab)[0] == "+990 Gold a round, without limit"
  expect headlines(tab)[1..] == List.filled(60, "+1 Gold a day")
  expect tab.texts(css(".warning"))
    == ["There was too much to search. Some loops of more than 6 exchanges may be missing."]
}

test "a loop that no one day can pay for says so, and has its fixes" {
  var game = Economy()
  add(edit game, "Buy", [(10, "Gold")], [(1, "Ore")], limit: 1)
  add(edit game, "Sell", [(3, "Ore")], [(36, "Gold")])
  tab = open_game(game, "/?view=loops")
  expect tab.texts(css(".detail hgroup > *")) == [
    "+6 Gold every 3 days",
    "One day's limits are too tight for a profit, but a patient player can spread a round out. This carries no leftovers from round to round.",
  ]
  expect tab.texts(css(".fixes p")) == ["Charge 12 Gold, not 10.", "Give 30 Gold, not 36."]
}
