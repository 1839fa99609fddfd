// Which loops the screen lists, and in what order.
import test_tabs { css, open_tab }
import ../reading { finish_search, headlines, open_game, totals }
import ../rules/crafting
import ../rules/economy { Economy }
import ../rules/games
import ../rules/helpers { add, economy_of, gold, once, ore, trade }

with test_tabs

test "the sample's loops are listed with their gains, capped by their limits" {
  tab = open_tab("/")
  tab.click("Free profit")
  expect headlines(tab) == ["+30 Gold a round, without limit", "+6 Gold a day", "+280 Gold a day"]
  expect tab.texts(css(".loop .badge")) == ["Uses the update", "Already live", "Uses the update"]
  expect tab.texts(css("nav .count:not(.mild)")) == ["3"]
  expect tab.count(css(".average, .gifts")) == 0
  expect totals(tab) == ["Gold 138 168 +30", "Jar 6 6 0", "Moonleaf 12 12 0", "Elixir 6 6 0"]
}

test "the shortest search still lists the sample's three loops" {
  tab = open_tab("/?view=loops")
  tab.type("Longest loop to look for", "2 exchanges")
  expect headlines(tab) == ["+30 Gold a round, without limit", "+6 Gold a day", "+280 Gold a day"]
  expect tab.has_text(css(".found"), "closing one may reveal another")
}

test "the explorer sums up the findings, and marks the exchanges that are in loops" {
  tab = open_tab("/")
  finish_search(tab)
  expect tab.texts(css(".summary a"))
    == ["3 loops make a free profit, 1 without limit", "3 items are dead ends"]
  expect tab.texts(css(".uses .way:has(.danger) h3"))
    == ["Buy jars", "Buy moonleaf", "Buy fair tickets"]
  tab.click("Loop through Recycle jars")
  expect tab.texts(css(".detail h2")) == ["+6 Gold a day"]
}

test "loops are listed by their kind of limit, and then the shorter first, at any length of search" {
  set_time_limit(120s)
  tab = open_game(games.every_limit_game(), "/?view=loops")
  for longest in [6, 2] {
    tab.type("Longest loop to look for", "{longest} exchanges")
    expect headlines(tab) == [
      "+3 Gold a round, without limit",
      "+4 Gold a day",
      "+6 Gold a day",
      "+40 Gold in all, once only",
    ]
    expect tab.count(css(".warning")) == 0
  }
}

test "two long loops that share seven steps are both listed" {
  tab = open_game(crafting.shield_game(), "/?view=loops")
  expect headlines(tab) == ["+7 Gold a round, without limit", "+15 Gold a day"]
  expect tab.texts(css(".loop .badge")) == ["Uses the update", "Already live"]
  expect tab.count(css(".step")) == 9
}

test "a long loop pays once if its sale is once only" {
  var game = crafting.sword_game()
  game.put_exchange(once(game.exchanges[10]))
  expect headlines(open_game(game, "/?view=loops")) == ["+5 Gold in all, once only"]
}

test "a search that stops early owns up to it" {
  buys = List.filled_by(8, id => trade(id, [(gold, 1)], [(ore, 1)]))
  sales = List.filled_by(8, id => trade(id + 8, [(ore, 1)], [(gold, 2)]))
  tab = open_game(economy_of(buys + sales), "/?view=loops")
  expect headlines(tab).size == 60
  expect tab.is_visible(
    "There was too much to search. Some loops of more than 1 exchange may be missing."
  )
}

test "a loop without limit is listed on top of sixty daily ones" {
  set_time_limit(120s)
  tab = open_game(games.full_list_game(), "/?view=loops")
  expect headlines(tab)[0] == "+990 Gold a round, without limit"
  expect headlines(tab)[1..] == List.filled(60, "+1 Gold a day")
  expect tab.texts(css(".warning"))
    == ["There was too much to search. Some loops of more than 6 exchanges may be missing."]
}

test "a daily deal doesn't hide the loop without limit that has the same sale" {
  set_time_limit(120s)
  is_deal_first = each(true, false)
  var game = Economy()
  if not is_deal_first { games.add_gold_mine(edit game) }
  add(edit game, "Deal", [(5, "Gold")], [(1, "T6")], limit: 1)
  if is_deal_first { games.add_gold_mine(edit game) }
  tab = open_game(game, "/?view=loops")
  for longest in [6, 2, 8] {
    tab.type("Longest loop to look for", "{longest} exchanges")
    expect headlines(tab) == ["+990 Gold a round, without limit", "+995 Gold a day"]
    expect tab.texts(css(".loop .muted"))
      == ["Buy → Make T2 → Make T3 → Make T4 → Make T5 → Make T6 → Sell", "Deal → Sell"]
  }
}

test "story quests come after the loops that can be repeated, and hide neither" {
  set_time_limit(120s)
  tab = open_game(games.quest_game(each(59, 200)), "/?view=loops")
  expect headlines(tab)[..2] == ["+40 Gold a round, without limit", "+45 Gold a day"]
  expect tab.texts(css(".loop .muted"))[..2]
    == ["Buy ore → Smelt → Sell bar", "Daily deal → Sell bar"]
  expect headlines(tab).size >= 61
  expect headlines(tab)[2..].all(it => it == "+90 Gold in all, once only")
}

test "sixty story chapters don't hide the update's loop" {
  set_time_limit(120s)
  var game = Economy()
  add(edit game, "Refill", [(200, "Gold")], [(30, "Energy")], limit: 3)
  for n in 1..=60 {
    add(edit game, "Chapter {n}", [(10, "Energy")], [(300, "Gold")], is_once_only: true)
  }

  add(edit game, "Buy jars", [(15, "Gold")], [(3, "Jar")])
  add(edit game, "Recycle", [(2, "Jar")], [(11, "Gold")], limit: 6)
  add(edit game, "Cheap jars", [(1, "Gold")], [(3, "Jar")], is_new: true)
  tab = open_game(game, "/?view=loops")
  expect headlines(tab)[..2] == ["+6 Gold a day", "+62 Gold a day"]
  expect tab.texts(css(".loop .muted"))[..2] == ["Buy jars → Recycle", "Cheap jars → Recycle"]
  expect tab.texts(css(".loop .badge"))[..2] == ["Already live", "Uses the update"]
  expect headlines(tab)[2..] == List.filled(60, "+100 Gold and +20 Energy in all, once only")
}
