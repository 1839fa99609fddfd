// A loop's headline, the sentence under it, and its average.
import test_tabs { css }
import ../reading { headlines, open_game, totals }
import ../rules/economy { Economy, Item }
import ../rules/exchange { Amount, Exchange, ItemId }
import ../rules/helpers { add, coal, economy_of, gold, once, ore, trade }

with test_tabs

test "a loop that no one day can pay for says so, and has its fixes" {
  var game = Economy()
  add(edit game, "Buy", [(10, "Gold")], [(1, "Ore")], limit: 1)
  add(edit game, "Sell", [(3, "Ore")], [(36, "Gold")])
  tab = open_game(game, "/?view=loops")
  expect tab.texts(css(".detail hgroup > *")) == [
    "+6 Gold every 3 days",
    "One day's limits are too tight for a profit, but a patient player can spread a round out. This carries no leftovers from round to round.",
  ]
  expect tab.texts(css(".fixes p")) == ["Charge 12 Gold, not 10.", "Give 30 Gold, not 36."]
}

test "a day's gain that couldn't be settled isn't called the most" {
  buy = trade(1, [(gold, 10_000)], [(ore, 9_999)], limit: 25_000)
  tab = open_game(economy_of([buy, trade(2, [(ore, 9_998)], [(gold, 9_999)])]), "/?view=loops")
  expect headlines(tab) == ["At least +2 Gold a day"]
  expect tab.has_text(css(".detail hgroup"), "it may pay more")
}

test "a once-only loop's gain that couldn't be settled isn't called the most" {
  set_time_limit(120s)
  game = economy_of([
    once(trade(1, [(gold, 1)], [(coal, 45_000)])),
    trade(2, [(gold, 10_000), (coal, 1)], [(ore, 9_999)]),
    trade(3, [(ore, 9_998)], [(gold, 9_999)]),
  ])
  tab = open_game(game, "/?view=loops")
  expect headlines(tab) == ["At least +1 Gold and +25,004 Coal in all, once only"]
  expect tab.texts(css(".step"))[0] == "1 × Trade 1"
  expect tab.has_text(css(".detail hgroup"), "The best round couldn't be settled")
}

test "a limited loop gives what a player averages by keeping its leftovers" {
  game =
    economy_of([trade(1, [(gold, 100)], [(ore, 10)]), trade(2, [(ore, 1)], [(gold, 40)], limit: 3)])
  tab = open_game(game, "/?view=loops")
  expect headlines(tab) == ["+20 Gold and +7 Ore a day"]
  expect tab.has_text(css(".loop"), "90 Gold a day")
  expect tab.has_text(css(".detail"), "90 Gold a day")
  expect tab.has_text(css(".detail hgroup"), "carries no leftovers")
}

test "an average is rounded down, and is shown however little it's above the headline" {
  set_time_limit(120s)
  (exchanges, headline, average): (List<Exchange>, Text, Text) = each(
    (
      [trade(1, [(gold, 1)], [(ore, 100)], limit: 1), trade(2, [(ore, 51)], [(gold, 100)])],
      "+99 Gold and +49 Ore a day",
      "195.07",
    ),
    (
      [trade(1, [(gold, 10)], [(ore, 1)], limit: 3), trade(2, [(ore, 5)], [(gold, 200)])],
      "+150 Gold every 2 days",
      "90",
    ),
    (
      [
        trade(1, [(gold, 420)], [(ore, 61)], limit: 465),
        trade(2, [(ore, 60)], [(coal, 95)]),
        trade(3, [(coal, 40)], [(gold, 174)]),
      ],
      "At least +66 Gold every 2 days",
      "63.93",
    ),
    (
      [trade(1, [(gold, 1)], [(ore, 1001)], limit: 1), trade(2, [(ore, 1000)], [(gold, 3)])],
      "+2 Gold and +1 Ore a day",
      "2",
    ),
    (
      [trade(1, [(gold, 1)], [(ore, 1)], limit: 2), trade(2, [(ore, 301)], [(gold, 302)])],
      "+1 Gold every 151 days",
      "under 0.01",
    ),
    // This one is too large for an Int.
    (
      [
        trade(1, [(gold, 1)], [(ore, 10_000_000)], limit: 10_000_000),
        trade(2, [(ore, 1)], [(gold, 10_000_000)]),
      ],
      "At least +9,999,999,999,999,900 Gold a day",
      "999,999,999,999,990,000,000",
    ),
  )
  tab = open_game(economy_of(exchanges), "/?view=loops")
  expect headlines(tab) == [headline]
  expect tab.texts(css(".average strong")) == List.filled(2, "{average} Gold a day")
  expect tab.has_text(css(".detail hgroup"), "no leftovers")
}

test "a headline names three gains, but counts the rest of four, which the replay's table gives" {
  set_time_limit(120s)
  var game = Economy()
  add(edit game, "Buy crate", [(10, "Gold")], [(1, "Crate")])
  var roped = copy game
  add(edit game, "Open crate", [(1, "Crate")], [(12, "Gold"), (1, "Nail"), (1, "Plank")])
  expect headlines(open_game(game, "/?view=loops"))
    == ["+2 Gold, +1 Nail and +1 Plank a round, without limit"]

  add(
    edit roped,
    "Open crate",
    [(1, "Crate")],
    [(12, "Gold"), (1, "Nail"), (1, "Plank"), (1, "Rope")],
  )
  tab = open_game(roped, "/?view=loops")
  expect tab.texts(css(".loop b, .detail h2"))
    == List.filled(2, "+2 Gold and 3 other items a round, without limit")
  expect totals(tab)[2..] == ["Nail 0 1 +1", "Plank 0 1 +1", "Rope 0 1 +1"]
}

test "with any mix of gains, a headline names its prize and currencies, and leaves nothing uncounted" {
  set_time_limit(120s)

  // Item n is gained n times over. The first `currencies` items are currencies, and come out last.
  for (currencies, others, expected) in [
    (0, 3, "+1 Item 1, +3 Item 3 and +2 Item 2"),
    (0, 4, "+1 Item 1 and 3 other items"),
    (1, 2, "+1 Item 1, +3 Item 3 and +2 Item 2"),
    (1, 40, "+1 Item 1 and 40 other items"),
    (2, 1, "+1 Item 1, +3 Item 3 and +2 Item 2"),
    (2, 2, "+1 Item 1, +2 Item 2 and 2 other items"),
    (3, 1, "+1 Item 1, +3 Item 3, +2 Item 2 and 1 other item"),
    (4, 0, "+1 Item 1, +4 Item 4, +3 Item 3 and +2 Item 2"),
  ] {
    var game = Economy(), gets = List<(ItemId, Amount)>()
    for n in 1..=currencies + others {
      game.put_item(Item { id: ItemId(n), name: "Item {n}", is_currency: n <= currencies })
      gets.insert(0, (ItemId(n), n))
    }

    game.put_exchange(trade(1, [], gets, limit: 1))
    tab = open_game(game, "/?view=loops")
    expect tab.texts(css(".loop b, .detail h2")) == List.filled(2, "{expected} a day")
    expect totals(tab).size == currencies + others
    tab.close()
  }
}
