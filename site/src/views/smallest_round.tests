import test_tabs { BrowserTab, css, open_tab }
import ../reading { finish_search, headlines, open_game }
import ../rules/exchange { Exchange }
import ../rules/helpers { coal, economy_of, gold, ore, trade }

with test_tabs

fn smallest(tab: BrowserTab) -> List<Text> {
  finish_search(tab)
  tab.texts(css(".smallest p"))
}

fn open_loop(exchanges: [Exchange]) -> BrowserTab {
  open_game(economy_of(exchanges), "/?view=loops")
}

test "a loop whose replay needs a fortune shows the small stake that would do" {
  tab = open_loop([
    trade(1, [(gold, 100)], [(ore, 37)]),
    trade(2, [(ore, 29)], [(coal, 41)]),
    trade(3, [(coal, 31)], [(gold, 150)]),
  ])
  expect headlines(tab) == ["+137,650 Gold a round, without limit"]
  expect tab.is_visible("In this order, a player needs 89,900 Gold to start with.")
  expect smallest(tab) == [
    "1 × Trade 1, 1 × Trade 2 and 1 × Trade 3, for +50 Gold, +8 Ore and +10 Coal. A player needs 100 Gold to start with.",
  ]
}

test "each of the sample's loops shows its own smallest round, and never the last one's" {
  tab = open_tab("/?view=loops")
  expect smallest(tab) == [
    "1 × Buy jars, 1 × Buy moonleaf, 2 × Brew an elixir and 2 × Sell an elixir, for +5 Gold and +1 Jar. A player needs 51 Gold to start with.",
  ]
  tab.click(css(".loop:last-child"))
  expect not tab.has_text(css(".detail"), "51 Gold")
  expect smallest(tab) == [
    "4 × Buy fair tickets, 2 × Prize booth and 1 × Buy a sack of gold, for +140 Gold. A player needs 360 Gold to start with.",
  ]
}

test "nothing is added where the replay is the smallest round" {
  exchanges: List<Exchange> = each(
    [trade(1, [(gold, 1)], [(ore, 100)], limit: 1), trade(2, [(ore, 51)], [(gold, 100)])],
    [trade(1, [(gold, 10)], [(ore, 1)], limit: 3), trade(2, [(ore, 5)], [(gold, 200)])],
  )
  tab = open_loop(exchanges)
  expect headlines(tab).size == 1 and smallest(tab).is_empty()
}

test "a smallest round that a day's limits can't hold gives its days" {
  tab = open_loop([trade(1, [(gold, 1)], [(ore, 2)], limit: 2), trade(2, [(ore, 9)], [(gold, 20)])])
  expect headlines(tab) == ["+31 Gold every 5 days"]
  expect smallest(tab) == [
    "5 × Trade 1 and 1 × Trade 2, for +15 Gold and +1 Ore. A player needs 5 Gold to start with. It takes 3 days.",
  ]
}

test "where the fewest batches can't be settled, a smaller round may pay" {
  tab = open_loop([
    trade(1, [(gold, 10_000_000)], [(ore, 9_999_999)]),
    trade(2, [(ore, 9_999_991)], [(gold, 9_999_995)]),
  ])
  expect smallest(tab)
    == ["A smaller round may pay. The one with the fewest batches couldn't be settled."]
}
