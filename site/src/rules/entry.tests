import ./helpers { economy_of, gold, ore, trade }

fn lines(typed: [(Amount?, Str)]) -> List<Line> {
  List.filled_by(typed.size, id => Line { id, count: typed[id].0, name: typed[id].1 })
}

fn save(kind: Kind, pays: [(Amount?, Str)], gets: [(Amount?, Str)]) -> Economy {
  Entry { kind, pays: lines(pays), gets: lines(gets) }.saved_in(economy_of([]))
}

test "an ingredient that's listed twice is charged twice, and a new item is added once" {
  economy = save(:recipe, [(2, "ore"), (1, "Seed"), (3, " ORE "), (1, "")], [(2, "seed")])
  seed = economy.items[5].id
  expect economy.items.size == 6
  expect economy.exchanges[0].pays.into_list() == [(ore, 5), (seed, 1)]
  expect economy.exchanges[0].gets.into_list() == [(seed, 2)]
}

test "a half-entered line is a mistake" {
  expect save(:shop, [(5, "")], [(1, "Ore")]) fails Mistake {
    message: "Say which item the 5 is for.",
  }

  expect save(:shop, [(none, "Coal")], []) fails Mistake { message: "Say how many of Coal." }
  expect save(:shop, [(10_000_000, "Ore"), (1, "Ore")], []) fails Mistake { .. }
  expect save(:shop, [(1, "")], []) fails Mistake { .. }
}

test "an exchange with no name is named for what it does" {
  expect save(:shop, [(5, "Gold")], [(1, "Ore")]).exchanges[0].name == "Buy Ore"
  expect save(:shop, [(1, "Ore")], [(5, "Gold")]).exchanges[0].name == "Sell Ore"
  expect save(:trade, [(1, "Ore")], [(1, "Coal")]).exchanges[0].name == "Ore for Coal"
  expect save(:reward, [], [(1, "Coal")]).exchanges[0].name == "Earn Coal"
  expect save(:shop, [(5, "Gold")], []).exchanges[0].name == "Spend Gold"
}

test "an exchange that's opened and saved is unchanged" {
  exchange = trade(7, [(gold, 3)], [(ore, 2)], limit: 4)
  economy = economy_of([exchange])
  expect Entry.of(exchange, economy).saved_in(economy) == economy
}
