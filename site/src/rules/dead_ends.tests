import ./helpers { coal, economy_of, gold, hammer, ingot, ore, trade }

fn names(dead_end: DeadEnd, economy: Economy) -> List<Text> {
  dead_end.items(economy).map(item => item.name)
}

test "a missing tool blocks all that's made with it, until there's another way" {
  var economy = economy_of([
    trade(1, [], [(gold, 5)]),
    trade(2, [(gold, 1), (hammer, 1)], [(ingot, 1), (hammer, 1)]),
    trade(3, [(ingot, 1)], [(coal, 1)]),
    trade(4, [(coal, 1)], [(ore, 1)]),
  ])
  expect names(:no_source, economy) == ["Hammer"]
  expect names(:blocked, economy) == ["Ore", "Coal", "Ingot"]
  expect names(:no_use, economy) == ["Ore"]

  economy.put_exchange(trade(5, [(gold, 1)], [(coal, 1)]))
  expect names(:blocked, economy) == ["Ingot"]
}
