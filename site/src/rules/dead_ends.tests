import random
import ./helpers { coal, economy_of, gold, hammer, ingot, ore, random_trade, trade }

fn names(dead_end: DeadEnd, economy: Economy) -> List<Text> {
  dead_end.items(economy).map(item => item.name)
}

test "a missing tool blocks all that's made with it, until there's another way" {
  var economy = economy_of([
    trade(1, [], [(gold, 5)]),
    trade(2, [(gold, 1), (hammer, 1)], [(ingot, 1), (hammer, 1)]),
    trade(3, [(ingot, 1)], [(coal, 1)]),
    trade(4, [(coal, 1)], [(ore, 1)]),
  ])
  expect names(:no_source, economy) == ["Hammer"]
  expect names(:blocked, economy) == ["Ore", "Coal", "Ingot"]
  expect names(:no_use, economy) == ["Ore"]

  economy.put_exchange(trade(5, [(gold, 1)], [(coal, 1)]))
  expect names(:blocked, economy) == ["Ingot"]
}

test "items that make each other are blocked, until there's a way in" {
  var economy = economy_of([
    trade(1, [], [(gold, 5)]),
    trade(2, [(gold, 1), (hammer, 1)], [(ingot, 1), (coal, 1)]),
    trade(3, [(ingot, 1)], [(ore, 2)]),
    trade(4, [(ore, 3)], [(ingot, 1)]),
  ])
  expect names(:no_source, economy) == ["Hammer"]
  expect names(:blocked, economy) == ["Ore", "Coal", "Ingot"]

  economy.put_exchange(trade(5, [(gold, 1)], [(ore, 1)]))
  expect names(:blocked, economy) == ["Coal"]
}

test "an item is flagged as the first kind of dead end that lists it" (seed: u64) {
  var rng = random.new(seed)
  economy = economy_of(List.filled_by(rng.below(6), id => random_trade(id, edit rng)))
  flags = by_item(economy)
  for item in economy.items {
    expect flags.get(item.id)
      == if without_source(economy).has(item) {
        some(DeadEnd.no_source)
      } else if blocked(economy).has(item) {
        some(DeadEnd.blocked)
      } else if without_use(economy).has(item) {
        some(DeadEnd.no_use)
      } else {
        none
      }
  }
}
