import ./helpers { coal, economy_of, gold, hammer, ingot, ore, trade }

const buy_ore = trade(1, [(gold, 10)], [(ore, 3)])
const smelt = trade(3, [(ore, 2), (coal, 1), (hammer, 1)], [(ingot, 1), (hammer, 1)])

test "a recipe uses its tool, but isn't a source of it" {
  economy = economy_of([buy_ore, smelt])
  expect economy.uses_of(hammer) == [smelt] and economy.sources_of(hammer).is_empty()
  expect economy.uses_of(ore) == [smelt] and economy.sources_of(ore) == [buy_ore]
}

test "a new exchange never takes the id of one that's there" {
  expect economy_of([buy_ore, smelt]).unused_exchange_id() == ExchangeId(4)
}

test "an item is found whatever the case and spaces of its name" {
  expect economy_of([]).item_named(" gOLD ")?.id == gold
}

test "an economy reads back from JSON, unless an exchange names a missing item" {
  economy = economy_of([buy_ore, smelt])
  text = json.encode(economy)
  expect json.try_decode<Economy>(text) == economy
  expect json.try_decode<Economy>(text.replace("[0,10]", "[9,10]")) is none
}

test "saved work that uses an id twice isn't read" {
  text = json.encode(economy_of([buy_ore, trade(7, [], [(gold, 1)])]))
  expect json.try_decode<Economy>(text) is not none
  expect json.try_decode<Economy>(text.replace(`"id":4`, `"id":0`)) is none
  expect json.try_decode<Economy>(text.replace(`"id":7`, `"id":1`)) is none
}
