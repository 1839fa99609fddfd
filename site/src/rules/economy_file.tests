import ./helpers { economy_of, gold, once, ore, trade }
import ./sample

test "a file reads back as the economy that was written" {
  expect parse(write(sample.economy())) == sample.economy()
}

test "a file that could give wrong answers is refused" {
  good = json.encode(economy_of([
    trade(7, [(gold, 10)], [(ore, 3)], limit: 2),
    trade(8, [], [(ore, 1)]),
  ]))
  expect parse(good).exchanges.size == 2
  for (right, wrong) in [
    ("daily_limit", "dailyLimit"),
    ("[0,10]", "[0,1.5]"),
    ("[0,10]", "[0,-10]"),
    ("[0,10]", "[0,10],[0,1]"),
    ("Coal", "ORE"),
    (`"id":4`, `"id":3`),
    (`"id":8`, `"id":7`),
  ] {
    expect parse(good.replace(right, wrong)) fails BadFile { .. }
  }

  expect parse(`{}`) fails BadFile { .. }
}

test "a file that uses an id twice is told so" {
  good = json.encode(economy_of([trade(7, [], [(gold, 1)]), trade(8, [], [(ore, 1)])]))
  expect parse(good.replace(`"id":4`, `"id":0`)) fails BadFile {
    reason: "two items have the same id",
  }

  expect parse(good.replace(`"id":8`, `"id":7`)) fails BadFile {
    reason: "two exchanges have the same id",
  }
}

test "a once-only exchange reads back, and is refused if it has a daily limit too" {
  game = economy_of([trade(7, [], [(gold, 1)], limit: 2), once(trade(8, [], [(ore, 1)]))])
  text = write(game)
  expect text.contains(`"is_once_only": true`) and parse(text) == game
  expect parse(
    text.replace(`"is_once_only": true`, `"is_once_only": true, "daily_limit": 1`)
  ) fails BadFile { reason: `"exchanges[1]": can't both be once only and have a daily limit` }
}

test "a file from before there were once-only exchanges has none" {
  older = """
    \{"items": [\{"id": 0, "name": "Gold", "icon": "🪙", "is_currency": true}], "exchanges": [
    \{"id": 1, "name": "Starter pack", "kind": "reward", "pays": [], "gets": [[0, 5000]],
    "daily_limit": 1, "is_new": false}]}
    """
  expect parse(older).exchanges.map(it => (it.daily_limit, it.is_once_only)) == [(some(1), false)]
}
