import ./helpers { economy_of, gold, ore, trade }
import ./sample

test "a file reads back as the economy that was written" {
  expect parse(write(sample.economy())) == sample.economy()
}

test "a file that could give wrong answers is refused" {
  good = json.encode(economy_of([
    trade(7, [(gold, 10)], [(ore, 3)], limit: 2),
    trade(8, [], [(ore, 1)]),
  ]))
  expect parse(good).exchanges.size == 2
  for (right, wrong) in [
    ("daily_limit", "dailyLimit"),
    ("[0,10]", "[0,1.5]"),
    ("[0,10]", "[0,-10]"),
    ("[0,10]", "[0,10],[0,1]"),
    ("Coal", "ORE"),
    (`"id":4`, `"id":3`),
    (`"id":8`, `"id":7`),
  ] {
    expect parse(good.replace(right, wrong)) fails BadFile { .. }
  }

  expect parse(`{}`) fails BadFile { .. }
}

test "a file that uses an id twice is told so" {
  good = json.encode(economy_of([trade(7, [], [(gold, 1)]), trade(8, [], [(ore, 1)])]))
  expect parse(good.replace(`"id":4`, `"id":0`)) fails BadFile {
    reason: "two items have the same id",
  }

  expect parse(good.replace(`"id":8`, `"id":7`)) fails BadFile {
    reason: "two exchanges have the same id",
  }
}
