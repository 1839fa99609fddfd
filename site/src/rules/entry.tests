import random
import ./economy_file
import ./helpers { economy_of, gold, once, ore, random_trade, trade }
import ./model

fn lines(typed: [(Amount?, Str)]) -> List<Line> {
  List.filled_by(typed.size, id => Line { id, count: typed[id].0, name: typed[id].1 })
}

fn save(kind: Kind, pays: [(Amount?, Str)], gets: [(Amount?, Str)]) -> Economy {
  Entry { kind, pays: lines(pays), gets: lines(gets) }.saved_in(economy_of([]))
}

test "an ingredient that's listed twice is charged twice, and a new item is added once" {
  economy = save(:recipe, [(2, "ore"), (1, "Seed"), (3, " ORE "), (1, "")], [(2, "seed")])
  seed = economy.items[5].id
  expect economy.items.size == 6
  expect economy.exchanges[0].pays.into_list() == [(ore, 5), (seed, 1)]
  expect economy.exchanges[0].gets.into_list() == [(seed, 2)]
}

test "a half-entered line is a mistake" {
  expect save(:shop, [(5, "")], [(1, "Ore")]) fails Mistake {
    message: "Say which item the 5 is for.",
  }

  expect save(:shop, [(none, "Coal")], []) fails Mistake { message: "Say how many of Coal." }
  expect save(:shop, [(10_000_000, "Ore"), (1, "Ore")], []) fails Mistake { .. }
  expect save(:shop, [(1, "")], []) fails Mistake { .. }
}

test "an exchange with no name is named for what it does" {
  expect save(:shop, [(5, "Gold")], [(1, "Ore")]).exchanges[0].name == "Buy Ore"
  expect save(:shop, [(1, "Ore")], [(5, "Gold")]).exchanges[0].name == "Sell Ore"
  expect save(:trade, [(1, "Ore")], [(1, "Coal")]).exchanges[0].name == "Ore for Coal"
  expect save(:reward, [], [(1, "Coal")]).exchanges[0].name == "Earn Coal"
  expect save(:shop, [(5, "Gold")], []).exchanges[0].name == "Spend Gold"
}

test "an exchange that's opened and saved is unchanged" {
  limited = trade(7, [(gold, 3)], [(ore, 2)], limit: 4)
  exchange = each(limited, once(limited))
  economy = economy_of([exchange])
  expect Entry.of(exchange, economy).saved_in(economy) == economy
}

// Each row is one item's name, as it might be typed. The last two items are new.
const spellings: [List<Text>] = [
  ["Gold", " gold"],
  ["Ore", "ORE\u{a0}"],
  ["Épée", "e\u{301}pe\u{301}e"],
  [`"💎" \`, `"💎" \ `],
]

fn random_lines(edit rng: random.Rng) -> List<Line> {
  List.filled_by(rng.below(7), id => Line {
    id,
    count: Amount.of(1 + rng.below(1_000_000)),
    name: spellings[rng.below(4)][rng.below(2)],
  })
}

test "all that's typed is charged or given, and comes back from a downloaded file" (
  seed: u64,
  kind: Kind,
  daily_limit: Amount?,
  is_once_only: Bool,
  is_new: Bool,
) {
  var rng = random.new(seed)
  entry = Entry {
    kind,
    pays: random_lines(edit rng),
    gets: random_lines(edit rng),
    daily_limit,
    is_once_only,
    is_new,
    is_mark_chosen: true,
  }

  if entry.pays.is_empty() and entry.gets.is_empty() {
    expect entry.saved_in(economy_of([])) fails Mistake { .. }
    return
  }

  economy = entry.saved_in(economy_of([]))
  saved = economy.exchanges[0]
  expect (saved.kind, saved.is_once_only, saved.is_new) == (kind, is_once_only, is_new)
  expect saved.daily_limit == if is_once_only { none } else { daily_limit }
  for (typed, bag) in [(entry.pays, saved.pays), (entry.gets, saved.gets)] {
    expect bag.size == spellings.count(names => typed.any(line => names.has(line.name)))
    for names in spellings {
      total = typed.filter(line => names.has(line.name)).sum(line => line.count else 0)
      expect total == 0 or economy.item_named(names[0]) is some(item) and bag.get(item.id) == total
    }
  }

  expect economy_file.parse(economy_file.write(economy)) == economy
}

// Changes one thing in a form, for better or worse.
fn retype(edit entry: Entry, edit rng: random.Rng) {
  edit side = if rng.below(2) == 0 { entry.pays } else { entry.gets }
  count = Amount.of(1 + rng.below(9))
  match rng.below(5) {
    0 => side.push(Line { id: 9, count, name: ["gold", "Ore", "Coal ", "Seed"][rng.below(4)] })
    1 => _ = side.pop()
    2 => if not side.is_empty() { side[0].count = count }
    3 => entry.daily_limit = Amount.of(rng.below(7))
    else => entry.kind = Kind.all[rng.below(Kind.all.size)]
  }
}

test "a loop that an edit opens has a new exchange in it, even if the form was out of date" {
  set_time_limit(120s)
  var rng = random.new(1), opened = 0
  for _ in 0..1500 {
    var game = economy_of(List.filled_by(5, id => random_trade(id, edit rng)))
    var entry = Entry.of(game.exchanges[0], game)

    // Another tab may change the exchange, or delete it, while the form is open.
    match rng.below(6) {
      0 => game.put_exchange(random_trade(0, edit rng))
      1 => game.remove_exchange(ExchangeId(0))
      else => {}
    }

    for _ in 0..rng.below(4) { retype(edit entry, edit rng) }
    edited = entry.saved_in(game) catch _ { continue }
    expect edited.exchange(ExchangeId(0))?.is_new == entry.is_marked(game)
    for ids in model.loops_among(edited.exchanges) {
      before = game.exchanges.filter(it => ids.has(Int(it.id)) and model.may_be_in_loop(it))
      if model.has_profit(before) { continue }
      expect edited.exchanges.any(it => ids.has(Int(it.id)) and it.is_new)
      opened += 1
    }
  }

  expect opened >= 100
}
