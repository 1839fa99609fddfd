// Crafting games, whose loops are too long for the search of small groups.
import random
import ./economy { Economy, Item }
import ./exchange { Amount, Exchange, ItemId, Kind }
import ./helpers { gold, trade }

type Lines = [(Amount, Str)]

// Adds an exchange, and any items that it's the first to name.
pub fn add(
  edit game: Economy,
  name: Str,
  pays: Lines,
  gets: Lines,
  limit: Amount? = none,
  is_once_only: Bool = false,
  is_new: Bool = false,
) {
  (paid, got) = (side(edit game, pays), side(edit game, gets))
  kind = if pays.is_empty() { Kind.reward } else { Kind.recipe }
  game.put_exchange(Exchange {
    ..trade(game.exchanges.size, paid, got, limit),
    name,
    kind,
    is_once_only,
    is_new,
  })
}

fn side(edit game: Economy, lines: Lines) -> List<(ItemId, Amount)> {
  lines.map(((count, name)) => {
    if game.items.first_where(item => item.name == name) is some(item) { return (item.id, count) }
    id = ItemId(game.items.size)
    game.put_item(Item { id, name, is_currency: name is "Gold" | "Gems" })
    (id, count)
  })
}

pub fn starter_game() -> Economy {
  var game = Economy()
  add(edit game, "Starter pack", [], [(5000, "Gold"), (1, "Pick")], is_once_only: true)
  add(edit game, "Login", [], [(100, "Gold")], limit: 1)
  game
}

// Each ore is a loop of its own, and only the fourth uses the update.
pub fn ore_shops(count: Int) -> Economy {
  var game = Economy()
  for n in 1..=count {
    add(edit game, "Buy ore {n}", [(10, "Gold")], [(1, "Ore {n}")])
    add(edit game, "Sell ore {n}", [(1, "Ore {n}")], [(12, "Gold")], limit: 3, is_new: n == 4)
  }

  game
}

// Seven exchanges turn 10 Gold into 1,000, with no limit.
pub fn add_gold_mine(edit game: Economy) {
  add(edit game, "Buy", [(10, "Gold")], [(1, "T1")])
  for n in 2..=6 {
    add(edit game, "Make T{n}", [(1, "T{n - 1}")], [(1, "T{n}")])
  }

  add(edit game, "Sell", [(1, "T6")], [(1000, "Gold")])
}

// Ore smelts into a Bar that sells at a profit, and each quest buys Ore once.
pub fn quest_game(quests: Int) -> Economy {
  var game = Economy()
  add(edit game, "Daily deal", [(5, "Gold")], [(1, "Bar")], limit: 1)
  add(edit game, "Sell bar", [(1, "Bar")], [(50, "Gold")])
  add(edit game, "Buy ore", [(10, "Gold")], [(1, "Ore")])
  add(edit game, "Smelt", [(1, "Ore")], [(1, "Bar")])
  for n in 1..=quests {
    add(edit game, "Quest {n}", [(1, "Ore")], [(100, "Gold")], is_once_only: true)
  }

  game
}

// It has a once-only loop, two daily ones and one without limit, entered in that order.
pub fn every_limit_game() -> Economy {
  var game = Economy()
  add(edit game, "Offer", [(10, "Gold")], [(1, "Key")], is_once_only: true)
  add(edit game, "Chest", [(1, "Key")], [(50, "Gold")])
  add(edit game, "Buy ore", [(10, "Gold")], [(1, "Ore")])
  add(edit game, "Smelt", [(1, "Ore")], [(1, "Bar")])
  add(edit game, "Sell bar", [(1, "Bar")], [(13, "Gold")], limit: 2)
  add(edit game, "Buy egg", [(5, "Gold")], [(1, "Egg")])
  add(edit game, "Sell egg", [(1, "Egg")], [(6, "Gold")], limit: 4)
  add(edit game, "Buy log", [(4, "Gold")], [(1, "Log")])
  add(edit game, "Saw", [(1, "Log")], [(1, "Plank")])
  add(edit game, "Sell plank", [(1, "Plank")], [(7, "Gold")])
  game
}

// The gold mine comes first, and then enough short daily loops to fill the list.
pub fn full_list_game() -> Economy {
  var game = Economy()
  add_gold_mine(edit game)
  for n in 1..=60 {
    add(edit game, "Buy A{n}", [(10, "Gold")], [(1, "A{n}")])
    add(edit game, "Make B{n}", [(1, "A{n}")], [(1, "B{n}")])
    add(edit game, "Sell B{n}", [(1, "B{n}")], [(11, "Gold")], limit: 1)
  }

  game
}

pub fn sword_game(sales: Amount? = none) -> Economy {
  var game = Economy()
  for (price, name) in [(10, "Ore"), (5, "Coal"), (4, "Log"), (6, "Hide")] {
    add(edit game, "Buy {name}", [(price, "Gold")], [(1, name)])
  }

  add(edit game, "Make Bar", [(2, "Ore"), (1, "Coal")], [(1, "Bar")])
  add(edit game, "Make Plank", [(2, "Log")], [(1, "Plank")])
  add(edit game, "Make Strap", [(2, "Hide")], [(1, "Strap")])
  add(edit game, "Make Blade", [(2, "Bar"), (1, "Coal")], [(1, "Blade")])
  add(edit game, "Make Hilt", [(1, "Plank"), (1, "Strap")], [(1, "Hilt")])
  add(edit game, "Make Sword", [(1, "Blade"), (1, "Hilt")], [(1, "Sword")])
  add(edit game, "Sell Sword", [(1, "Sword")], [(80, "Gold")], limit: sales)
  game
}

// Each link is made of the one before, and of a part that comes in sevens.
pub fn bundled_chain(links: Int, price: Amount, sales: Amount) -> Economy {
  var game = Economy()
  add(edit game, "Start", [(10, "Gold")], [(1, "Link 0")])
  for k in 1..=links {
    add(edit game, "Buy {k}", [(7, "Gold")], [(7, "Part {k}")])
    add(edit game, "Make {k}", [(1, "Part {k}"), (1, "Link {k - 1}")], [(1, "Link {k}")])
  }

  add(edit game, "Sell", [(1, "Link {links}")], [(price, "Gold")], limit: sales)
  game
}

pub fn shield_game() -> Economy {
  var game = sword_game(sales: 3)
  parts: List<(Amount, Str)> = [(1, "Bar"), (1, "Plank"), (1, "Strap")]
  add(edit game, "Make Shield", parts, [(1, "Shield")], is_new: true)
  add(edit game, "Sell Shield", [(1, "Shield")], [(52, "Gold")], is_new: true)
  game
}

// Each tier is made of the one before and a part. It sells for just what it cost, unless it's one
// of those that are `raised`.
pub fn tiers(count: Int, raised: [Int] = [], by: Int = 1, sales: Amount? = none) -> Economy {
  var game = Economy()
  for k in 1..=count {
    (part, tier, below) = ("Part {k}", "Tier {k}", "Tier {k - 1}")
    add(edit game, "Buy {part}", [(10, "Gold")], [(1, part)])
    parts: List<(Amount, Str)> = [(1, part), (1, below)]
    add(edit game, "Make {tier}", parts[..min(k, 2)], [(1, tier)])
    price = 10 * k + if raised.has(k) { by } else { 0 }
    add(edit game, "Sell {tier}", [(1, tier)], [(price, "Gold")], limit: sales)
  }

  add(edit game, "Daily login", [], [(100, "Gold")], limit: 1)
  game
}

// Each item of a tier is made from three of the tier below, and one of the top tier sells at a
// profit. A recipe gives as many as it takes, and up to `uneven` more.
pub fn lattice(height: Int, width: Int, uneven: Int = 0, seed: Int = 0) -> Economy {
  var game = Economy(), rng = random.new(u64(seed))
  for j in 0..width {
    add(edit game, "Buy T0-{j}", [(10, "Gold")], [(1, "T0-{j}")])
  }

  for t in 1..height {
    for j in 0..width {
      names = [0, 1, 5].map(over => "T{t - 1}-{(j + over) % width}")
      parts: List<(Amount, Str)> = [
        (1 + (t + j) % 5, names[0]),
        (1 + t * j % 4, names[1]),
        (2, names[2]),
      ]
      made = parts.sum(part => Int(part.0)) + rng.below(uneven + 1)
      add(edit game, "Make T{t}-{j}", parts, [(made, "T{t}-{j}")])
    }
  }

  add(edit game, "Sell", [(1, "T{height - 1}-0")], [(12, "Gold")])
  game
}

// A shop sells raw items in bundles, and the rest are crafted from two or three earlier ones. Some
// have a second recipe or a by-product, or can be salvaged, and a few are free rewards. Only the
// sales of the last `overpriced` items give more than they take.
pub fn workshop(seed: Int, size: Int, overpriced: Int = 0) -> Economy {
  var game = Economy(), rng = random.new(u64(seed))
  game.put_item(Item { id: gold, name: "Gold", is_currency: true })
  var worth: List<Int> = [1], left = overpriced
  while game.exchanges.size < size or left > 0 {
    item = ItemId(worth.size)
    game.put_item(Item { id: item, name: "Item {worth.size}" })
    if worth.size <= 2 + size / 15 {
      (each, bundle) = (2 + rng.below(30), [1, 1, 2, 3, 5, 10][rng.below(6)])
      worth.push(each)
      offer(edit game, edit rng, [(gold, each * bundle)], [(item, bundle)])
    } else {
      add_recipes(edit game, edit rng, edit worth)
    }

    var price = worth[Int(item)] * (60 + rng.below(41)) / 100
    if left > 0 and game.exchanges.size + 3 * left >= size {
      price = worth[Int(item)] * 5 / 4
      left -= 1
    }

    offer(edit game, edit rng, [(item, 1)], [(gold, max(price, 1))])
    if rng.below(12) == 0 {
      gift = trade(game.exchanges.size, [], [(item, 1 + rng.below(9))], limit: 1 + rng.below(3))
      game.put_exchange(Exchange { ..gift, kind: :reward })
    }
  }

  game
}

fn add_recipes(edit game: Economy, edit rng: random.Rng, edit worth: List<Int>) {
  item = ItemId(worth.size)
  (parts, other_parts) = (ingredients(edit rng, worth), ingredients(edit rng, worth))
  var gets: List<(ItemId, Amount)> = [(item, [1, 1, 1, 2, 3][rng.below(5)])]
  scrap = ItemId(1 + rng.below(3))
  if rng.below(8) == 0 and cost(parts, worth) > 50 { gets.push((scrap, 1)) }
  each = max((cost(parts, worth) - cost(gets[1..], worth)) / gets[0].1, 1)
  worth.push(each)
  offer(edit game, edit rng, parts, gets)
  if rng.below(4) == 0 and Amount.of(cost(other_parts, worth) / each) is some(count) {
    offer(edit game, edit rng, other_parts, [(item, count)])
  }

  salvage = parts.map(((part, _)) => (part, Amount(1)))
  if rng.below(4) == 0 and cost(salvage, worth) <= each {
    offer(edit game, edit rng, [(item, 1)], salvage)
  }
}

fn ingredients(edit rng: random.Rng, worth: [Int]) -> List<(ItemId, Amount)> {
  var parts = Map<ItemId, Amount>()
  wanted = 2 + rng.below(2)
  while parts.size < wanted {
    id = 1 + rng.below(worth.size - 1)
    if worth[id] < 500_000 { parts[ItemId(id)] = 1 + rng.below(3) }
  }

  parts.into_list()
}

fn cost(parts: [(ItemId, Amount)], worth: [Int]) -> Int {
  parts.sum(((item, count)) => count * worth[Int(item)])
}

fn offer(
  edit game: Economy,
  edit rng: random.Rng,
  pays: [(ItemId, Amount)],
  gets: [(ItemId, Amount)],
) {
  limit = if rng.below(8) == 0 { Amount.of(1 + rng.below(50)) } else { none }
  exchange = trade(game.exchanges.size, pays, gets, limit)
  game.put_exchange(Exchange { ..exchange, is_new: rng.below(20) == 0 })
}
