// Crafting games, whose loops are too long for the search of small groups.
import random
import ./economy { Economy, Item }
import ./exchange { Amount, Exchange, ItemId }
import ./helpers { add, gold, trade }

// Eleven exchanges make and sell a Sword, for 5 Gold over its cost.
pub fn sword_game(sales: Amount? = none) -> Economy {
  var game = Economy()
  for (price, name) in [(10, "Ore"), (5, "Coal"), (4, "Log"), (6, "Hide")] {
    add(edit game, "Buy {name}", [(price, "Gold")], [(1, name)])
  }

  add(edit game, "Make Bar", [(2, "Ore"), (1, "Coal")], [(1, "Bar")])
  add(edit game, "Make Plank", [(2, "Log")], [(1, "Plank")])
  add(edit game, "Make Strap", [(2, "Hide")], [(1, "Strap")])
  add(edit game, "Make Blade", [(2, "Bar"), (1, "Coal")], [(1, "Blade")])
  add(edit game, "Make Hilt", [(1, "Plank"), (1, "Strap")], [(1, "Hilt")])
  add(edit game, "Make Sword", [(1, "Blade"), (1, "Hilt")], [(1, "Sword")])
  add(edit game, "Sell Sword", [(1, "Sword")], [(80, "Gold")], limit: sales)
  game
}

// Each link is made of the one before, and of a part that comes in sevens.
pub fn bundled_chain(links: Int, price: Amount, sales: Amount) -> Economy {
  var game = Economy()
  add(edit game, "Start", [(10, "Gold")], [(1, "Link 0")])
  for k in 1..=links {
    add(edit game, "Buy {k}", [(7, "Gold")], [(7, "Part {k}")])
    add(edit game, "Make {k}", [(1, "Part {k}"), (1, "Link {k - 1}")], [(1, "Link {k}")])
  }

  add(edit game, "Sell", [(1, "Link {links}")], [(price, "Gold")], limit: sales)
  game
}

// The update adds a Shield, made of the Sword's parts. Its sale has no limit, and the Sword's has.
pub fn shield_game() -> Economy {
  var game = sword_game(sales: 3)
  parts: List<(Amount, Str)> = [(1, "Bar"), (1, "Plank"), (1, "Strap")]
  add(edit game, "Make Shield", parts, [(1, "Shield")], is_new: true)
  add(edit game, "Sell Shield", [(1, "Shield")], [(52, "Gold")], is_new: true)
  game
}

// Each tier is made of the one before and a part. It sells for just what it cost, unless it's one
// of those that are `raised`.
pub fn tiers(count: Int, raised: [Int] = [], by: Int = 1, sales: Amount? = none) -> Economy {
  var game = Economy()
  for k in 1..=count {
    (part, tier, below) = ("Part {k}", "Tier {k}", "Tier {k - 1}")
    add(edit game, "Buy {part}", [(10, "Gold")], [(1, part)])
    parts: List<(Amount, Str)> = [(1, part), (1, below)]
    add(edit game, "Make {tier}", parts[..min(k, 2)], [(1, tier)])
    price = 10 * k + if raised.has(k) { by } else { 0 }
    add(edit game, "Sell {tier}", [(1, tier)], [(price, "Gold")], limit: sales)
  }

  add(edit game, "Daily login", [], [(100, "Gold")], limit: 1)
  game
}

// Each item of a tier is made from three of the tier below, and one of the top tier sells at a
// profit. A recipe gives as many as it takes, and up to `uneven` more.
pub fn lattice(height: Int, width: Int, uneven: Int = 0, seed: Int = 0) -> Economy {
  var game = Economy(), rng = random.new(u64(seed))
  for j in 0..width {
    add(edit game, "Buy T0-{j}", [(10, "Gold")], [(1, "T0-{j}")])
  }

  for t in 1..height {
    for j in 0..width {
      names = [0, 1, 5].map(over => "T{t - 1}-{(j + over) % width}")
      parts: List<(Amount, Str)> = [
        (1 + (t + j) % 5, names[0]),
        (1 + t * j % 4, names[1]),
        (2, names[2]),
      ]
      made = parts.sum(part => Int(part.0)) + rng.below(uneven + 1)
      add(edit game, "Make T{t}-{j}", parts, [(made, "T{t}-{j}")])
    }
  }

  add(edit game, "Sell", [(1, "T{height - 1}-0")], [(12, "Gold")])
  game
}

// A shop sells raw items in bundles, and the rest are crafted from two or three earlier ones. Some
// have a second recipe or a by-product, or can be salvaged, and a few are free rewards. Only the
// sales of the last `overpriced` items give more than they take.
pub fn workshop(seed: Int, size: Int, overpriced: Int = 0) -> Economy {
  var game = Economy(), rng = random.new(u64(seed))
  game.put_item(Item { id: gold, name: "Gold", is_currency: true })
  var worth: List<Int> = [1], left = overpriced
  while game.exchanges.size < size or left > 0 {
    item = ItemId(worth.size)
    game.put_item(Item { id: item, name: "Item {worth.size}" })
    if worth.size <= 2 + size / 15 {
      (each, bundle) = (2 + rng.below(30), [1, 1, 2, 3, 5, 10][rng.below(6)])
      worth.push(each)
      offer(edit game, edit rng, [(gold, each * bundle)], [(item, bundle)])
    } else {
      add_recipes(edit game, edit rng, edit worth)
    }

    var price = worth[Int(item)] * (60 + rng.below(41)) / 100
    if left > 0 and game.exchanges.size + 3 * left >= size {
      price = worth[Int(item)] * 5 / 4
      left -= 1
    }

    offer(edit game, edit rng, [(item, 1)], [(gold, max(price, 1))])
    if rng.below(12) == 0 {
      gift = trade(game.exchanges.size, [], [(item, 1 + rng.below(9))], limit: 1 + rng.below(3))
      game.put_exchange(Exchange { ..gift, kind: :reward })
    }
  }

  game
}

fn add_recipes(edit game: Economy, edit rng: random.Rng, edit worth: List<Int>) {
  item = ItemId(worth.size)
  (parts, other_parts) = (ingredients(edit rng, worth), ingredients(edit rng, worth))
  var gets: List<(ItemId, Amount)> = [(item, [1, 1, 1, 2, 3][rng.below(5)])]
  scrap = ItemId(1 + rng.below(3))
  if rng.below(8) == 0 and cost(parts, worth) > 50 { gets.push((scrap, 1)) }
  each = max((cost(parts, worth) - cost(gets[1..], worth)) / gets[0].1, 1)
  worth.push(each)
  offer(edit game, edit rng, parts, gets)
  if rng.below(4) == 0 and Amount.of(cost(other_parts, worth) / each) is some(count) {
    offer(edit game, edit rng, other_parts, [(item, count)])
  }

  salvage = parts.map(((part, _)) => (part, Amount(1)))
  if rng.below(4) == 0 and cost(salvage, worth) <= each {
    offer(edit game, edit rng, [(item, 1)], salvage)
  }
}

fn ingredients(edit rng: random.Rng, worth: [Int]) -> List<(ItemId, Amount)> {
  var parts = Map<ItemId, Amount>()
  wanted = 2 + rng.below(2)
  while parts.size < wanted {
    id = 1 + rng.below(worth.size - 1)
    if worth[id] < 500_000 { parts[ItemId(id)] = 1 + rng.below(3) }
  }

  parts.into_list()
}

fn cost(parts: [(ItemId, Amount)], worth: [Int]) -> Int {
  parts.sum(((item, count)) => count * worth[Int(item)])
}

fn offer(
  edit game: Economy,
  edit rng: random.Rng,
  pays: [(ItemId, Amount)],
  gets: [(ItemId, Amount)],
) {
  limit = if rng.below(8) == 0 { Amount.of(1 + rng.below(50)) } else { none }
  exchange = trade(game.exchanges.size, pays, gets, limit)
  game.put_exchange(Exchange { ..exchange, is_new: rng.below(20) == 0 })
}
