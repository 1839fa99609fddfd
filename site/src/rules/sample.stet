// The economy that a first visit shows. Its update has a few mistakes in it, on purpose.
import ./economy { Economy, Item }
import ./exchange { Amount, Bag, Exchange, Kind }

type Lines = [(Amount, Str)]

const items: [(Str, Str)] = [
  ("🪙", "Gold"), ("💎", "Gems"), ("⚡", "Energy"), ("🪨", "Iron ore"), ("🪵", "Firewood"),
  ("🔩", "Iron bar"), ("🗡️", "Sword"), ("🌿", "Moonleaf"), ("🫙", "Jar"), ("🧪", "Elixir"),
  ("🎟️", "Fair ticket"), ("🐉", "Dragon scale"), ("🛡️", "Dragon shield"), ("🪶", "Griffin feather"),
]

pub fn economy() -> Economy {
  var game = Economy()
  for (icon, name) in items {
    game.put_item(Item {
      id: game.unused_item_id(),
      name,
      icon,
      is_currency: name is "Gold" | "Gems",
    })
  }

  add_live_game(edit game)
  add_update(edit game)
  game
}

fn add_live_game(edit game: Economy) {
  add(edit game, :reward, "Daily login", [], [(100, "Gold"), (30, "Energy")], limit: 1)
  add(edit game, :reward, "Watch an ad", [], [(2, "Gems")], limit: 5)
  add(edit game, :reward, "Clear the old mine", [(10, "Energy")], [(25, "Gold"), (4, "Iron ore")])
  add(edit game, :shop, "Refill energy", [(20, "Gems")], [(30, "Energy")], limit: 3)
  add(edit game, :shop, "Buy a sack of gold", [(10, "Gems")], [(500, "Gold")])
  add(edit game, :shop, "Buy ore", [(40, "Gold")], [(5, "Iron ore")])
  add(edit game, :shop, "Buy firewood", [(12, "Gold")], [(2, "Firewood")])
  add(edit game, :recipe, "Smelt iron", [(3, "Iron ore"), (1, "Firewood")], [(1, "Iron bar")])
  add(edit game, :recipe, "Forge a sword", [(2, "Iron bar"), (1, "Firewood")], [(1, "Sword")])

  // This beats the 48 gold that a sword's ore costs, but not the 66 with its firewood.
  add(edit game, :shop, "Sell a sword", [(1, "Sword")], [(60, "Gold")])
  add(edit game, :shop, "Buy jars", [(15, "Gold")], [(3, "Jar")])
  add(edit game, :reward, "Recycle jars", [(2, "Jar")], [(11, "Gold")], limit: 6)
}

fn add_update(edit game: Economy) {
  first = game.exchanges.size
  add(edit game, :shop, "Buy moonleaf", [(36, "Gold")], [(4, "Moonleaf")])
  add(edit game, :recipe, "Brew an elixir", [(2, "Moonleaf"), (1, "Jar")], [(1, "Elixir")])
  add(edit game, :shop, "Sell an elixir", [(1, "Elixir")], [(28, "Gold")])
  add(edit game, :shop, "Buy fair tickets", [(90, "Gold")], [(2, "Fair ticket")])
  add(edit game, :trade, "Prize booth", [(4, "Fair ticket")], [(5, "Gems")], limit: 4)
  add(
    edit game,
    :recipe,
    "Forge a dragon shield",
    [(3, "Dragon scale"), (2, "Iron bar")],
    [(1, "Dragon shield")],
  )
  add(edit game, :shop, "Sell a dragon shield", [(1, "Dragon shield")], [(900, "Gold")])
  add(
    edit game,
    :reward,
    "Griffin hunt",
    [(20, "Energy"), (1, "Sword")],
    [(2, "Griffin feather"), (1, "Sword")],
    limit: 1,
  )
  for exchange in copy game.exchanges[first..] {
    game.put_exchange(Exchange { ..exchange, is_new: true })
  }
}

fn add(edit game: Economy, kind: Kind, name: Str, pays: Lines, gets: Lines, limit: Amount? = none) {
  id = game.unused_exchange_id()
  game.put_exchange(Exchange {
    id,
    name,
    kind,
    pays: bag(game, pays),
    gets: bag(game, gets),
    daily_limit: limit,
  })
}

fn bag(game: Economy, lines: Lines) -> Bag {
  Map.of(
    lines,
    ((count, name)) => (game.item_named(name)?.id else panic("the sample lacks an item"), count),
  )
}
