// Short ways for the tests to write exchanges and games, and to compare the loops that are found.
import random
import ./economy { Economy, Item }
import ./exchange { Amount, Exchange, ExchangeId, ItemId, Kind }
import ./leak { Leak }
import ./replay { Batches, Step }

pub const gold = ItemId(0)
pub const ore = ItemId(1)
pub const coal = ItemId(2)
pub const ingot = ItemId(3)
pub const hammer = ItemId(4)

pub fn trade(
  id: Int,
  pays: [(ItemId, Amount)],
  gets: [(ItemId, Amount)],
  limit: Amount? = none,
) -> Exchange {
  Exchange {
    id: ExchangeId(id),
    name: "Trade {id}",
    kind: :trade,
    pays: Map.of(pays, pair => pair),
    gets: Map.of(gets, pair => pair),
    daily_limit: limit,
  }
}

pub fn free_reward(id: Int, gets: [(ItemId, Amount)]) -> Exchange {
  Exchange { ..trade(id, [], gets), kind: :reward }
}

pub fn once(exchange: Exchange) -> Exchange {
  Exchange { ..exchange, daily_limit: none, is_once_only: true }
}

pub fn times(batches: Batches, exchange: Exchange) -> Step { Step { exchange, batches } }

// Each loop as its sorted ids, which is how the model lists them.
pub fn id_lists(leaks: [Leak]) -> List<List<Int>> { leaks.map(it => it.ids().map(id => Int(id))) }

// Makes up an exchange among so few items that loops, tools and by-products are all common.
pub fn random_trade(id: Int, edit rng: random.Rng) -> Exchange {
  limit = if rng.below(2) == 0 { Amount.of(1 + rng.below(6)) } else { none }
  kind = Kind.all[rng.below(Kind.all.size)]
  Exchange { ..trade(id, random_side(edit rng), random_side(edit rng), limit), kind }
}

fn random_side(edit rng: random.Rng) -> List<(ItemId, Amount)> {
  size = [0, 1, 1, 1, 1, 1, 1, 2, 2, 2][rng.below(10)]
  List.filled_by(size, _ => (ItemId(rng.below(4)), 1 + rng.below(5)))
}

// The five items above, of which gold is the currency, with these exchanges.
pub fn economy_of(exchanges: [Exchange]) -> Economy {
  var economy = Economy()
  for id, name in ["Gold", "Ore", "Coal", "Ingot", "Hammer"] {
    economy.put_item(Item { id: ItemId(id), name, is_currency: id == 0 })
  }

  for exchange in exchanges { economy.put_exchange(exchange) }
  economy
}

type Lines = [(Amount, Str)]

// Adds an exchange, and any items that it's the first to name.
pub fn add(
  edit game: Economy,
  name: Str,
  pays: Lines,
  gets: Lines,
  limit: Amount? = none,
  is_once_only: Bool = false,
  is_new: Bool = false,
) {
  (paid, got) = (side(edit game, pays), side(edit game, gets))
  kind = if pays.is_empty() { Kind.reward } else { Kind.recipe }
  game.put_exchange(Exchange {
    ..trade(game.exchanges.size, paid, got, limit),
    name,
    kind,
    is_once_only,
    is_new,
  })
}

fn side(edit game: Economy, lines: Lines) -> List<(ItemId, Amount)> {
  lines.map(((count, name)) => {
    if game.items.first_where(item => item.name == name) is some(item) { return (item.id, count) }
    id = ItemId(game.items.size)
    game.put_item(Item { id, name, is_currency: name is "Gold" | "Gems" })
    (id, count)
  })
}
