// Items that a player can't get, or can't do anything with.
import ./economy { Economy, Item }
import ./exchange { Exchange, ItemId }

pub fn without_source(economy: Economy) -> List<Item> {
  claim every item: Item {
    result.has(item)
      == (economy.items.has(item) and every exchange in economy.exchanges {
        (exchange.gets.get(item.id) else 0) <= (exchange.pays.get(item.id) else 0)
      })
  }

  economy.items.filter(item => not economy.exchanges.any(it => it.is_source_of(item.id)))
}

pub fn without_use(economy: Economy) -> List<Item> {
  claim every item: Item {
    result.has(item)
      == (economy.items.has(item)
        and every exchange in economy.exchanges { not exchange.pays.has(item.id) })
  }

  economy.items.filter(item => not economy.exchanges.any(it => it.is_use_of(item.id)))
}

spec fn adds(exchange: Exchange, item: ItemId) -> Bool {
  (exchange.gets.get(item) else 0) > (exchange.pays.get(item) else 0)
}

// A player who starts with nothing can only pay with what an earlier exchange gave them.
spec fn starts_from_nothing(economy: Economy, played: [Exchange]) -> Bool {
  every at in 0..played.size {
    economy.exchanges.has(played[at]) and every paid, _ in played[at].pays {
      any earlier in 0..at { adds(played[earlier], paid) }
    }
  }
}

spec fn gives(played: [Exchange], item: ItemId) -> Bool {
  any exchange in played { adds(exchange, item) }
}

spec fn can_get(economy: Economy, item: ItemId) -> Bool {
  any played: List<Exchange> { starts_from_nothing(economy, played) and gives(played, item) }
}

// These have sources, but a player who starts with nothing can never pay for any of them.
pub fn blocked(economy: Economy) -> List<Item> {
  claim every item in result {
    economy.items.has(item) and not without_source(economy).has(item)
  }

  // Nothing that a new player could ever get is called blocked.
  claim every item in result { not can_get(economy, item.id) }

  // No item that's out of a new player's reach goes unlisted.
  claim every item in economy.items {
    can_get(economy, item.id) or without_source(economy).has(item) or result.has(item)
  }

  sourceless = without_source(economy)
  played = tour(economy)
  held = Set.of(played.flat_map(exchange => exchange.products()))
  prove every id: ItemId { held.has(id) == gives(played, id) }
  economy.items.filter(item => not held.has(item.id) and not sourceless.has(item))
}

// Exchanges that take a new player to every item within their reach. Amounts and limits don't
// matter here: whatever can be got once counts as within reach, even from a once-only exchange.
fn tour(economy: Economy) -> List<Exchange> {
  claim starts_from_nothing(economy, result)
  claim every other: List<Exchange> {
    if starts_from_nothing(economy, other) {
      every id: ItemId {
        if gives(other, id) { gives(result, id) }
      }
    }
  } by {
    gets_no_further(economy, result, other, other.size)
  }

  var held = Set<ItemId>(), played = List<Exchange>()
  loop {
    invariant starts_from_nothing(economy, played)
    invariant every id: ItemId { held.has(id) == gives(played, id) }

    next = economy.exchanges.first_where(it => unlocks_more(it, held)) else return played
    products = next.products()
    for at, product in products {
      invariant every id: ItemId {
        held.has(id) == (gives(played, id) or products[..at].has(id))
      }

      held.add(product)
    }

    prove every id: ItemId { held.has(id) == (gives(played, id) or adds(next, id)) }
    played.push(next)
  }
}

// It can be paid for with what's held, and gives something that isn't.
fn unlocks_more(exchange: Exchange, held: Set<ItemId>) -> Bool {
  exchange.pays.all((id, _) => held.has(id)) and exchange.gets.any((id, _) => not held.has(id))
}

pub table DeadEnd | label: Str  | meaning: Str {
  no_source       | "No source" | "Nothing gives a player any."
  blocked         | "Blocked"   | "Every source needs something that a new player can't get."
  no_use          | "No use"    | "Nothing takes it as payment."
}

pub fn DeadEnd.items(self, economy: Economy) -> List<Item> {
  match self {
    :no_source => without_source(economy)
    :blocked => blocked(economy)
    :no_use => without_use(economy)
  }
}

// Each item that's a dead end, with the first kind that it is.
pub fn by_item(economy: Economy) -> Map<ItemId, DeadEnd> {
  var found = Map<ItemId, DeadEnd>()
  for kind in reverse DeadEnd.all {
    for item in kind.items(economy) { found[item.id] = kind }
  }

  found
}

// The first item that another player got beyond the tour would have been paid for with its items.
proof fn gets_no_further(economy: Economy, toured: [Exchange], other: [Exchange], count: Int) {
  require every exchange in economy.exchanges {
    if every paid, _ in exchange.pays { gives(toured, paid) } {
      every got, _ in exchange.gets { gives(toured, got) }
    }
  }

  require starts_from_nothing(economy, other) and 0 <= count <= other.size
  claim every at in 0..count {
    every id: ItemId {
      if adds(other[at], id) { gives(toured, id) }
    }
  }

  if count > 0 { gets_no_further(economy, toured, other, count - 1) }
}
