// Items that a player can't get, or can't do anything with.
import ./economy { Economy, Item }
import ./exchange { ItemId }

pub fn without_source(economy: Economy) -> List<Item> {
  claim every item: Item {
    result.has(item)
      == (economy.items.has(item) and every exchange in economy.exchanges {
        (exchange.gets.get(item.id) else 0) <= (exchange.pays.get(item.id) else 0)
      })
  }

  economy.items.filter(item => not economy.exchanges.any(it => it.is_source_of(item.id)))
}

pub fn without_use(economy: Economy) -> List<Item> {
  claim every item: Item {
    result.has(item)
      == (economy.items.has(item)
        and every exchange in economy.exchanges { not exchange.pays.has(item.id) })
  }

  economy.items.filter(item => not economy.exchanges.any(it => it.is_use_of(item.id)))
}

// These have sources, but each of those needs an item that has none, or that's blocked in its turn.
pub fn blocked(economy: Economy) -> List<Item> {
  sourceless = without_source(economy)
  var missing = Set.of(sourceless.map(item => item.id))
  loop {
    known = missing.size
    for item in economy.items {
      if needs_any_of(economy, item.id, missing) { missing.add(item.id) }
    }

    if missing.size == known { break }
  }

  economy.items.filter(item => missing.has(item.id) and not sourceless.has(item))
}

fn needs_any_of(economy: Economy, item: ItemId, missing: Set<ItemId>) -> Bool {
  economy.exchanges.all(exchange => {
    not exchange.is_source_of(item) or exchange.pays.any((paid, _) => missing.has(paid))
  })
}

pub table DeadEnd | label: Str  | meaning: Str {
  no_source       | "No source" | "Nothing gives a player any."
  blocked         | "Blocked"   | "Every source needs something that a player can't get."
  no_use          | "No use"    | "Nothing takes it as payment."
}

pub fn DeadEnd.items(self, economy: Economy) -> List<Item> {
  match self {
    :no_source => without_source(economy)
    :blocked => blocked(economy)
    :no_use => without_use(economy)
  }
}

// Each item that's a dead end, with the first kind that it is.
pub fn by_item(economy: Economy) -> Map<ItemId, DeadEnd> {
  var found = Map<ItemId, DeadEnd>()
  for kind in reverse DeadEnd.all {
    for item in kind.items(economy) { found[item.id] = kind }
  }

  found
}
