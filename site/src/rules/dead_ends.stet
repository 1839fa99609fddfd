// Items that a player can't get, or can't do anything with.
import ./economy { Economy, Item }
import ./exchange { Exchange, ItemId }

pub fn without_source(economy: Economy) -> List<Item> {
  claim every item: Item {
    result.has(item)
      == (economy.items.has(item) and every exchange in economy.exchanges {
        (exchange.gets.get(item.id) else 0) <= (exchange.pays.get(item.id) else 0)
      })
  }

  economy.items.filter(item => not economy.exchanges.any(it => it.is_source_of(item.id)))
}

pub fn without_use(economy: Economy) -> List<Item> {
  claim every item: Item {
    result.has(item)
      == (economy.items.has(item)
        and every exchange in economy.exchanges { not exchange.pays.has(item.id) })
  }

  economy.items.filter(item => not economy.exchanges.any(it => it.is_use_of(item.id)))
}

spec fn adds(exchange: Exchange, item: ItemId) -> Bool {
  (exchange.gets.get(item) else 0) > (exchange.pays.get(item) else 0)
}

// Each way to get the item, if there is one, has to be paid for with something that's missing.
spec fn is_cut_off(economy: Economy, item: ItemId, missing: [ItemId]) -> Bool {
  every exchange in economy.exchanges {
    if adds(exchange, item) {
      any paid, _ in exchange.pays { missing.has(paid) }
    }
  }
}

// Going without these items cuts off no others. So they include all those with no source.
spec fn cuts_off_no_more(economy: Economy, missing: [ItemId]) -> Bool {
  every item in economy.items {
    if is_cut_off(economy, item.id, missing) { missing.has(item.id) }
  }
}

// These items cut each other off, and not just in a circle: it all follows from those with no
// source.
spec fn are_out_of_reach(economy: Economy, missing: [ItemId]) -> Bool {
  (every id in missing { is_cut_off(economy, id, missing) }) and every others: List<ItemId> {
    if cuts_off_no_more(economy, others) {
      every id in missing { others.has(id) }
    }
  }
}

// A player who starts with nothing can only pay with what an earlier exchange gave them.
spec fn starts_from_nothing(economy: Economy, played: [Exchange]) -> Bool {
  every at in 0..played.size {
    economy.exchanges.has(played[at]) and every paid, _ in played[at].pays {
      any earlier in 0..at { adds(played[earlier], paid) }
    }
  }
}

spec fn can_get(economy: Economy, item: ItemId) -> Bool {
  any played: List<Exchange> {
    starts_from_nothing(economy, played) and any at in 0..played.size { adds(played[at], item) }
  }
}

// These have sources, but each of those needs an item that has none, or that's blocked in its turn.
pub fn blocked(economy: Economy) -> List<Item> {
  spec listed = (without_source(economy) + result).map(item => item.id)
  claim every item in result {
    economy.items.has(item) and not without_source(economy).has(item)
  }

  claim are_out_of_reach(economy, listed) and cuts_off_no_more(economy, listed)

  // Nothing that a new player could ever get is called blocked.
  claim every played: List<Exchange> {
    if starts_from_nothing(economy, played) {
      every at in 0..played.size {
        every item in result { not adds(played[at], item.id) }
      }
    }
  } by {
    stay_out_of_reach(economy, listed, played, played.size)
  }

  // No item that's out of a new player's reach goes unlisted.
  claim every item in economy.items {
    can_get(economy, item.id) or without_source(economy).has(item) or result.has(item)
  }

  sourceless = without_source(economy)
  missing = with_all_cut_off(economy, sourceless)
  found = economy.items.filter(item => missing.has(item.id) and not sourceless.has(item))
  proof lists_the_missing(economy, missing, sourceless + found)
  found
}

// The ids of the items with no source, and of all those that they cut off.
fn with_all_cut_off(economy: Economy, sourceless: [Item]) -> Set<ItemId> {
  proved require every item in sourceless {
    economy.items.has(item) and is_cut_off(economy, item.id, [])
  }

  claim every id in result {
    any item in economy.items { item.id == id }
  }

  claim are_out_of_reach(economy, result.keys()) and cuts_off_no_more(economy, result.keys())

  var missing = Set.of(sourceless.map(item => item.id))
  loop {
    invariant every id in missing {
      any item in economy.items { item.id == id }
    }

    invariant are_out_of_reach(economy, missing.keys())

    known = missing.size
    for at, item in economy.items {
      invariant every id in missing {
        any it in economy.items { it.id == id }
      }

      invariant are_out_of_reach(economy, missing.keys())
      invariant missing.size >= known
      invariant if missing.size == known {
        every it in economy.items[..at] {
          if is_cut_off(economy, it.id, missing.keys()) { missing.has(it.id) }
        }
      }

      if needs_any_of(economy, item.id, missing) { missing.add(item.id) }
    }

    if missing.size == known { return missing }
  }
}

fn needs_any_of(economy: Economy, item: ItemId, missing: Set<ItemId>) -> Bool {
  claim result == is_cut_off(economy, item, missing.keys())

  economy.exchanges.all(exchange => {
    not exchange.is_source_of(item) or exchange.pays.any((paid, _) => missing.has(paid))
  })
}

pub table DeadEnd | label: Str  | meaning: Str {
  no_source       | "No source" | "Nothing gives a player any."
  blocked         | "Blocked"   | "Every source needs something that a player can't get."
  no_use          | "No use"    | "Nothing takes it as payment."
}

pub fn DeadEnd.items(self, economy: Economy) -> List<Item> {
  match self {
    :no_source => without_source(economy)
    :blocked => blocked(economy)
    :no_use => without_use(economy)
  }
}

// Each item that's a dead end, with the first kind that it is.
pub fn by_item(economy: Economy) -> Map<ItemId, DeadEnd> {
  var found = Map<ItemId, DeadEnd>()
  for kind in reverse DeadEnd.all {
    for item in kind.items(economy) { found[item.id] = kind }
  }

  found
}

// Ids are unique, so what's known of the missing ids holds for the list of their items.
proof fn lists_the_missing(economy: Economy, missing: Set<ItemId>, items: [Item]) {
  require every id in missing {
    any item in economy.items { item.id == id }
  }

  require every item: Item {
    items.has(item) == (economy.items.has(item) and missing.has(item.id))
  }

  require are_out_of_reach(economy, missing.keys()) and cuts_off_no_more(economy, missing.keys())

  spec ids = items.map(item => item.id)
  claim are_out_of_reach(economy, ids) and cuts_off_no_more(economy, ids)

  prove every item in items { ids.has(item.id) }
  prove every id in missing { ids.has(id) }
  prove every id in ids { missing.has(id) }
  prove every id: ItemId {
    is_cut_off(economy, id, ids) == is_cut_off(economy, id, missing.keys())
  }
}

// The first missing item that a player got would have had to be paid for with another.
proof fn stay_out_of_reach(economy: Economy, missing: [ItemId], played: [Exchange], count: Int) {
  require every id in missing { is_cut_off(economy, id, missing) }
  require starts_from_nothing(economy, played) and 0 <= count <= played.size
  claim every at in 0..count {
    every id in missing { not adds(played[at], id) }
  }

  if count > 0 { stay_out_of_reach(economy, missing, played, count - 1) }
}
