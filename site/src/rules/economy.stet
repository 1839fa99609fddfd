// A game's items and exchanges, and the changes that a designer can make to them.
import json { Json }
import unicode
import ./exchange { Exchange, ExchangeId, ItemId }

pub const plain_icon = "📦"

// A loop's profit is counted in a currency if it can be.
pub data Item { key id: ItemId, name: Text, icon: Text = plain_icon, is_currency: Bool = false }

pub Item is Json

pub type Economy { pub readonly items: List<Item>, pub readonly exchanges: List<Exchange> }
  // No exchange names an item that isn't there. A file that breaks this can't be opened.
  // allow(slow-guard): A thousand items and exchanges take only a few million comparisons.
  claim every exchange in @exchanges { are_known(@items, exchange) }
  // Totals and daily limits are counted by id, so two things with one id would be taken for one.
  // allow(slow-guard): A thousand items take half a million comparisons.
  claim every at in 0..@items.size {
    every earlier in 0..at { @items[earlier].id != @items[at].id }
  }
  // allow(slow-guard): So do a thousand exchanges.
  claim every at in 0..@exchanges.size {
    every earlier in 0..at { @exchanges[earlier].id != @exchanges[at].id }
  }

pub Economy is Json

fn has_id(items: [Item], id: ItemId) -> Bool { items.any(item => item.id == id) }

fn are_known(items: [Item], exchange: Exchange) -> Bool {
  exchange.pays.all((id, _) => has_id(items, id))
    and exchange.gets.all((id, _) => has_id(items, id))
}

pub fn Economy.new() -> Economy { Economy { items: [], exchanges: [] } }

pub fn Economy.item(self, id: ItemId) -> read Item? { @items.first_where(item => item.id == id) }

pub fn Economy.exchange(self, id: ExchangeId) -> read Exchange? {
  claim every exchange: Exchange {
    (result == exchange) == (@exchanges.has(exchange) and exchange.id == id)
  }

  @exchanges.first_where(exchange => exchange.id == id)
}

pub fn Economy.item_named(self, name: Str) -> read Item? {
  wanted = unicode.name_key(name)
  @items.first_where(item => unicode.name_key(item.name) == wanted)
}

pub fn Economy.sources_of(self, item: ItemId) -> List<Exchange> {
  claim result == @exchanges.filter(it => (it.gets.get(item) else 0) > (it.pays.get(item) else 0))

  @exchanges.filter(exchange => exchange.is_source_of(item))
}

pub fn Economy.uses_of(self, item: ItemId) -> List<Exchange> {
  claim result == @exchanges.filter(it => (it.pays.get(item) else 0) > 0)

  @exchanges.filter(exchange => exchange.is_use_of(item))
}

// These hand out as much as a player likes, so their limit was probably forgotten.
pub fn Economy.unlimited_gifts(self) -> List<Exchange> {
  claim result == @exchanges.filter(
    it => it.kind == :reward
      and it.pays.size == 0
      and it.daily_limit is none
      and not it.is_once_only
  )

  @exchanges.filter(exchange => exchange.is_gift() and exchange.is_unlimited())
}

pub fn Economy.has_once_only(self) -> Bool { @exchanges.any(exchange => exchange.is_once_only) }

// The currencies, and then the other items.
pub fn Economy.ranked_items(self) -> List<Item> { @items.sorted_by(item => not item.is_currency) }

fn unused_number(used: [Int]) -> Int {
  var number = used.size + 1
  while used.has(number) { number += 1 }
  number
}

pub fn Economy.unused_item_id(self) -> ItemId {
  claim every item in @items { item.id != result }

  ItemId(unused_number(@items.map(item => Int(item.id))))
}

pub fn Economy.unused_exchange_id(self) -> ExchangeId {
  claim every exchange in @exchanges { exchange.id != result }

  ExchangeId(unused_number(@exchanges.map(exchange => Int(exchange.id))))
}

// Replaces the item that has this one's id, or else adds it.
pub fn Economy.put_item(edit self, item: Item) {
  claim @items.has(item) and identical(@exchanges, old @exchanges)
  spec is_new = every other in old @items { other.id != item.id }
  claim if is_new { @items == old @items + [item] }
  claim if not is_new {
    @items == (old @items).map(it => if it.id == item.id { item } else { it })
  }

  if @items.find_where(other => other.id == item.id) is some(at) {
    @items[at] = item
  } else {
    @items.push(item)
  }
}

// Replaces the exchange that has this one's id, or else adds it.
pub fn Economy.put_exchange(edit self, exchange: Exchange) {
  require are_known(@items, exchange)
  claim @exchanges.has(exchange) and identical(@items, old @items)
  spec is_new = every other in old @exchanges { other.id != exchange.id }
  claim if is_new { @exchanges == old @exchanges + [exchange] }
  claim if not is_new {
    @exchanges == (old @exchanges).map(it => if it.id == exchange.id { exchange } else { it })
  }

  if @exchanges.find_where(other => other.id == exchange.id) is some(at) {
    @exchanges[at] = exchange
  } else {
    @exchanges.push(exchange)
  }
}

// An item takes its exchanges with it. To strike it out of a recipe would make that cheaper, and
// might open a loop that the game doesn't have.
pub fn Economy.remove_item(edit self, id: ItemId) {
  claim @items == (old @items).filter(item => item.id != id)
  claim @exchanges == (old @exchanges).filter(it => not it.pays.has(id) and not it.gets.has(id))

  @exchanges.retain(exchange => not exchange.mentions(id))
  prove every exchange in @exchanges { are_known(@items, exchange) and not exchange.mentions(id) }
  @items.retain(item => item.id != id)
}

pub fn Economy.remove_exchange(edit self, id: ExchangeId) {
  claim @exchanges == (old @exchanges).filter(exchange => exchange.id != id)
  claim identical(@items, old @items)

  @exchanges.retain(exchange => exchange.id != id)
}

pub fn Economy.without_once_only(self) -> Economy {
  claim result.exchanges == @exchanges.filter(exchange => not exchange.is_once_only)
  claim identical(result.items, @items)

  var repeatable = copy self
  repeatable.exchanges.retain(exchange => not exchange.is_once_only)
  repeatable
}
