// Recipes, shop prices, trades and rewards all have one shape: a player pays some items and gets
// others. That shape is an exchange, and doing it once is a batch.
import json { Json }

pub type ItemId = distinct Int
pub type ExchangeId = distinct Int

// This limit, with the one on batches, keeps every total exact in an Int.
pub const max_amount = 10_000_000

pub type Amount = Int where 1 <= it <= max_amount, "must be a whole number from 1 to 10,000,000"
pub type Bag = Map<ItemId, Amount>

pub table Kind | label: Str {
  recipe       | "Recipe"
  shop         | "Shop"
  trade        | "Trade"
  reward       | "Reward"
}

pub data Exchange {
  key id: ExchangeId,
  name: Text,
  kind: Kind,
  pays: Bag,
  gets: Bag,
  daily_limit: Amount? = none,  // This counts batches.
  is_once_only: Bool = false,   // A player can do one batch of it, ever.
  is_new: Bool = false,         // It comes with the update that's being checked.
} where not is_once_only or daily_limit is none, "can't both be once only and have a daily limit"

pub Exchange is Json

// The tightest kind of limit that a group of exchanges has. The worst leaks come first.
pub type Limit = no_limit | daily | once_only

// The worse the leak, the lower its rank.
pub fn Limit.rank(self) -> Int { Int(self) }

pub fn limit_of(group: [Exchange]) -> Limit {
  if group.any(it => it.is_once_only) { return :once_only }
  if group.all(it => it.is_unlimited()) { :no_limit } else { :daily }
}

// How much one batch of each exchange changes a player's stock of the item.
pub fn changes(group: [Exchange], item: ItemId) -> List<Int> { group.map(it => it.change(item)) }

pub fn items_of(group: [Exchange]) -> List<ItemId> {
  Set.of(group.flat_map(it => it.items())).keys()
}

pub fn count_in(bag: Bag, item: ItemId) -> Int { bag.get(item) else 0 }

// How much one batch changes a player's stock of an item.
pub fn Exchange.change(self, item: ItemId) -> Int { count_in(@gets, item) - count_in(@pays, item) }

// A gift is a reward that costs nothing. It's meant to make a player richer, so it's never part of
// a loop. Any other kind of exchange that costs nothing is a leak.
pub fn Exchange.is_gift(self) -> Bool { @kind == :reward and @pays.is_empty() }

// Whether a player can do as many batches as they like, straight away.
pub fn Exchange.is_unlimited(self) -> Bool { @daily_limit is none and not @is_once_only }

// Whether going from `saved` to this could open a loop, or make one pay more.
pub fn Exchange.is_more_generous_than(self, saved: Exchange) -> Bool {
  spec charges_less = any item: ItemId { (@pays.get(item) else 0) < (saved.pays.get(item) else 0) }
  spec gives_more = any item: ItemId { (@gets.get(item) else 0) > (saved.gets.get(item) else 0) }
  spec was_free = saved.kind == :reward and saved.pays.size == 0
  claim result
    == (charges_less
      or gives_more
      or saved.daily_limit is some(was)
        and not (@is_once_only or @daily_limit is some(now) and now <= was)
      or saved.is_once_only and not @is_once_only
      or was_free and (@kind != :reward or @pays.size > 0))

  saved.pays.any((item, count) => count_in(@pays, item) < count)
    or @gets.any((item, count) => count > count_in(saved.gets, item))
    or @looseness() > saved.looseness()
    or saved.is_gift() and not @is_gift()
}

// Ranks limits from the tightest. Once only is below any daily limit, and no limit is above them.
fn Exchange.looseness(self) -> Int {
  if @is_once_only { 0 } else { @daily_limit else max_amount + 1 }
}

// A tool that's paid and handed back has to come from somewhere else, so this isn't its source.
pub fn Exchange.is_source_of(self, item: ItemId) -> Bool { @change(item) > 0 }

pub fn Exchange.is_use_of(self, item: ItemId) -> Bool { @pays.has(item) }

pub fn Exchange.mentions(self, item: ItemId) -> Bool { @pays.has(item) or @gets.has(item) }

pub fn Exchange.items(self) -> List<ItemId> { @pays.keys() + @gets.keys() }

// The items that a batch leaves more of.
pub fn Exchange.products(self) -> List<ItemId> { @gets.keys().filter(item => @change(item) > 0) }

// The items that a batch leaves less of.
pub fn Exchange.costs(self) -> List<ItemId> { @pays.keys().filter(item => @change(item) < 0) }
