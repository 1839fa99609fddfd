// An exchange as it's typed into a form. It names its items in words, so that a recipe can bring
// new ones with it.
import unicode
import ./economy { Economy, Item }
import ./exchange { Amount, Bag, Exchange, ExchangeId, ItemId, Kind }
import ./item_icons

pub data Line { key id: Int, count: Amount? = 1, name: Text = "" }

pub data Entry {
  id: ExchangeId? = none,  // This is none until it has been saved.
  name: Text = "",
  kind: Kind = :recipe,
  pays: List<Line> = [Line { id: 0 }],
  gets: List<Line> = [Line { id: 0 }],
  daily_limit: Amount? = none,  // This is put aside while it's once only.
  is_once_only: Bool = false,
  is_new: Bool = true,
  // Until the designer sets the box herself, saving works out the mark.
  is_mark_chosen: Bool = false,
}

pub data Mistake { message: Text }

pub fn Entry.of(exchange: Exchange, economy: Economy) -> Entry {
  Entry {
    id: exchange.id,
    name: exchange.name,
    kind: exchange.kind,
    pays: lines_of(exchange.pays, economy),
    gets: lines_of(exchange.gets, economy),
    daily_limit: exchange.daily_limit,
    is_once_only: exchange.is_once_only,
    is_new: exchange.is_new,
  }
}

fn lines_of(bag: Bag, economy: Economy) -> List<Line> {
  List.filled_by(bag.size, id => Line {
    id,
    count: bag.value_at(id),
    name: economy.item(bag.key_at(id))?.name
      else panic("an exchange names only its economy's items"),
  })
}

// Whatever a player can do with `edited`, in a loop, could be done as well and as often with
// `before`.
spec fn opens_nothing(edited: Exchange, before: Exchange) -> Bool {
  (every item: ItemId { edited.change(item) <= before.change(item) })
    and (edited.is_gift() or not before.is_gift())
    and (edited.is_once_only or not before.is_once_only)
    and if before.daily_limit is some(limit) {
      edited.is_once_only or edited.daily_limit is some(now) and now <= limit
    }
}

// Returns the economy with this exchange in it, and any items that are new.
pub fn Entry.saved_in(self, take economy: Economy) -> Economy fails Mistake {
  // Saving one exchange never costs the designer another, or an item.
  claim if succeeds {
    every other in old economy.exchanges { other.id == @id or result.exchanges.has(other) }
  }

  claim if succeeds {
    every item in old economy.items { result.items.has(item) }
  }

  // No new leak can pass for a live one, unless the designer has unticked the box.
  claim if succeeds and (@is_new or not @is_mark_chosen) {
    every saved in result.exchanges {
      saved.is_new or any before in old economy.exchanges {
        before.id == saved.id and opens_nothing(saved, before)
      }
    }
  }

  // The mark is the designer's choice if she made one, and otherwise only a better deal changes it.
  claim if succeeds {
    every saved in result.exchanges {
      every before in old economy.exchanges {
        if saved.id == @id and before.id == @id {
          saved.is_new
            == if @is_mark_chosen {
              @is_new
            } else {
              before.is_new or saved.is_more_generous_than(before)
            }
        }
      }
    }
  }

  var mistakes = List<Mistake>()
  exchange = @as_exchange(edit economy, edit mistakes)
  if mistakes.first() is some(mistake) { fail mistake }
  if exchange.items().is_empty() {
    fail Mistake { message: "Name something that the player pays or gets." }
  }

  economy.put_exchange(exchange)
  economy
}

// Whether "New in this update" is ticked. The form may still be half typed.
pub fn Entry.is_marked(self, take economy: Economy) -> Bool {
  var mistakes = List<Mistake>()
  @as_exchange(edit economy, edit mistakes).is_new
}

// Reads as much as can be read, and adds any new items to the economy.
fn Entry.as_exchange(self, edit economy: Economy, edit mistakes: List<Mistake>) -> Exchange {
  pays = read_lines(@pays, edit economy, edit mistakes)
  gets = read_lines(@gets, edit economy, edit mistakes)
  name = unicode.trim(@name)
  var typed = Exchange {
    id: @id else economy.unused_exchange_id(),
    name: if name.is_empty() { usual_name(@kind, pays, gets, economy) } else { "{name}" },
    kind: @kind,
    pays,
    gets,
    daily_limit: if @is_once_only { none } else { @daily_limit },
    is_once_only: @is_once_only,
    is_new: @is_new,
  }

  // This goes by what's saved now, since another tab may have changed or deleted the exchange.
  if not @is_mark_chosen {
    typed.is_new = match economy.exchange(typed.id) {
      some(saved) => saved.is_new or typed.is_more_generous_than(saved)
      none => true
    }
  }

  typed
}

fn read_lines(lines: [Line], edit economy: Economy, edit mistakes: List<Mistake>) -> Bag {
  var bag = Bag()
  for line in lines {
    read_line(line, edit bag, edit economy) catch mistake { mistakes.push(mistake) }
  }

  bag
}

// Only an untouched line is skipped, so an ingredient that's half entered can't go uncharged.
fn read_line(line: Line, edit bag: Bag, edit economy: Economy) {
  name = unicode.trim(line.name)
  if name.is_empty() {
    if line.count is some(count) and count != 1 {
      fail Mistake { message: "Say which item the {count.with_commas()} is for." }
    }

    return
  }

  count = line.count else fail Mistake { message: "Say how many of {name}." }
  item = find_or_add(name, edit economy)
  total = Amount.of((bag.get(item) else 0) + count)
  bag[item] = total else fail Mistake { message: "That comes to more than 10,000,000 of {name}." }
}

fn find_or_add(name: Str, edit economy: Economy) -> ItemId {
  if economy.item_named(name) is some(item) { return item.id }
  id = economy.unused_item_id()
  economy.put_item(Item { id, name, icon: item_icons.guess(name) })
  id
}

fn usual_name(kind: Kind, pays: Bag, gets: Bag, economy: Economy) -> Text {
  paid = main_item(pays, economy)
  got = main_item(gets, economy) else return "Spend {paid?.name else ""}"
  match (kind, paid) {
    (:recipe, _) => "Craft {got.name}"
    (:shop, some(sold)) if got.is_currency and not sold.is_currency => "Sell {sold.name}"
    (:shop, some(price)) if price.is_currency => "Buy {got.name}"
    (:shop | :trade, some(given)) => "{given.name} for {got.name}"
    else => "Earn {got.name}"
  }
}

fn main_item(bag: Bag, economy: Economy) -> Item? { economy.item(try bag.keys().first()) }
