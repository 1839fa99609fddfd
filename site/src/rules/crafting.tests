// Crafting games, whose loops are too long for the search of small groups.
import ./economy { Economy, Item }
import ./exchange { Amount, Exchange, ItemId, Kind }
import ./helpers { trade }

type Lines = [(Amount, Str)]

// Adds an exchange, and any items that it's the first to name.
pub fn add(
  edit game: Economy,
  name: Str,
  pays: Lines,
  gets: Lines,
  limit: Amount? = none,
  is_new: Bool = false,
) {
  (paid, got) = (side(edit game, pays), side(edit game, gets))
  kind = if pays.is_empty() { Kind.reward } else { Kind.recipe }
  game.put_exchange(Exchange { ..trade(game.exchanges.size, paid, got, limit), name, kind, is_new })
}

fn side(edit game: Economy, lines: Lines) -> List<(ItemId, Amount)> {
  lines.map(((count, name)) => {
    if game.items.first_where(item => item.name == name) is some(item) { return (item.id, count) }
    id = ItemId(game.items.size)
    game.put_item(Item { id, name, is_currency: name is "Gold" | "Gems" })
    (id, count)
  })
}

pub fn sword_game(sales: Amount? = none) -> Economy {
  var game = Economy()
  for (price, name) in [(10, "Ore"), (5, "Coal"), (4, "Log"), (6, "Hide")] {
    add(edit game, "Buy {name}", [(price, "Gold")], [(1, name)])
  }

  add(edit game, "Make Bar", [(2, "Ore"), (1, "Coal")], [(1, "Bar")])
  add(edit game, "Make Plank", [(2, "Log")], [(1, "Plank")])
  add(edit game, "Make Strap", [(2, "Hide")], [(1, "Strap")])
  add(edit game, "Make Blade", [(2, "Bar"), (1, "Coal")], [(1, "Blade")])
  add(edit game, "Make Hilt", [(1, "Plank"), (1, "Strap")], [(1, "Hilt")])
  add(edit game, "Make Sword", [(1, "Blade"), (1, "Hilt")], [(1, "Sword")])
  add(edit game, "Sell Sword", [(1, "Sword")], [(80, "Gold")], limit: sales)
  game
}

// Each link is made of the one before, and of a part that comes in sevens.
pub fn bundled_chain(links: Int, price: Amount, sales: Amount) -> Economy {
  var game = Economy()
  add(edit game, "Start", [(10, "Gold")], [(1, "Link 0")])
  for k in 1..=links {
    add(edit game, "Buy {k}", [(7, "Gold")], [(7, "Part {k}")])
    add(edit game, "Make {k}", [(1, "Part {k}"), (1, "Link {k - 1}")], [(1, "Link {k}")])
  }

  add(edit game, "Sell", [(1, "Link {links}")], [(price, "Gold")], limit: sales)
  game
}
