// Made-up games in which long loops are common, and one unit in millions may decide a profit.
import random
import ./economy { Economy, Item }
import ./exchange { Amount, Exchange, ItemId, max_amount }
import ./helpers { trade }

const max_worth = 5

// Up to nine items trade round a ring, and up to four more exchanges cut across it. They come in
// any order, with up to three items a side, and any of the items may be a currency.
pub fn near_fair(seed: Int) -> Economy {
  var rng = random.new(u64(seed))
  ring_size = 1 + seed % 9
  item_count = ring_size + rng.below(2)
  var game = with_items(item_count, edit rng)
  largest_lot = [1, 4, 100, max_amount / max_worth][rng.below(4)]
  lots = List.filled_by(item_count, _ => 1 + rng.below(largest_lot))
  var exchanges = List.filled_by(ring_size + rng.below(5), id => {
    if id < ring_size {
      return near_fair_trade(id, id, (id + 1) % ring_size, lots, edit rng)
    }

    (from, to) = (rng.below(item_count), rng.below(item_count))
    near_fair_trade(id, from, to, lots, edit rng)
  })

  rng.shuffle(edit exchanges)
  for exchange in exchanges { game.put_exchange(exchange) }
  game
}

// A lot of one item is worth a lot of any other. Most prices are right or off by one, and a few are
// wildly wrong.
fn near_fair_trade(id: Int, from: Int, to: Int, lots: [Int], edit rng: random.Rng) -> Exchange {
  worth = 1 + rng.below(max_worth)
  pays = side_worth(worth, from, lots, edit rng)
  gets = side_worth(worth, to, lots, edit rng)
  limit = if rng.below(4) == 0 { Amount.of(1 + rng.below(20)) } else { none }
  var exchange = trade(id, pays, gets, limit)
  (product, fair) = gets[0]
  amount = [fair, fair, fair, fair, fair - 1, fair + 1, fair + 1, fair * 50][rng.below(8)]
  exchange.gets[product] = amount.clamp(1, max_amount)
  exchange
}

fn side_worth(worth: Int, main: Int, lots: [Int], edit rng: random.Rng) -> List<(ItemId, Amount)> {
  extras = min([0, 0, 0, 0, 1, 2][rng.below(6)], worth - 1)
  var amounts = Map<ItemId, Amount>()
  for item in List.filled(worth - extras, main)
      + List.filled_by(extras, _ => rng.below(lots.size)) {
    amounts[ItemId(item)] = (amounts.get(ItemId(item)) else 0) + lots[item]
  }

  amounts.into_list()
}

// A ring of exchanges with small amounts, which mostly favor the player. Most have a daily limit.
pub fn generous_ring(size: Int, largest_limit: Int, edit rng: random.Rng) -> Economy {
  var game = with_items(size, edit rng)

  // A long ring seldom pays within a day unless its prices are low.
  largest_price = 10 - size
  for id in 0..size {
    var pays: List<(ItemId, Amount)> = [], gets: List<(ItemId, Amount)> = []
    if rng.below(4) == 0 { pays.push((ItemId(rng.below(size)), 1)) }
    if rng.below(12) == 0 { gets.push((ItemId(rng.below(size)), 1)) }
    pays.push((ItemId(id), 1 + rng.below(largest_price)))
    gets.push((ItemId((id + 1) % size), 2 + rng.below(8)))
    limit = if rng.below(2 * size) == 0 { none } else { Amount.of(1 + rng.below(largest_limit)) }
    game.put_exchange(trade(id, pays, gets, limit))
  }

  game
}

fn with_items(count: Int, edit rng: random.Rng) -> Economy {
  var game = Economy()
  for id in 0..count {
    game.put_item(Item { id: ItemId(id), name: "Item {id}", is_currency: rng.below(4) == 0 })
  }

  game
}

// Hundreds of trades that each swap two items for two others, and lose a little. There's no loop,
// but the fractions that would show it run to hundreds of digits.
pub fn tangled() -> Economy {
  var rng = random.new(1)
  var game = with_items(60, edit rng)
  worth = List.filled_by(60, _ => 10 + rng.below(90))
  for id in 0..500 {
    items = List.filled_by(4, quarter => 15 * ((quarter + id) % 4) + rng.below(15))
    counts = List.filled_by(3, at => if at < 2 { 500 + rng.below(500) } else { 1 + rng.below(90) })
    left = counts[0] * worth[items[0]] + counts[1] * worth[items[1]] - counts[2] * worth[items[2]]
    lines: List<(ItemId, Amount)> =
      List.filled_by(4, at => (ItemId(items[at]), counts.get(at) else left / worth[items[3]]))
    game.put_exchange(trade(id, lines[..2], lines[2..]))
  }

  game
}
