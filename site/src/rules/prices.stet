// Prices are the evidence that something can't be done. If no exchange gives more than it takes at
// some prices, then no batches of them do, however many. The simplex method only proposes prices.
import big { Integer }
import ./exchange { Exchange, ItemId }
import ./replay { Step, gained_in, is_free_reward, leaves_richer, paid_in }

pub data Price { item: ItemId, worth: Integer }

pub spec fn net_of(exchange: Exchange, item: ItemId) -> Int {
  (exchange.gets.get(item) else 0) - (exchange.pays.get(item) else 0)
}

pub spec fn margin_of(exchange: Exchange, prices: [Price]) -> Int {
  prices.sum(price => price.worth.value() * net_of(exchange, price.item))
}

// How much more a batch gives than it takes, at these prices.
pub fn margin(exchange: Exchange, prices: [Price]) -> Integer {
  claim result.value() == margin_of(exchange, prices)

  var total = Integer.from_int(0)
  for at, price in prices {
    invariant total.value() == margin_of(exchange, prices[..at])

    change = exchange.change(price.item)
    if change != 0 { total = total.add(price.worth.mul_int(change)) }
  }

  total
}

// No steps of these exchanges, however many, leave a player richer without a free reward.
pub spec fn has_no_free_profit(exchanges: [Exchange]) -> Bool {
  every steps: List<Step> {
    if every step in steps { exchanges.has(step.exchange) and not is_free_reward(step) } {
      not leaves_richer(steps)
    }
  }
}

// The page has no other way to get an all clear.
pub type Clearance { pub readonly exchanges: List<Exchange> }
  claim has_no_free_profit(@exchanges)

// Every item that's given is worth something, and only a free reward gives more than it takes.
spec fn are_fair(prices: [Price], exchanges: [Exchange]) -> Bool {
  (every price in prices { price.worth.value() > 0 }) and every exchange in exchanges {
    exchange.is_gift()
      or margin_of(exchange, prices) <= 0 and every item, _ in exchange.gets {
        any price in prices { price.item == item }
      }
  }
}

pub fn Clearance.check(exchanges: [Exchange], prices: [Price]) -> Clearance? {
  claim (result is not none) == are_fair(prices, exchanges)
  claim if result is some(clearance) { identical(clearance.exchanges[..], exchanges) }

  if prices.any(price => price.worth.sign() <= 0) { return none }
  is_fair = exchanges.all(exchange => {
    exchange.is_gift()
      or margin(exchange, prices).sign() <= 0
        and exchange.gets.all((item, _) => prices.any(price => price.item == item))
  })

  if not is_fair { return none }
  prove every steps: List<Step> {
    if every step in steps { exchanges.has(step.exchange) and not is_free_reward(step) } {
      not leaves_richer(steps)
    }
  } by {
    fair_prices_leave_no_profit(prices, exchanges, steps)
  }

  Clearance { exchanges }
}

// What some rows of batches gain is worth the same, whether it's added up by item or by row.
pub proof fn gains_are_worth_their_margins<T: Exact>(
  prices: [Price],
  rows: [T],
  batches: fn(T) -> Int,
  exchange: fn(T) -> Exchange,
  net: fn(ItemId) -> Int,
) {
  require every price in prices {
    net(price.item) == rows.sum(row => batches(row) * net_of(exchange(row), price.item))
  }

  claim prices.sum(price => price.worth.value() * net(price.item))
    == rows.sum(row => batches(row) * margin_of(exchange(row), prices))

  prove every row in rows {
    batches(row) * margin_of(exchange(row), prices)
      == prices.sum(price => worth_of(batches(row), exchange(row), price))
  } by {
    sum_scaled(
      prices,
      batches(row),
      price => price.worth.value() * net_of(exchange(row), price.item),
      price => worth_of(batches(row), exchange(row), price),
    )
  }

  prove every price in prices {
    price.worth.value() * net(price.item)
      == rows.sum(row => worth_of(batches(row), exchange(row), price))
  } by {
    sum_scaled(
      rows,
      price.worth.value(),
      row => batches(row) * net_of(exchange(row), price.item),
      row => worth_of(batches(row), exchange(row), price),
    )
  }

  sum_by_rows_or_columns(
    prices,
    rows,
    (price, row) => worth_of(batches(row), exchange(row), price),
    price => price.worth.value() * net(price.item),
    row => batches(row) * margin_of(exchange(row), prices),
  )
}

spec fn worth_of(batches: Int, exchange: Exchange, price: Price) -> Int {
  batches * (price.worth.value() * net_of(exchange, price.item))
}

spec fn left_with(steps: [Step], item: ItemId) -> Int {
  gained_in(steps, item) - paid_in(steps, item)
}

proof fn steps_add_up(steps: [Step], item: ItemId) {
  claim left_with(steps, item) == steps.sum(step => step.batches * net_of(step.exchange, item))
  claim if left_with(steps, item) > 0 {
    any step in steps { step.exchange.gets.has(item) }
  }
}

// No step adds to the worth of a player's stock, but more of something and less of nothing would.
proof fn fair_prices_leave_no_profit(prices: [Price], exchanges: [Exchange], steps: [Step]) {
  require are_fair(prices, exchanges)
  require every step in steps { exchanges.has(step.exchange) and not is_free_reward(step) }
  claim not leaves_richer(steps)

  prove every item: ItemId {
    left_with(steps, item) == steps.sum(step => step.batches * net_of(step.exchange, item))
  } by {
    steps_add_up(steps, item)
  }

  gains_are_worth_their_margins(
    prices,
    steps,
    step => step.batches,
    step => step.exchange,
    item => left_with(steps, item),
  )
  prove every step in steps { margin_of(step.exchange, prices) <= 0 }
  prove steps.sum(step => step.batches * margin_of(step.exchange, prices)) <= 0
  if leaves_richer(steps) {
    prove every item: ItemId {
      if left_with(steps, item) > 0 {
        any price in prices { price.item == item }
      }
    }

    prove prices.sum(price => price.worth.value() * left_with(steps, price.item)) > 0
  }
}
