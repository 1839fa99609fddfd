// The smallest changes of price that would close a loop.
import ./exchange { Amount, Exchange, ItemId, max_amount }
import ./planning { Plan, can_profit }

pub type Lever = charge_more | give_less

// `exchange` has the new amount in it.
pub data Fix { exchange: Exchange, lever: Lever, item: ItemId, from: Amount, to: Amount }

// Gives a fix for each step where there is one. Any one of them is enough.
pub fn suggest(plan: Plan) -> List<Fix> {
  group = plan.found.steps.map(step => step.exchange)
  group.filter_map(exchange => {
    others = group.filter(other => other.id != exchange.id)
    if exchange.is_source_of(plan.prize)
        and smallest(others, exchange, :give_less, plan.prize) is some(fix) {
      return some(fix)
    }

    cost = if exchange.is_use_of(plan.prize) {
      plan.prize
    } else {
      exchange.costs().first() else exchange.pays.key_at(0)
    }

    smallest(others, exchange, :charge_more, cost)
  })
}

// A worse deal never helps a loop, so the amount where the profit ends can be found by halving.
fn smallest(others: [Exchange], exchange: Exchange, lever: Lever, item: ItemId) -> Fix? {
  from = try if lever == :charge_more { exchange.pays.get(item) } else { exchange.gets.get(item) }
  var open: Amount = from
  var closed: Amount = if lever == :charge_more { max_amount } else { 1 }
  if can_profit(others + [repriced(exchange, lever, item, closed)]) { return none }

  while (open - closed).abs() > 1 {
    middle = (open + closed) / 2
    if can_profit(others + [repriced(copy exchange, lever, item, middle)]) {
      open = middle
    } else {
      closed = middle
    }
  }

  Fix { exchange: repriced(exchange, lever, item, closed), lever, item, from, to: closed }
}

fn repriced(take exchange: Exchange, lever: Lever, item: ItemId, amount: Amount) -> Exchange {
  match lever {
    :charge_more => exchange.pays[item] = amount
    :give_less => exchange.gets[item] = amount
  }

  exchange
}
