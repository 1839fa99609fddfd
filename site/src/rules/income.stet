// The most of an item that a player can average per day, by all that they can repeat in a game.
import big { Integer }
import ./average { Run }
import ./balances { in_use, most_of, pared_down }
import ./earnings { Earnings, Round, Valuation }
import ./economy { Economy }
import ./exchange { Exchange, ExchangeId, ItemId, changes }
import ./fraction { Fraction, lowest_terms, over_one_denominator }
import ./prices { Price }
import ./rounds
import ./simplex { Budget, Condition, Outcome }

pub type Income = capped(Earnings) | endless(Round) | unsettled
pub data Incomes { with_update: Income, without_update: Income }

spec fn is_income_of(income: Income, item: ItemId, exchanges: [Exchange]) -> Bool {
  match income {
    :capped(it) => it.item == item and it.runs.map(run => run.exchange) == exchanges
    :endless(it) => it.item == item and every run in it.runs { exchanges.has(run.exchange) }
    :unsettled => true
  }
}

spec fn uses_nothing_once_only(income: Income) -> Bool {
  match income {
    :capped(it) => every run in it.runs { not run.exchange.is_once_only }
    :endless(it) => every run in it.runs { not run.exchange.is_once_only }
    :unsettled => true
  }
}

// `max_sums` is the Budget for each of the two.
pub fn compare(economy: Economy, item: ItemId, max_sums: Int = 25_000_000) -> Incomes {
  spec counted = economy.exchanges.filter(it => not it.is_once_only)
  claim is_income_of(result.with_update, item, counted)
  claim is_income_of(result.without_update, item, counted.filter(it => not it.is_new))

  // A once-only exchange never adds to an income.
  claim uses_nothing_once_only(result.with_update) and uses_nothing_once_only(result.without_update)

  ranking = economy.ranked_items().map(it => it.id)
  repeatable = economy.exchanges.filter(it => not it.is_once_only)
  with_update = income_of(item, repeatable, ranking, max_sums)
  if repeatable.all(it => not it.is_new) {
    return Incomes { with_update, without_update: with_update }
  }

  live_game = repeatable.filter(it => not it.is_new)
  Incomes { with_update, without_update: income_of(item, live_game, ranking, max_sums) }
}

fn income_of(item: ItemId, exchanges: [Exchange], ranking: [ItemId], max_sums: Int) -> Income {
  claim is_income_of(result, item, exchanges)

  var budget = Budget { left: max_sums }
  match best_day(item, exchanges, edit budget) {
    :best(counts, prices) => :capped(earnings_from(item, exchanges, counts, prices, edit budget))
    :endless(counts) => :endless(round_from(item, exchanges, counts, ranking, edit budget))
    :gave_up => :unsettled
    :impossible => panic("a player can always do nothing")
  }
}

// The prices are those of the items, and then those of the daily limits.
fn best_day(item: ItemId, group: [Exchange], edit budget: Budget) -> Outcome {
  var limits = List<Condition>()
  for at, exchange in group {
    if exchange.daily_limit is some(limit) {
      limits.push(Condition { weights: [(at, -1)], constant: limit })
    }
  }

  most_of(item, group, limits, edit budget)
}

fn by_id(group: [Exchange], counts: [Fraction]) -> Map<ExchangeId, Fraction> {
  Map.of_pairs(List.filled_by(group.size, at => (group[at].id, counts[at])))
}

fn earnings_from(
  item: ItemId,
  exchanges: [Exchange],
  counts: [Fraction],
  prices: [Fraction],
  edit budget: Budget,
) -> Earnings {
  claim result.item == item and result.runs.map(run => run.exchange) == exchanges

  items = balances.changes_by_item(exchanges).keys()
  limited = exchanges.filter(it => it.daily_limit is not none)

  // A limit only has a price if every best day uses it up.
  needed = Set.of(in_use(limited, prices[items.size..]).map(it => it.id))
  most = fraction.weighed(counts, changes(exchanges, item))
  var best = by_id(exchanges, counts)
  _ = pared_down(in_use(exchanges, counts), needed, fewer => {
    :best(others, _) = best_day(item, fewer, edit budget) else return none
    if fraction.weighed(others, changes(fewer, item)) != most { return none }
    best = by_id(fewer, others)
    some(in_use(fewer, others))
  })

  (batches, days) = over_one_denominator(exchanges.map(it => best.get(it.id) else fraction.zero))
  (worths, unit) = over_one_denominator(prices[..items.size])
  runs = List.filled_by(exchanges.size, at => Run { exchange: exchanges[at], batches: batches[at] })
  valuation = Valuation {
    item,
    unit,
    prices: List.filled_by(items.size, at => Price { item: items[at], worth: worths[at] }),
  }

  Earnings.check(runs, days, valuation) else panic("the best day is reached, and can't be beaten")
}

fn round_from(
  item: ItemId,
  exchanges: [Exchange],
  counts: [Fraction],
  ranking: [ItemId],
  edit budget: Budget,
) -> Round {
  claim result.item == item and every run in result.runs { exchanges.has(run.exchange) }

  var shares = by_id(exchanges, counts)
  needed = pared_down(in_use(exchanges, counts), Set(), fewer => {
    :endless(others) = most_of(item, fewer, [], edit budget) else return none
    shares = by_id(fewer, others)
    some(in_use(fewer, others))
  })

  // Free rewards come first, so that a round needs no stake for what they give.
  kept = exchanges.filter(it => needed.any(other => other.id == it.id))
  group = rounds.playing_order(kept.sorted_by(it => not it.is_gift()), ranking)
  batches = rounds.batches_to_gain(item, group).map(round => round.map(Integer.from_int))
    else lowest_terms(over_one_denominator(group.map(it => shares[it.id])).0)

  runs = List.filled_by(group.size, at => Run { exchange: group[at], batches: batches[at] })
  prove every run in runs { exchanges.has(run.exchange) }
  Round.check(runs.filter(run => not run.batches.is_zero()), item) else panic("a round is a profit")
}
