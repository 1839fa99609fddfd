// What it takes for a figure to be called an item's income. The simplex method only proposes
// batches and prices. They become Earnings or a Round here, and the page has no other way to get
// one.
import big { Integer }
import ./average { Average, Run, can_be_kept_up, net_in }
import ./exchange { Exchange, ItemId }
import ./prices { Price, gains_are_worth_their_margins, margin, margin_of, net_of }
import ./replay { Batches, Step }
import ./trail { max_stops }

// The runs have every exchange that counts, with its batches over the average's days.
pub type Earnings {
  pub readonly item: ItemId,
  pub readonly runs: List<Run>,
  pub readonly average: Average,
}
  // Whole batches within the daily limits reach it, with every side ingredient charged.
  claim can_be_kept_up(@runs, @average.days.value())
  claim net_in(@runs, @item) == @average.gain.value()
  // No player can beat it, whatever batches they do, over however many days.
  claim every played: List<Run> {
    every days: Int {
      if is_play_of(played, @runs) and can_be_kept_up(played, days) {
        net_in(played, @item) * @average.days.value() <= @average.gain.value() * days
      }
    }
  }

spec fn is_play_of(played: [Run], runs: [Run]) -> Bool {
  played.map(run => run.exchange) == runs.map(run => run.exchange)
}

// The item is worth `unit`, on top of any price that it has in the list.
pub data Valuation { item: ItemId, unit: Integer, prices: List<Price> }

spec fn Valuation.profit_of(self, exchange: Exchange) -> Int {
  @unit.value() * net_of(exchange, @item) + margin_of(exchange, @prices)
}

spec fn Valuation.best_day_of(self, exchange: Exchange) -> Int {
  (exchange.daily_limit else 0) * max(@profit_of(exchange), 0)
}

spec fn Valuation.is_capped(self, exchanges: [Exchange]) -> Bool {
  @unit.value() > 0
    and (every price in @prices { price.worth.value() >= 0 })
    and every it in exchanges { it.daily_limit is not none or @profit_of(it) <= 0 }
}

// The most that a day can add to the worth of a player's stock, if there's a most.
fn Valuation.best_day(self, exchanges: [Exchange]) -> Integer? {
  claim if result is some(most) {
    @is_capped(exchanges) and most.value() == exchanges.sum(it => @best_day_of(it))
  }

  if @unit.sign() <= 0 or @prices.any(price => price.worth.sign() < 0) { return none }
  var most = Integer.from_int(0)
  for at, exchange in exchanges {
    invariant @is_capped(exchanges[..at])
    invariant most.value() == exchanges[..at].sum(it => @best_day_of(it))

    profit = @unit.mul_int(exchange.change(@item)).add(margin(exchange, @prices))
    if profit.sign() > 0 { most = most.add(profit.mul_int(try exchange.daily_limit)) }
  }

  most
}

// The batches show that the figure is reached, and the valuation that no day can do better.
pub fn Earnings.check(runs: [Run], days: Integer, valuation: Valuation) -> Earnings? {
  claim if result is some(it) { it.item == valuation.item and identical(it.runs[..], runs) }

  average = try Average.check(runs, days, valuation.item)
  exchanges = runs.map(run => run.exchange)
  most = try valuation.best_day(exchanges)
  if most.mul(days).compare(average.gain.mul(valuation.unit)) > 0 { return none }
  prove every played: List<Run> {
    every other_days: Int {
      if is_play_of(played, runs) and can_be_kept_up(played, other_days) {
        net_in(played, valuation.item) * days.value() <= average.gain.value() * other_days
      }
    }
  } by {
    no_play_beats_the_best_days(valuation, exchanges, played, other_days)
  }

  Earnings { item: valuation.item, runs, average }
}

// The item that's gained is worth no more than the profits, and the daily limits cap those.
proof fn no_play_beats_the_best_days(
  valuation: Valuation,
  exchanges: [Exchange],
  played: [Run],
  days: Int,
) {
  require valuation.is_capped(exchanges) and can_be_kept_up(played, days)
  require played.map(run => run.exchange) == exchanges
  claim valuation.unit.value() * net_in(played, valuation.item)
    <= days * exchanges.sum(it => valuation.best_day_of(it))

  profits_cover_the_item(valuation, played)
  prove every run in played { exchanges.has(run.exchange) }
  limits_cap_the_profits(valuation, played, days)
  same_best_days(valuation, exchanges, played)
}

proof fn same_best_days(valuation: Valuation, exchanges: [Exchange], played: [Run]) {
  require played.size == exchanges.size
  require every at in 0..played.size { played[at].exchange == exchanges[at] }
  claim played.sum(run => valuation.best_day_of(run.exchange))
    == exchanges.sum(it => valuation.best_day_of(it))

  if played.size > 0 {
    prove played[0].exchange == exchanges[0]
    prove valuation.best_day_of(played[0].exchange) == valuation.best_day_of(exchanges[0])
    same_best_days(valuation, exchanges[1..], played[1..])
  }
}

proof fn limits_cap_the_profits(valuation: Valuation, played: [Run], days: Int) {
  require days > 0
  require every run in played {
    run.batches.value() >= 0
      and if run.exchange.daily_limit is some(limit) {
        run.batches.value() <= limit * days
      } else {
        valuation.profit_of(run.exchange) <= 0
      }
  }

  claim played.sum(run => run.batches.value() * valuation.profit_of(run.exchange))
    <= days * played.sum(run => valuation.best_day_of(run.exchange))

  if played.size > 0 { limits_cap_the_profits(valuation, played[1..], days) }
}

// Nothing is lost, so all that's gained is worth at least as much as the item that's gained.
proof fn profits_cover_the_item(valuation: Valuation, played: [Run]) {
  require every price in valuation.prices { price.worth.value() >= 0 }
  require every item: ItemId { net_in(played, item) >= 0 }
  claim valuation.unit.value() * net_in(played, valuation.item)
    <= played.sum(run => run.batches.value() * valuation.profit_of(run.exchange))

  gains_are_worth_their_margins(
    valuation.prices,
    played,
    run => run.batches.value(),
    run => run.exchange,
    item => net_in(played, item),
  )
  profits_add_up(valuation, played)
}

proof fn profits_add_up(valuation: Valuation, played: [Run]) {
  claim played.sum(run => run.batches.value() * valuation.profit_of(run.exchange))
    == valuation.unit.value() * net_in(played, valuation.item)
      + played.sum(run => run.batches.value() * margin_of(run.exchange, valuation.prices))

  if played.size > 0 { profits_add_up(valuation, played[1..]) }
}

// Batches that a player can repeat as often as they like, which gain the item and lose nothing.
pub type Round {
  pub readonly item: ItemId,
  pub readonly runs: List<Run>,
  pub readonly gain: Integer,
}
  claim every run in @runs {
    run.exchange.daily_limit is none and run.batches.value() >= 0
  }
  claim every item: ItemId { net_in(@runs, item) >= 0 }
  claim net_in(@runs, @item) == @gain.value() > 0

pub fn Round.check(runs: [Run], item: ItemId) -> Round? {
  claim if result is some(it) { it.item == item and identical(it.runs[..], runs) }

  if runs.any(run => run.exchange.daily_limit is not none) { return none }
  average = try Average.check(runs, Integer.from_int(1), item)
  if average.gain.sign() > 0 { Round { item, runs, gain: average.gain } } else { none }
}

// Returns none if the round doesn't fit in the tally.
pub fn Round.steps(self) -> List<Step>? {
  if @runs.size > max_stops { return none }
  var steps = List<Step>()
  for run in @runs {
    steps.push(Step { exchange: run.exchange, batches: try Batches.of(try run.batches.to_int()) })
  }

  steps
}
