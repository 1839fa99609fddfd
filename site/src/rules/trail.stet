// The exchanges that the designer has followed, in order. It holds only their ids, so the tally
// keeps up when a price is changed.
import json { Json }
import ./economy { Economy }
import ./exchange { ExchangeId, ItemId }
import ./replay {
  Batches, Step, gained_in, is_free_reward, keeps_to_once, leaves_richer, paid_in, tally,
}

// This limit keeps a tally of the largest batches of the largest amounts within an Int.
pub const max_stops = 500

pub data Stop { key id: u16, exchange: ExchangeId, batches: Batches }
pub data Trail { stops: List<Stop> = [] } where stops.size <= max_stops

pub Stop is Json
pub Trail is Json

spec fn is_step_of(stop: Stop, step: Step) -> Bool {
  step.exchange.id == stop.exchange and step.batches == stop.batches
}

spec fn times_followed(stops: [Stop], id: ExchangeId) -> Int {
  stops.sum(stop => if stop.exchange == id { stop.batches } else { 0 })
}

pub fn Trail.of(steps: [Step]) -> Trail {
  claim result.stops.size == steps.size
  claim every at in 0..steps.size { is_step_of(result.stops[at], steps[at]) }

  Trail {
    stops: List.filled_by(steps.size, i => Stop {
      id: u16(i),
      exchange: steps[i].exchange.id,
      batches: steps[i].batches,
    }),
  }
}

// Adds one batch. Returns false if there's no room for it.
pub fn Trail.follow(edit self, exchange: ExchangeId) -> Bool {
  claim every id: ExchangeId {
    times_followed(@stops, id)
      == times_followed(old @stops, id) + if result and id == exchange { 1 } else { 0 }
  }

  claim if not result { @stops.size == max_stops and identical(self, old self) }

  if @stops.last() is some(last)
      and last.exchange == exchange
      and Batches.of(last.batches + 1) is some(batches) {
    @stops[@stops.size - 1].batches = batches
    return true
  }

  if @stops.size == max_stops { return false }
  var id: u16 = 0
  while @stops.any(stop => stop.id == id) { id += 1 }
  @stops.push(Stop { id, exchange, batches: 1 })
  true
}

pub fn Trail.steps(self, economy: Economy) -> List<Step> {
  // Each stop is charged at today's prices. Only one whose exchange has been deleted is left out.
  spec kept = @stops.filter(stop => economy.exchanges.any(it => it.id == stop.exchange))
  claim every step in result { economy.exchanges.has(step.exchange) }
  claim result.map(step => (step.exchange.id, step.batches))
    == kept.map(stop => (stop.exchange, stop.batches))

  @stops.filter_map(stop => Step {
    exchange: try economy.exchange(stop.exchange),
    batches: stop.batches,
  })
}

pub type Verdict =
  | free_profit
  | rewarded  // Nothing is lost, but that's down to rewards that cost nothing.
  | even
  | costly
  | impossible  // A once-only exchange is done more than once.

pub fn judge(steps: [Step]) -> Verdict {
  spec unaided = steps.filter(step => not is_free_reward(step))
  spec is_possible = keeps_to_once(steps)

  // No player is said to gain by doing a once-only exchange more than once.
  claim (result == :impossible) == not is_possible

  claim (result == :free_profit)
    == (is_possible and leaves_richer(steps) and leaves_richer(unaided))
  claim (result == :rewarded)
    == (is_possible and leaves_richer(steps) and not leaves_richer(unaided))
  claim (result == :even)
    == (is_possible and every item: ItemId { gained_in(steps, item) == paid_in(steps, item) })
  claim (result == :costly)
    == (is_possible and any item: ItemId { gained_in(steps, item) < paid_in(steps, item) })

  // A leak is never put down to rewards that the player didn't take.
  claim if result == :rewarded {
    any step in steps { is_free_reward(step) }
  }

  if not replay.overdone(steps).is_empty() { return :impossible }
  if not replay.is_profit(steps) {
    return if tally(steps).any(total => total.net() < 0) { :costly } else { :even }
  }

  if replay.is_profit(steps.filter(step => not step.exchange.is_gift())) {
    :free_profit
  } else {
    :rewarded
  }
}
