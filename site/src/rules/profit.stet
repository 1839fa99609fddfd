// What it takes for a loop to be called free profit. The search only proposes steps. They become a
// Loop here, by being replayed, and the page has no other way to get one.
import ./exchange { Exchange, ExchangeId, ItemId, Limit }
import ./replay {
  Step, Total, days_needed, fits_in, gained_in, is_free_reward, is_profit, keeps_to_once,
  leaves_richer, overdone, paid_in, tally,
}

// How soon a player can go through a loop's steps again, or how long the only time takes.
pub type Pace = endless | every(days: Int) | once(days: Int)

// It's none if nothing limits the loop.
pub fn Pace.days(self) -> Int? {
  match self {
    :endless => none
    :every(days) | :once(days) => days
  }
}

pub fn Pace.limit(self) -> Limit {
  match self {
    :endless => :no_limit
    :every(_) => :daily
    :once(_) => :once_only
  }
}

pub type Loop { pub readonly steps: List<Step>, pub readonly pace: Pace }
  claim leaves_richer(@steps)
  // The profit isn't a free reward in disguise.
  claim every step in @steps { not is_free_reward(step) }
  claim match @pace {
    :endless => every step in @steps { step.exchange.daily_limit is none }
    :every(days) | :once(days) => days >= 1 and fits_in(@steps, days)
  }
  claim keeps_to_once(@steps)
  claim (@pace is :once(_)) == any step in @steps { step.exchange.is_once_only }
  // No reported gain asks a player to do something more often than the game lets them.
  claim every step in @steps {
    if step.exchange.daily_limit is some(limit) {
      @pace.days() is some(days) and step.batches <= limit * days
    }
  }
  claim every step in @steps {
    if step.exchange.is_once_only { step.batches == 1 }
  }
  // Nor is a leak made to look slower than it is, by a limit that it lacks or by a day to spare.
  claim if @pace is :every(_) {
    any step in @steps { step.exchange.daily_limit is not none }
  }
  claim if @pace.days() is some(days) {
    every fewer in 1..days { not fits_in(@steps, fewer) }
  }

pub fn Loop.check(steps: [Step]) -> Loop? {
  claim (result is not none)
    == (leaves_richer(steps)
      and keeps_to_once(steps)
      and every step in steps { not is_free_reward(step) })
  claim if result is some(found) { identical(found.steps[..], steps) }

  if not is_profit(steps) or steps.any(step => step.exchange.is_gift()) { return none }
  if not overdone(steps).is_empty() { return none }
  if steps.any(step => step.exchange.is_once_only) {
    return Loop { steps, pace: :once(days_needed(steps)) }
  }

  has_limit = steps.any(step => step.exchange.daily_limit is not none)
  Loop { steps, pace: if has_limit { :every(days_needed(steps)) } else { :endless } }
}

// What a player is left with more of, each time through the steps.
pub fn Loop.gains(self) -> List<Total> {
  claim every gain in result {
    gain.gained - gain.paid == gained_in(@steps, gain.item) - paid_in(@steps, gain.item) > 0
  }

  claim result.all_distinct(gain => gain.item)

  claim every item: ItemId {
    if gained_in(@steps, item) > paid_in(@steps, item) {
      any gain in result { gain.item == item }
    }
  }

  tally(@steps).filter(total => total.gained > total.paid)
}

// These tell one loop from another, even after a price has changed.
pub fn Loop.ids(self) -> List<ExchangeId> { @steps.map(step => step.exchange.id).sorted() }

pub spec fn Loop.is_made_of(self, exchanges: [Exchange]) -> Bool {
  every step in @steps { exchanges.has(step.exchange) }
}
