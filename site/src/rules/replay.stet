// What happens to a player who goes through a list of exchanges. Both the tally and the search for
// loops get their figures from here.
import ./exchange { Exchange, ExchangeId, ItemId, count_in }

pub const max_batches = 1_000_000_000

pub type Batches = Int
  where 1 <= it <= max_batches, "must be a whole number from 1 to 1,000,000,000"

pub data Step { exchange: Exchange, batches: Batches }

// A step for each exchange whose count is above zero. Returns none if a count is too large.
pub fn steps_of(group: [Exchange], counts: [Int]) -> List<Step>? {
  claim if result is some(steps) {
    every step in steps { group.has(step.exchange) }
  }

  var steps = List<Step>()
  for at, count in counts {
    if count > 0 {
      steps.push(Step { exchange: group[at], batches: try Batches.of(count) })
    }
  }

  steps
}

// One item's line in a tally.
pub data Total { key item: ItemId, paid: Int, gained: Int }

pub fn Total.net(self) -> Int {
  claim @paid + result == @gained

  @gained - @paid
}

// The spec functions say what the brief says, for the claims here and in other files.
pub spec fn paid_in(steps: [Step], item: ItemId) -> Int {
  steps.sum(step => step.batches * (step.exchange.pays.get(item) else 0))
}

pub spec fn gained_in(steps: [Step], item: ItemId) -> Int {
  steps.sum(step => step.batches * (step.exchange.gets.get(item) else 0))
}

// More of something, and less of nothing.
pub spec fn leaves_richer(steps: [Step]) -> Bool {
  (any item: ItemId { gained_in(steps, item) > paid_in(steps, item) })
    and (every item: ItemId { gained_in(steps, item) >= paid_in(steps, item) })
}

pub spec fn is_free_reward(step: Step) -> Bool {
  step.exchange.kind == :reward and step.exchange.pays.size == 0
}

// Each item that the steps pay or get, once, in the order that it first comes up.
pub fn items_in(steps: [Step]) -> List<ItemId> {
  claim every item: ItemId {
    result.has(item) == any step in steps { step.exchange.mentions(item) }
  }

  Set.of(steps.flat_map(step => step.exchange.items())).keys()
}

pub fn total_of(steps: [Step], item: ItemId) -> Total {
  claim result.item == item
  claim result.paid == paid_in(steps, item) and result.gained == gained_in(steps, item)

  Total {
    item,
    paid: steps.sum(step => step.batches * count_in(step.exchange.pays, item)),
    gained: steps.sum(step => step.batches * count_in(step.exchange.gets, item)),
  }
}

pub fn tally(steps: [Step]) -> List<Total> {
  claim every total in result {
    total.paid == paid_in(steps, total.item) and total.gained == gained_in(steps, total.item)
  }

  claim result.all_distinct(total => total.item)

  // No side ingredient or by-product is left off.
  claim every step in steps {
    every item: ItemId {
      if step.exchange.pays.has(item) or step.exchange.gets.has(item) {
        any total in result { total.item == item }
      }
    }
  }

  items_in(steps).map(item => total_of(steps, item))
}

pub fn is_profit(steps: [Step]) -> Bool {
  claim result == leaves_richer(steps)

  items = items_in(steps)
  items.any(item => total_of(steps, item).net() > 0)
    and items.all(item => total_of(steps, item).net() >= 0)
}

// A player who begins with this much of the item has enough of it for each batch, when its turn
// comes.
pub spec fn can_pay(steps: [Step], item: ItemId, start: Int) -> Bool {
  every at in 0..steps.size {
    can_pay_step(steps[at], item, start + gained_in(steps[..at], item) - paid_in(steps[..at], item))
  }
}

pub spec fn can_pay_step(step: Step, item: ItemId, held: Int) -> Bool {
  (pays, gets) = (step.exchange.pays.get(item) else 0, step.exchange.gets.get(item) else 0)
  every done in 0..step.batches { held + done * (gets - pays) >= pays }
}

// How much of an item a player has to begin with to pay for every batch, taking the steps in order.
pub fn stake(steps: [Step], item: ItemId) -> Int {
  claim result >= 0
  claim every start: Int {
    if start >= 0 { can_pay(steps, item, start) == (start >= result) }
  }

  var held = 0, needed = 0
  for at, step in steps {
    invariant held == gained_in(steps[..at], item) - paid_in(steps[..at], item) and needed >= 0
    invariant every start: Int {
      if start >= 0 { can_pay(steps[..at], item, start) == (start >= needed) }
    }

    change = step.exchange.change(item)

    // If the stock falls, the last batch is the hardest to pay for, and otherwise the first is.
    lowest = held + (step.batches - 1) * min(change, 0)
    needed = max(needed, count_in(step.exchange.pays, item) - lowest)
    held += step.batches * change
  }

  needed
}

// An exchange's limit covers all of its steps together.
pub fn batches_of(steps: [Step], id: ExchangeId) -> Int {
  steps.sum(step => if step.exchange.id == id { step.batches } else { 0 })
}

pub spec fn times_done(steps: [Step], id: ExchangeId) -> Int {
  steps.sum(step => if step.exchange.id == id { step.batches } else { 0 })
}

pub spec fn keeps_to_once(steps: [Step]) -> Bool {
  every step in steps {
    if step.exchange.is_once_only { times_done(steps, step.exchange.id) <= 1 }
  }
}

// The steps of each once-only exchange that's done more than once. No number of days allows them.
pub fn overdone(steps: [Step]) -> List<Step> {
  claim result
    == steps.filter(step => step.exchange.is_once_only and times_done(steps, step.exchange.id) > 1)
  claim result.is_empty() == keeps_to_once(steps)

  steps.filter(step => step.exchange.is_once_only and batches_of(steps, step.exchange.id) > 1)
}

pub spec fn fits_in(steps: [Step], days: Int) -> Bool {
  every step in steps {
    if step.exchange.daily_limit is some(limit) {
      times_done(steps, step.exchange.id) <= limit * days
    }
  }
}

// The fewest days whose limits add up to all of these batches.
pub fn days_needed(steps: [Step]) -> Int {
  claim result >= 1 and fits_in(steps, result)
  claim result == 1 or not fits_in(steps, result - 1)

  var days = 1
  for step in steps {
    limit = step.exchange.daily_limit else continue
    days = max(days, batches_of(steps, step.exchange.id).ceil_div(limit))
  }

  days
}
