// The smallest changes of price that would close a loop.
import ./balances
import ./exchange { Amount, Bag, Exchange, ItemId, changes, max_amount }
import ./fraction
import ./planning { Plan }
import ./simplex { Budget, Condition, OutOfWork }

pub type Lever = charge_more | give_less

// `exchange` has the new amount in it.
pub data Fix { exchange: Exchange, lever: Lever, item: ItemId, from: Amount, to: Amount }

// If it isn't complete, the work ran out, and other steps may have fixes too.
pub data Suggestions { fixes: List<Fix>, is_complete: Bool }

spec fn side_of(exchange: Exchange, lever: Lever) -> Bag {
  if lever == :charge_more { exchange.pays } else { exchange.gets }
}

// `changed` is `entered` with this amount in it, and all else as it was.
spec fn is_repriced(
  entered: Exchange,
  changed: Exchange,
  lever: Lever,
  item: ItemId,
  amount: Amount,
) -> Bool {
  changed == Exchange { ..entered, pays: changed.pays, gets: changed.gets } and every side: Lever {
    every other: ItemId {
      side_of(changed, side).get(other)
        == if side == lever and other == item {
          some(amount)
        } else {
          side_of(entered, side).get(other)
        }
    }
  }
}

// The button makes the change that its words describe, and that's a worse deal for the player.
spec fn does_as_it_says(fix: Fix, entered: Exchange) -> Bool {
  side_of(entered, fix.lever).get(fix.item) == fix.from
    and is_repriced(entered, fix.exchange, fix.lever, fix.item, fix.to)
    and if fix.lever == :charge_more { fix.to > fix.from } else { fix.to < fix.from }
}

// The page settles whether the group's rates add up to a profit, and this is its answer.
spec fn is_judged(group: [Exchange], is_profit: Bool) -> Bool {
  any sums: Int { judge_within(group, sums).0 == some(is_profit) }
}

// It ends the profit, and one less of a change wouldn't, or would be no change at all.
spec fn is_just_enough(fix: Fix, entered: Exchange, others: [Exchange]) -> Bool {
  one_less = if fix.lever == :charge_more { fix.to - 1 } else { fix.to + 1 }
  is_judged(others + [fix.exchange], false)
    and (one_less == fix.from
      or Amount.of(one_less) is some(amount)
        and is_judged(others + [repriced(entered, fix.lever, fix.item, amount)], true))
}

// Gives a fix for each step where there is one, in the steps' order, until `max_sums` runs out. Any
// one of them is enough.
pub fn suggest(plan: Plan, max_sums: Int = 50_000_000) -> Suggestions {
  spec exchanges = plan.round.steps.map(step => step.exchange)
  claim every fix in result.fixes {
    any entered in exchanges {
      does_as_it_says(fix, entered)
        and is_just_enough(fix, entered, exchanges.filter(other => other.id != entered.id))
    }
  }

  group = plan.group()
  var budget = Budget { left: max_sums }, found = List<Fix>(), is_complete = true

  // The payouts go first, since that's where a price is likeliest to be wrong.
  for exchange in group.sorted_by(it => not it.is_source_of(plan.prize)) {
    others = group.filter(other => other.id != exchange.id)
    answer = fix_for(others, exchange, plan.prize, edit budget) catch _ {
      is_complete = false
      break
    }

    if answer is some(fix) { found.push(fix) }
  }

  fixes = group.filter_map(exchange => found.first_where(fix => fix.exchange.id == exchange.id))
  Suggestions { fixes, is_complete }
}

fn fix_for(others: [Exchange], exchange: Exchange, prize: ItemId, edit budget: Budget) -> Fix?
    fails OutOfWork {
  claim if succeeds and result is some(fix) {
    does_as_it_says(fix, exchange) and is_just_enough(fix, exchange, others)
  }

  for (lever, item) in choices(exchange, prize) {
    if smallest(others, exchange, lever, item, edit budget) is some(fix) { return fix }
  }

  none
}

// Every amount that could be changed. Giving less of the prize comes first, and then the main
// price.
fn choices(exchange: Exchange, prize: ItemId) -> List<(Lever, ItemId)> {
  var found = Set<(Lever, ItemId)>()
  if exchange.is_source_of(prize) { found.add((:give_less, prize)) }
  if exchange.is_use_of(prize) { found.add((:charge_more, prize)) }
  for item in exchange.costs() + exchange.pays.keys() { found.add((:charge_more, item)) }
  for item, _ in exchange.gets { found.add((:give_less, item)) }
  found.keys()
}

// A worse deal never helps a loop, so the amount where the profit ends can be found by halving.
fn smallest(
  others: [Exchange],
  exchange: Exchange,
  lever: Lever,
  item: ItemId,
  edit budget: Budget,
) -> Fix? fails OutOfWork {
  claim if succeeds and result is some(fix) {
    does_as_it_says(fix, exchange) and is_just_enough(fix, exchange, others)
  }

  from = try if lever == :charge_more { exchange.pays.get(item) } else { exchange.gets.get(item) }
  var open: Amount = from
  var closed: Amount = if lever == :charge_more { max_amount } else { 1 }
  if closed == from or is_open(others + [repriced(exchange, lever, item, closed)], edit budget) {
    return none
  }

  // A long loop has no time for two dozen tries a step, so the likeliest amounts go first.
  step = if lever == :charge_more { 1 } else { -1 }
  even = from + step * surplus(others, exchange, item, edit budget)
  likeliest = [even, even + step, even - step]
  while (open - closed).abs() > 1 {
    invariant if lever == :charge_more { from <= open < closed } else { closed < open <= from }
    invariant is_judged(others + [repriced(exchange, lever, item, closed)], false)
    invariant open == from or is_judged(others + [repriced(exchange, lever, item, open)], true)

    middle = likeliest.first_where(it => min(open, closed) < it < max(open, closed))
      else (open + closed) / 2
    if is_open(others + [repriced(copy exchange, lever, item, middle)], edit budget) {
      open = middle
    } else {
      closed = middle
    }
  }

  Fix { exchange: repriced(exchange, lever, item, closed), lever, item, from, to: closed }
}

// The claims speak of the page's answer "within some amount of work", so `is_judged` needs a
// function that takes that amount as a plain number. Going through the same one here, and not
// straight to the budget, keeps those claims about the very judgment that the page made.
fn is_open(group: [Exchange], edit budget: Budget) -> Bool fails OutOfWork {
  claim if succeeds { is_judged(group, result) }

  (answer, left) = judge_within(group, budget.left)
  budget.left = left
  answer else fail OutOfWork {}
}

// Whether the group can profit, if that's settled in so many sums, and how many of them are left.
fn judge_within(group: [Exchange], sums: Int) -> (Bool?, Int) {
  if sums <= 0 { return (none, sums) }
  var budget = Budget { left: sums }
  outcome = balances.most_profit(group, edit budget)
  (if outcome is :gave_up { none } else { some(outcome is :endless(_)) }, budget.left)
}

// How much of the item the loop can have left over for each batch of this exchange, rounded down.
// That's about how much worse the deal has to get. It's only a guess, so 0 will do for no answer.
fn surplus(others: [Exchange], exchange: Exchange, item: ItemId, edit budget: Budget) -> Int {
  one_batch = Condition { weights: [(others.size, -1)], constant: 1 }
  group = others + [exchange]
  :best(counts, _) = balances.most_of(item, group, [one_batch], edit budget) else return 0
  min(fraction.weighed(counts, changes(group, item)).rounded_down() else 0, max_amount)
}

fn repriced(take exchange: Exchange, lever: Lever, item: ItemId, amount: Amount) -> Exchange {
  claim is_repriced(old exchange, result, lever, item, amount)

  match lever {
    :charge_more => exchange.pays[item] = amount
    :give_less => exchange.gets[item] = amount
  }

  exchange
}
