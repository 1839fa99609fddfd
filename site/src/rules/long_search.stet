// Looks for free profit in the whole game at once, whatever its length. It finds one loop, leaves
// out that loop's payouts, and looks again, until what's left can't profit.
import ./balances { in_use, most_profit }
import ./economy { Economy }
import ./exchange { Exchange, ExchangeId, ItemId, limit_of }
import ./fraction { Fraction }
import ./planning { Plan }
import ./prices { Clearance, Price }
import ./search { Effort }
import ./simplex { Budget, OutOfWork }

pub data LongFindings {
  plans: List<Plan> = [],
  too_large: List<List<Exchange>> = [],
  // Every other loop uses a payout of one of these.
  is_settled: Bool = false,
  clearance: Clearance? = none,
  unlimited_payouts: List<ExchangeId> = [],  // These are the payouts of the loops without limit.
}

pub fn find_loops(economy: Economy, effort: Effort = Effort {}) -> LongFindings {
  // A loop is replayed with the prices and limits that were entered.
  claim every it in result.plans { it.found.is_made_of(economy.exchanges) }

  candidates = search.candidates(economy)
  var findings = LongFindings {}
  findings.is_settled = findings.add_loops_among(candidates, economy, effort)
  groups = findings.plans.map(it => it.group()) + findings.too_large

  // A designer may let a daily loop stand, so one without limit mustn't lose its payout, its room
  // or its share of the work to that.
  if groups.any(group => limit_of(group) == :daily) {
    left = candidates.filter(it => it.is_unlimited() and not findings.unlimited_payouts.has(it.id))
    if not findings.add_loops_among(left, economy, effort) { findings.is_settled = false }
  }

  findings
}

// Each call has the whole of the effort. Returns false if that ran out.
fn LongFindings.add_loops_among(
  edit self,
  candidates: [Exchange],
  economy: Economy,
  effort: Effort,
) -> Bool {
  proved require every it in candidates { economy.exchanges.has(it) and not it.is_gift() }
  proved require every it in @plans { it.found.is_made_of(economy.exchanges) }
  claim every it in @plans { it.found.is_made_of(economy.exchanges) }

  ranking = economy.ranked_items().map(item => item.id)
  most = @plans.size + @too_large.size + effort.max_loops
  var left = candidates.filter(it => not it.is_once_only)

  // These join in last. A designer may never close a loop that pays once, so it mustn't hide one
  // that can be repeated.
  var held_back = candidates.filter(it => it.is_once_only)
  var budget = Budget { left: effort.max_sums }
  loop {
    invariant every it in left { economy.exchanges.has(it) and not it.is_gift() }
    invariant every it in held_back { economy.exchanges.has(it) and not it.is_gift() }
    invariant every it in @plans { it.found.is_made_of(economy.exchanges) }

    count = @plans.size + @too_large.size
    direction = match most_profit(left, edit budget) {
      :endless(counts) => counts
      :best(_, _) if not held_back.is_empty() => {
        left.append(replace(edit held_back, []))
        continue
      }
      :best(_, prices) => {
        if count == 0 { @clearance = clearance_from(prices, left, economy) }
        return true
      }
      else => return false
    }

    if count >= most { return false }
    needed = loop_within(in_use(left, direction), edit budget) catch _ { return false }
    group = left.filter(it => needed.any(other => other.id == it.id))
    prove every it in group { economy.exchanges.has(it) }
    plan = planning.plan(group, ranking)
    prove if plan is some(found) { found.found.is_made_of(economy.exchanges) }
    prize = plan?.prize else first_gainable(group, ranking)
    if plan is some(found) { @plans.push(found) } else { @too_large.push(group) }
    payouts = group.filter(it => it.is_source_of(prize)).map(it => it.id)
    if limit_of(group) == :no_limit { @unlimited_payouts.extend(payouts) }
    left.retain(it => not payouts.has(it.id))
  }
}

// Pares a group that profits down to one that has no smaller loop inside it.
fn loop_within(group: [Exchange], edit budget: Budget) -> List<Exchange> fails OutOfWork {
  balances.pared_down(group, Set(), fewer => match most_profit(fewer, edit budget) {
    :endless(counts) => some(in_use(fewer, counts))
    :gave_up => fail OutOfWork {}
    else => none
  })
}

// What a loop would pay in, if it had a round that was small enough to replay.
fn first_gainable(group: [Exchange], ranking: [ItemId]) -> ItemId {
  var budget = Budget.unlimited()
  ranking.first_where(item => {
    group.any(it => it.is_source_of(item))
      and balances.most_of(item, group, [], edit budget) is :endless(_)
  }) else panic("a loop gains something")
}

// `most_profit` counts each item as worth one, so its prices come on top of that.
fn clearance_from(extras: [Fraction], group: [Exchange], economy: Economy) -> Clearance {
  items = balances.changes_by_item(group).keys()
  (worths, _) = fraction.over_one_denominator(extras.map(extra => extra.add(fraction.one)))
  prices = List.filled_by(items.size, at => Price { item: items[at], worth: worths[at] })
  Clearance.check(economy.exchanges, prices) else panic("no exchange gains at these prices")
}
