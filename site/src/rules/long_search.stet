// Looks for free profit in the whole game at once, whatever its length. It finds one loop, leaves
// out that loop's payouts, and looks again, until what's left can't profit.
import ./balances { in_use, most_profit }
import ./economy { Economy }
import ./exchange { Exchange, ItemId }
import ./fraction { Fraction }
import ./planning { Plan }
import ./prices { Clearance, Price }
import ./search { Effort }
import ./simplex { Budget, OutOfWork }

pub data LongFindings {
  plans: List<Plan> = [],
  too_large: List<List<Exchange>> = [],
  // Every other loop uses a payout of one of these.
  is_settled: Bool = false,
  clearance: Clearance? = none,
}

pub fn find_loops(economy: Economy, effort: Effort = Effort {}) -> LongFindings {
  // A loop is replayed with the prices and limits that were entered.
  claim every it in result.plans { it.found.is_made_of(economy.exchanges) }

  ranking = economy.ranked_items().map(item => item.id)
  candidates = search.candidates(economy)
  var findings = LongFindings {}, left = candidates.filter(it => not it.is_once_only)

  // These join in last. A designer may never close a loop that pays once, so it mustn't hide one
  // that can be repeated.
  var held_back = candidates.filter(it => it.is_once_only)
  var budget = Budget { left: effort.max_sums }
  loop {
    invariant every it in left { economy.exchanges.has(it) and not it.is_gift() }
    invariant every it in held_back { economy.exchanges.has(it) and not it.is_gift() }
    invariant every it in findings.plans { it.found.is_made_of(economy.exchanges) }

    count = findings.plans.size + findings.too_large.size
    direction = match most_profit(left, edit budget) {
      :endless(counts) => counts
      :best(_, _) if not held_back.is_empty() => {
        left.append(replace(edit held_back, []))
        continue
      }
      :best(_, prices) => {
        if count == 0 { findings.clearance = clearance_from(prices, left, economy) }
        return LongFindings { ..findings, is_settled: true }
      }
      else => return findings
    }

    if count >= effort.max_loops { return findings }
    needed = loop_within(in_use(left, direction), edit budget) catch _ { return findings }
    group = left.filter(it => needed.any(other => other.id == it.id))
    prove every it in group { economy.exchanges.has(it) }
    plan = planning.plan(group, ranking)
    prize = plan?.prize else first_gainable(group, ranking)
    if plan is some(found) { findings.plans.push(found) } else { findings.too_large.push(group) }
    payouts = group.filter(it => it.is_source_of(prize)).map(it => it.id)
    left.retain(it => not payouts.has(it.id))
  }
}

// Pares a group that profits down to one that has no smaller loop inside it.
fn loop_within(group: [Exchange], edit budget: Budget) -> List<Exchange> fails OutOfWork {
  balances.pared_down(group, Set(), fewer => match most_profit(fewer, edit budget) {
    :endless(counts) => some(in_use(fewer, counts))
    :gave_up => fail OutOfWork {}
    else => none
  })
}

// What a loop would pay in, if it had a round that was small enough to replay.
fn first_gainable(group: [Exchange], ranking: [ItemId]) -> ItemId {
  var budget = Budget.unlimited()
  ranking.first_where(item => {
    group.any(it => it.is_source_of(item))
      and balances.most_of(item, group, [], edit budget) is :endless(_)
  }) else panic("a loop gains something")
}

// `most_profit` counts each item as worth one, so its prices come on top of that.
fn clearance_from(extras: [Fraction], group: [Exchange], economy: Economy) -> Clearance {
  items = balances.changes_by_item(group).keys()
  (worths, _) = fraction.over_one_denominator(extras.map(extra => extra.add(fraction.one)))
  prices = List.filled_by(items.size, at => Price { item: items[at], worth: worths[at] })
  Clearance.check(economy.exchanges, prices) else panic("no exchange gains at these prices")
}
