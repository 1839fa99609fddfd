// Looks for free profit in the whole game at once, whatever its length. It finds one loop, leaves
// out that loop's payouts, and looks again, until what's left can't profit.
import ./balances { in_use, most_profit }
import ./economy { Economy }
import ./exchange { Exchange }
import ./fraction { Fraction }
import ./leak { Leak }
import ./prices { Clearance, Price }
import ./search { Effort }
import ./simplex { Budget, OutOfWork }

pub data LongFindings {
  leaks: List<Leak> = [],
  // Every other loop uses a payout of one of these.
  is_settled: Bool = false,
  clearance: Clearance? = none,
}

pub fn find_loops(economy: Economy, effort: Effort = Effort {}) -> LongFindings {
  // A loop is replayed with the prices and limits that were entered.
  claim every it in result.leaks { it.is_made_of(economy.exchanges) }

  candidates = search.candidates(economy)
  var findings = LongFindings {}
  findings.is_settled = findings.add_loops_among(candidates, economy, effort)

  // A designer may let a daily loop stand, so one without limit mustn't lose its payout, its room
  // or its share of the work to that.
  if findings.leaks.any(it => it.limit() == :daily) {
    taken = findings.leaks.filter(it => it.limit() == :no_limit).flat_map(it => it.payouts())
    left = candidates.filter(it => it.is_unlimited() and not taken.has(it.id))
    if not findings.add_loops_among(left, economy, effort) { findings.is_settled = false }
  }

  findings
}

// Each call has the whole of the effort. Returns false if that ran out.
fn LongFindings.add_loops_among(
  edit self,
  candidates: [Exchange],
  economy: Economy,
  effort: Effort,
) -> Bool {
  proved require every it in candidates { economy.exchanges.has(it) and not it.is_gift() }
  proved require every it in @leaks { it.is_made_of(economy.exchanges) }
  claim every it in @leaks { it.is_made_of(economy.exchanges) }

  ranking = economy.ranked_items().map(item => item.id)
  most = @leaks.size + effort.max_loops
  var left = candidates.filter(it => not it.is_once_only)

  // These join in last. A designer may never close a loop that pays once, so it mustn't hide one
  // that can be repeated.
  var held_back = candidates.filter(it => it.is_once_only)
  var budget = Budget { left: effort.max_sums }
  loop {
    invariant every it in left { economy.exchanges.has(it) and not it.is_gift() }
    invariant every it in held_back { economy.exchanges.has(it) and not it.is_gift() }
    invariant every it in @leaks { it.is_made_of(economy.exchanges) }

    direction = match most_profit(left, edit budget) {
      :endless(counts) => counts
      :best(_, _) if not held_back.is_empty() => {
        left.append(replace(edit held_back, []))
        continue
      }
      :best(_, prices) => {
        if @leaks.is_empty() { @clearance = clearance_from(prices, left, economy) }
        return true
      }
      else => return false
    }

    if @leaks.size >= most { return false }
    needed = loop_within(in_use(left, direction), edit budget) catch _ { return false }
    group = left.filter(it => needed.any(other => other.id == it.id))
    prove every it in group { economy.exchanges.has(it) }
    leak = Leak.of(group, ranking)
    payouts = leak.payouts()
    @leaks.push(leak)
    left.retain(it => not payouts.has(it.id))
  }
}

// Pares a group that profits down to one that has no smaller loop inside it.
fn loop_within(group: [Exchange], edit budget: Budget) -> List<Exchange> fails OutOfWork {
  balances.pared_down(group, Set(), fewer => match most_profit(fewer, edit budget) {
    :endless(counts) => some(in_use(fewer, counts))
    :gave_up => fail OutOfWork {}
    else => none
  })
}

// `most_profit` counts each item as worth one, so its prices come on top of that.
fn clearance_from(extras: [Fraction], group: [Exchange], economy: Economy) -> Clearance {
  items = balances.changes_by_item(group).keys()
  (worths, _) = fraction.over_one_denominator(extras.map(extra => extra.add(fraction.one)))
  prices = List.filled_by(items.size, at => Price { item: items[at], worth: worths[at] })
  Clearance.check(economy.exchanges, prices) else panic("no exchange gains at these prices")
}
