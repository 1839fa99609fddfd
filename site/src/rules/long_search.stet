// The whole game's check, which looks for free profit of any length. It finds one loop, leaves out
// that loop's payouts, and looks again, until what's left can't profit.
import ./balances { in_use, most_profit }
import ./economy { Economy }
import ./exchange { Exchange }
import ./fraction { Fraction }
import ./leak { Leak }
import ./prices { Clearance, Price }
import ./search { Effort }
import ./simplex { Budget, OutOfWork }

pub data LongFindings {
  leaks: List<Leak> = [],
  // Every other loop uses a payout of one of these.
  is_settled: Bool = false,
  clearance: Clearance? = none,
}

// Looks among some of the game's exchanges, until the effort runs out. Those `joining_last` are
// only brought in once the others can't profit.
pub fn find_loops(
  economy: Economy,
  take left: List<Exchange>,
  effort: Effort,
  take joining_last: List<Exchange> = [],
) -> LongFindings {
  proved require every it in left + joining_last { economy.exchanges.has(it) and not it.is_gift() }

  // A loop is replayed with the prices and limits that were entered.
  claim every it in result.leaks { it.is_made_of(economy.exchanges) }

  ranking = economy.ranked_items().map(item => item.id)
  var leaks = List<Leak>(), budget = Budget { left: effort.max_sums }
  loop {
    invariant every it in left { economy.exchanges.has(it) and not it.is_gift() }
    invariant every it in joining_last { economy.exchanges.has(it) and not it.is_gift() }
    invariant every it in leaks { it.is_made_of(economy.exchanges) }

    direction = match most_profit(left, edit budget) {
      :endless(counts) => counts
      :best(_, _) if not joining_last.is_empty() => {
        left.append(replace(edit joining_last, []))
        continue
      }
      :best(_, prices) => {
        return LongFindings {
          leaks,
          is_settled: true,
          clearance: clearance_from(prices, left, economy),
        }
      }
      else => break
    }

    if leaks.size >= effort.max_loops { break }
    needed = loop_within(in_use(left, direction), edit budget) catch _ { break }
    group = left.filter(it => needed.any(other => other.id == it.id))
    prove every it in group { economy.exchanges.has(it) }
    leak = Leak.of(group, ranking)
    prove leak.is_made_of(economy.exchanges)
    payouts = leak.payouts()
    left.retain(it => not payouts.has(it.id))
    leaks.push(leak)
  }

  LongFindings { leaks, is_settled: false }
}

// Pares a group that profits down to one that has no smaller loop inside it.
fn loop_within(group: [Exchange], edit budget: Budget) -> List<Exchange> fails OutOfWork {
  balances.pared_down(group, Set(), fewer => match most_profit(fewer, edit budget) {
    :endless(counts) => some(in_use(fewer, counts))
    :gave_up => fail OutOfWork {}
    else => none
  })
}

// Prices at which the group can't profit only clear the game if nothing has been left out of it.
fn clearance_from(extras: [Fraction], group: [Exchange], economy: Economy) -> Clearance? {
  if group.size < economy.exchanges.count(it => not it.is_gift()) { return none }

  // `most_profit` counts each item as worth one, so its prices come on top of that.
  items = balances.changes_by_item(group).keys()
  (worths, _) = fraction.over_one_denominator(extras.map(extra => extra.add(fraction.one)))
  prices = List.filled_by(items.size, at => Price { item: items[at], worth: worths[at] })
  some(Clearance.check(economy.exchanges, prices) else panic("no exchange gains at these prices"))
}
