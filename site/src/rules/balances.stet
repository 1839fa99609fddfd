// Questions about what any number of exchanges can do together, put to the simplex method.
// Fractions of a batch answer them for whole batches too, since they can be multiplied up.
import ./exchange { Exchange, ExchangeId, ItemId }
import ./fraction { Fraction }
import ./simplex { Budget, Condition, Outcome, Weights }

// For each item that the group names, how much a batch of each exchange changes it.
pub fn changes_by_item(group: [Exchange]) -> Map<ItemId, Weights> {
  var changes = Map<ItemId, Weights>()
  for at, exchange in group {
    for item, count in exchange.pays {
      if not exchange.gets.has(item) { changes.get_or_insert(item, []).push((at, -count)) }
    }

    for item, _ in exchange.gets {
      changes.get_or_insert(item, []).push((at, exchange.change(item)))
    }
  }

  changes
}

// A condition for each item, in the same order, that none of it is lost.
pub fn nothing_lost(changes: Map<ItemId, Weights>) -> List<Condition> {
  changes.map((_, weights) => Condition { weights })
}

// Asks for the most of all items together. That's endless if there's any free profit.
pub fn most_profit(group: [Exchange], edit budget: Budget) -> Outcome {
  totals = group.map(it => it.gets.values().sum(n => Int(n)) - it.pays.values().sum(n => Int(n)))
  conditions = nothing_lost(changes_by_item(group))
  simplex.maximize(group.size, conditions, [simplex.sparse(totals)], edit budget)
}

// Whether any whole batches of these exchanges are a profit, given days enough.
pub fn can_profit(group: [Exchange]) -> Bool {
  var budget = Budget.unlimited()
  most_profit(group, edit budget) is :endless(_)
}

// Asks for the most of one item, and then for the fewest batches, with `more` conditions on them.
pub fn most_of(item: ItemId, group: [Exchange], more: [Condition], edit budget: Budget) -> Outcome {
  changes = changes_by_item(group)
  goals: List<Weights> = [changes.get(item) else [], simplex.sparse(List.filled(group.size, -1))]
  simplex.maximize(group.size, nothing_lost(changes) + more, goals, edit budget)
}

// The exchanges that have some batches.
pub fn in_use(group: [Exchange], counts: [Fraction]) -> List<Exchange> {
  List.filled_by(group.size, at => at).filter(at => counts[at].sign() > 0).map(at => group[at])
}

// Takes exchanges out of a group that does some job, until none can be spared. `attempt` returns
// those of a smaller group that do the job, if any do. Some may be known to be `needed`.
pub fn pared_down<E>(
  take group: List<Exchange>,
  take needed: Set<ExchangeId>,
  attempt: fn([Exchange]) -> List<Exchange>? fails E,
) -> List<Exchange> fails E {
  loop {
    add_sole_makers(edit needed, group)
    spare = group.last_where(it => not needed.has(it.id))?.id else return group
    match attempt(group.filter(it => it.id != spare)) {
      some(smaller) => group = smaller
      none => needed.add(spare)
    }
  }
}

// An exchange is needed if it's the only maker of what a needed one costs. In most loops, that
// settles every step once one is known.
fn add_sole_makers(edit needed: Set<ExchangeId>, group: [Exchange]) {
  changes = changes_by_item(group)
  var waiting = List.filled_by(group.size, at => Int(at)).filter(at => needed.has(group[at].id))
  while waiting.pop() is some(at) {
    for item in group[at].costs() {
      [(maker, _)] = changes[item].filter(((_, change)) => change > 0) else continue
      if needed.has(group[maker].id) { continue }
      needed.add(group[maker].id)
      waiting.push(maker)
    }
  }
}
