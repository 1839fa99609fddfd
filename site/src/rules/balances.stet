// Questions about what any number of exchanges can do together, put to the simplex method.
// Fractions of a batch answer them for whole batches too, since they can be multiplied up.
import ./exchange { Exchange, ItemId }
import ./simplex { Budget, Condition, Outcome, Weights }

// For each item that the group names, how much a batch of each exchange changes it.
pub fn changes_by_item(group: [Exchange]) -> Map<ItemId, Weights> {
  var changes = Map<ItemId, Weights>()
  for at, exchange in group {
    for item, count in exchange.pays {
      if not exchange.gets.has(item) { changes.get_or_insert(item, []).push((at, -count)) }
    }

    for item, _ in exchange.gets {
      changes.get_or_insert(item, []).push((at, exchange.change(item)))
    }
  }

  changes
}

// A condition for each item, in the same order, that none of it is lost.
pub fn nothing_lost(changes: Map<ItemId, Weights>) -> List<Condition> {
  changes.map((_, weights) => Condition { weights })
}

// Asks for the most of all items together. That's endless if there's any free profit.
pub fn most_profit(group: [Exchange], edit budget: Budget) -> Outcome {
  totals = group.map(it => it.gets.values().sum(n => Int(n)) - it.pays.values().sum(n => Int(n)))
  conditions = nothing_lost(changes_by_item(group))
  simplex.maximize(group.size, conditions, [simplex.sparse(totals)], edit budget)
}
