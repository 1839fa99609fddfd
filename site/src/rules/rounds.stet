// A round of a group of exchanges: batches that gain one item and lose nothing, in an order that a
// player can follow. Daily limits don't come into it. Loops and incomes both have rounds.
import ./exchange { Exchange, ItemId, changes, items_of }
import ./region { Region }
import ./replay { Step, max_batches }
import ./trail { max_stops }

// The batch counts that leave less of nothing.
pub fn lossless(group: [Exchange]) -> Region {
  var region = Region(group.size)
  for item in items_of(group) { region = region.cut(changes(group, item), 0) }
  region
}

// The batches of a round that gains the prize and loses nothing, if one fits in the tally.
pub fn batches_to_gain(prize: ItemId, group: [Exchange]) -> List<Int>? {
  if group.size > max_stops { return none }
  neatest(lossless(group).cut(changes(group, prize), 1), group)
}

// The neatest round uses up all that it makes. If bundle sizes that don't divide each other make
// that one enormous, the round with the fewest batches will do.
pub fn neatest(region: Region, group: [Exchange]) -> List<Int>? {
  if smallest(region.proportions(), group) is some(neat) { return neat }

  var bounded = copy region
  for axis, exchange in group { bounded = bounded.at_most(axis, most_ever(exchange)) }
  if bounded.best_whole(List.filled(group.size, -1)) is :found(fewest) { return fewest }

  // With a thin margin, that can't be settled. But counts that leave enough over for one more batch
  // of each exchange can all be rounded up.
  for item in items_of(group) {
    spare = group.sum(it => max(-it.change(item), 0))
    if spare > 0 { bounded = bounded.cut(changes(group, item), spare) }
  }

  smallest(bounded.rounded_up(), group)
}

fn smallest(rounds: [List<Int>], group: [Exchange]) -> List<Int>? {
  rounds.filter(counts => can_be_played(counts, group)).min_by(counts => counts.sum())
}

fn can_be_played(counts: [Int], group: [Exchange]) -> Bool {
  for axis, count in counts {
    if count > most_ever(group[axis]) { return false }
  }

  true
}

// The most batches that a step can have, given days enough.
pub fn most_ever(exchange: Exchange) -> Int {
  if exchange.is_once_only { 1 } else { max_batches }
}

pub fn playing_order(group: [Exchange], ranking: [ItemId]) -> List<Exchange> {
  claim every it in result { group.has(it) }

  steps = group.map(exchange => Step { exchange, batches: 1 })
  in_playing_order(steps, ranking).map(step => step.exchange)
}

// A player starts with the best ranked item that the loop spends, which is usually its currency.
// Each step then comes after those that make its other ingredients, as far as that's possible.
pub fn in_playing_order(take waiting: List<Step>, ranking: [ItemId]) -> List<Step> {
  claim is_permutation(result, old waiting)

  purse = ranking.first_where(item => waiting.any(step => step.exchange.change(item) < 0))
  var ordered = List<Step>(), makers_waiting = Map<ItemId, Int>()
  for step in waiting {
    for item in step.exchange.products() { makers_waiting.get_or_insert(item, 0) += 1 }
  }

  while not waiting.is_empty() {
    invariant is_permutation(ordered + waiting, old waiting)

    ready = waiting.find_where(step => {
      step.exchange.costs().all(item => item == purse or (makers_waiting.get(item) else 0) == 0)
    })

    next = waiting.remove(ready else 0)
    for item in next.exchange.products() { makers_waiting[item] -= 1 }
    ordered.push(next)
  }

  ordered
}
