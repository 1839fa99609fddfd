// Works out how a player would milk a given group of exchanges: how many batches of each, and in
// what order.
import ./average { Average, Run }
import ./balances
import ./exchange { Exchange, ItemId }
import ./profit { Loop }
import ./region { Region }
import ./replay { Batches, Step, max_batches, total_of }
import ./simplex { Budget }
import ./trail { max_stops }

// The batch counts were chosen to leave the profit in `prize`. If `may_pay_more`, the best
// batches couldn't be settled, and these are only some that work. There's an `average` only if a
// player can do better in the long run than by repeating these batches.
pub data Plan { found: Loop, prize: ItemId, may_pay_more: Bool, average: Average? }

fn Plan.of(found: Loop, prize: ItemId, may_pay_more: Bool) -> Plan {
  Plan { found, prize, may_pay_more, average: higher_average(found, prize) }
}

pub fn Plan.group(self) -> List<Exchange> { @found.steps.map(step => step.exchange) }

// Whether it has more steps than the search for short loops can ever reach.
pub fn Plan.is_long(self) -> Bool { @found.steps.size > region.max_listed_size }

pub fn changes(group: [Exchange], item: ItemId) -> List<Int> { group.map(it => it.change(item)) }

pub fn items_of(group: [Exchange]) -> List<ItemId> {
  Set.of(group.flat_map(it => it.items())).keys()
}

// The batch counts that leave less of nothing.
pub fn lossless(group: [Exchange]) -> Region {
  var region = Region(group.size)
  for item in items_of(group) { region = region.cut(changes(group, item), 0) }
  region
}

// Whether any whole batches of these exchanges are a profit, given days enough.
pub fn can_profit(group: [Exchange]) -> Bool {
  var budget = Budget.unlimited()
  balances.most_profit(group, edit budget) is :endless(_)
}

// With daily limits, the plan is the best single day. Without them, or if no day can make a profit,
// it's one round. With a once-only exchange, it's the best round, however many days that takes. The
// prize is the earliest of `ranking` that can be gained. Returns none if there's no profit, or if
// no round is found that keeps to `most_ever`. The group mustn't have a smaller loop inside it.
pub fn plan(group: [Exchange], ranking: [ItemId]) -> Plan? {
  require group.all(it => not it.is_gift())
  claim if result is some(best) { best.found.is_made_of(group) }

  if group.size > max_stops { return none }
  safe = lossless(group)
  prizes = ranking.filter(item => group.any(it => it.is_source_of(item)))
  var is_unsettled = false
  if group.any(it => not it.is_unlimited()) {
    day = within_limits(safe, group)
    for prize in prizes {
      gains = changes(group, prize)
      match (copy day).cut(gains, 1).best_whole(gains) {
        :found(counts) => {
          found = replay(group, counts, ranking) else panic("the best day is a profit")
          return Plan.of(found, prize, counts.any(is_huge))
        }
        :gave_up => {
          is_unsettled = true
          break
        }
        :no_point => {}
      }
    }
  }

  // With a once-only exchange, every round has just been ruled out, and not only a day's.
  if group.any(it => it.is_once_only) and not is_unsettled { return none }
  for prize in prizes {
    round = one_round((copy safe).cut(changes(group, prize), 1), group) else continue
    found = replay(group, fill_day(group, round), ranking) else panic("a round is a profit")
    return Plan.of(found, prize, is_unsettled)
  }

  none
}

// Leftovers let a player do a fraction of a batch a day. One daily limit holds back every step,
// since steps that could go on without it would be a smaller loop.
fn higher_average(found: Loop, prize: ItemId) -> Average? {
  :every(round_days) = found.pace else return none
  group = found.steps.map(step => step.exchange)
  var day = lossless(group)
  for axis, exchange in group {
    if exchange.daily_limit is some(limit) { day = day.at_most(axis, limit) }
  }

  (batches, days) = day.best_fractions(changes(group, prize))
  runs = List.filled_by(group.size, i => Run { exchange: group[i], batches: batches[i] })
  best = Average.check(runs, days, prize) else panic("the best average keeps to the rules")
  if best.is_above(total_of(found.steps, prize).net(), round_days) { some(best) } else { none }
}

// The batches of a round that gains the prize and loses nothing, if one fits in the tally.
pub fn round_for(group: [Exchange], prize: ItemId) -> List<Int>? {
  if group.size > max_stops { return none }
  one_round(lossless(group).cut(changes(group, prize), 1), group)
}

// The neatest round uses up all that it makes. If bundle sizes that don't divide each other make
// that one enormous, the round with the fewest batches will do.
fn one_round(region: Region, group: [Exchange]) -> List<Int>? {
  if smallest(region.proportions(), group) is some(neat) { return neat }

  var bounded = copy region
  for axis, exchange in group { bounded = bounded.at_most(axis, most_ever(exchange)) }
  if bounded.best_whole(List.filled(group.size, -1)) is :found(fewest) { return fewest }

  // With a thin margin, that can't be settled. But counts that leave enough over for one more batch
  // of each exchange can all be rounded up.
  for item in items_of(group) {
    spare = group.sum(it => max(-it.change(item), 0))
    if spare > 0 { bounded = bounded.cut(changes(group, item), spare) }
  }

  smallest(bounded.rounded_up(), group)
}

fn smallest(rounds: [List<Int>], group: [Exchange]) -> List<Int>? {
  rounds.filter(counts => can_be_played(counts, group)).min_by(counts => counts.sum())
}

fn can_be_played(counts: [Int], group: [Exchange]) -> Bool {
  for axis, count in counts {
    if count > most_ever(group[axis]) { return false }
  }

  true
}

// The most batches that a step can have, given days enough.
fn most_ever(exchange: Exchange) -> Int {
  if exchange.is_once_only { 1 } else { max_batches }
}

// A count this large may have been held back by `max_batches`, and not by one of the game's limits.
fn is_huge(count: Int) -> Bool { count > max_batches / 2 }

// A player who only gets one round can take their time over it, so no daily limit holds that back.
fn within_limits(take day: Region, group: [Exchange]) -> Region {
  is_once = group.any(it => it.is_once_only)
  for axis, exchange in group {
    most: Int = if is_once { most_ever(exchange) } else { exchange.daily_limit else max_batches }
    day = day.at_most(axis, most)
  }

  day
}

// Repeats a round as often as one day's limits allow, and at least once.
fn fill_day(group: [Exchange], round: [Int]) -> List<Int> {
  if group.all(it => it.daily_limit is none) { return round }
  var repeats = max_batches
  for i, count in round {
    if count > 0 {
      repeats = min(repeats, (group[i].daily_limit else most_ever(group[i])) / count)
    }
  }

  round.map(count => count * max(repeats, 1))
}

fn replay(group: [Exchange], counts: [Int], ranking: [ItemId]) -> Loop? {
  claim if result is some(found) { found.is_made_of(group) }

  var steps = List<Step>()
  for i, count in counts {
    if count > 0 {
      steps.push(Step { exchange: group[i], batches: try Batches.of(count) })
    }
  }

  Loop.check(in_playing_order(steps, ranking))
}

pub fn playing_order(group: [Exchange], ranking: [ItemId]) -> List<Exchange> {
  claim every it in result { group.has(it) }

  steps = group.map(exchange => Step { exchange, batches: 1 })
  in_playing_order(steps, ranking).map(step => step.exchange)
}

// A player starts with the best ranked item that the loop spends, which is usually its currency.
// Each step then comes after those that make its other ingredients, as far as that's possible.
fn in_playing_order(take waiting: List<Step>, ranking: [ItemId]) -> List<Step> {
  claim is_permutation(result, old waiting)

  purse = ranking.first_where(item => waiting.any(step => step.exchange.change(item) < 0))
  var ordered = List<Step>(), makers_waiting = Map<ItemId, Int>()
  for step in waiting {
    for item in step.exchange.products() { makers_waiting.get_or_insert(item, 0) += 1 }
  }

  while not waiting.is_empty() {
    invariant is_permutation(ordered + waiting, old waiting)

    ready = waiting.find_where(step => {
      step.exchange.costs().all(item => item == purse or (makers_waiting.get(item) else 0) == 0)
    })

    next = waiting.remove(ready else 0)
    for item in next.exchange.products() { makers_waiting[item] -= 1 }
    ordered.push(next)
  }

  ordered
}
