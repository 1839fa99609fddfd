// Works out how a player would milk a given group of exchanges: how many batches of each, and in
// what order.
import ./average { Average, Run }
import ./exchange { Exchange, ItemId, changes }
import ./profit { Loop }
import ./region { Region }
import ./replay { max_batches, steps_of, total_of }
import ./rounds { lossless, most_ever }
import ./trail { max_stops }

// The batch counts were chosen to leave the profit in `prize`. If `may_pay_more`, the best
// batches couldn't be settled, and these are only some that work. There's an `average` only if a
// player can do better in the long run than by repeating these batches.
pub data Plan { found: Loop, prize: ItemId, may_pay_more: Bool, average: Average? }

fn Plan.of(found: Loop, prize: ItemId, may_pay_more: Bool) -> Plan {
  Plan { found, prize, may_pay_more, average: higher_average(found, prize) }
}

pub fn Plan.group(self) -> List<Exchange> { @found.steps.map(step => step.exchange) }

// Whether it has more steps than the search for short loops can ever reach.
pub fn Plan.is_long(self) -> Bool { @found.steps.size > region.max_listed_size }

// With daily limits, the plan is the best single day. Without them, or if no day can make a profit,
// it's one round. With a once-only exchange, it's the best round, however many days that takes. The
// prize is the earliest of `ranking` that can be gained. Returns none if there's no profit, or if
// no round is found that keeps to `most_ever`. The group mustn't have a smaller loop inside it.
pub fn plan(group: [Exchange], ranking: [ItemId]) -> Plan? {
  require group.all(it => not it.is_gift())
  claim if result is some(best) { best.found.is_made_of(group) }

  if group.size > max_stops { return none }
  safe = lossless(group)
  prizes = ranking.filter(item => group.any(it => it.is_source_of(item)))
  var is_unsettled = false
  if group.any(it => not it.is_unlimited()) {
    day = within_limits(safe, group)
    for prize in prizes {
      gains = changes(group, prize)
      match (copy day).cut(gains, 1).best_whole(gains) {
        :found(counts) => {
          found = as_loop(group, counts, ranking) else panic("the best day is a profit")
          return Plan.of(found, prize, counts.any(is_huge))
        }
        :gave_up => {
          is_unsettled = true
          break
        }
        :no_point => {}
      }
    }
  }

  // With a once-only exchange, every round has just been ruled out, and not only a day's.
  if group.any(it => it.is_once_only) and not is_unsettled { return none }
  for prize in prizes {
    round = rounds.neatest((copy safe).cut(changes(group, prize), 1), group) else continue
    found = as_loop(group, fill_day(group, round), ranking) else panic("a round is a profit")
    return Plan.of(found, prize, is_unsettled)
  }

  none
}

// Leftovers let a player do a fraction of a batch a day. One daily limit holds back every step,
// since steps that could go on without it would be a smaller loop.
fn higher_average(found: Loop, prize: ItemId) -> Average? {
  :every(round_days) = found.pace else return none
  group = found.steps.map(step => step.exchange)
  var day = lossless(group)
  for axis, exchange in group {
    if exchange.daily_limit is some(limit) { day = day.at_most(axis, limit) }
  }

  (batches, days) = day.best_fractions(changes(group, prize))
  runs = List.filled_by(group.size, i => Run { exchange: group[i], batches: batches[i] })
  best = Average.check(runs, days, prize) else panic("the best average keeps to the rules")
  if best.is_above(total_of(found.steps, prize).net(), round_days) { some(best) } else { none }
}

// A count this large may have been held back by `max_batches`, and not by one of the game's limits.
fn is_huge(count: Int) -> Bool { count > max_batches / 2 }

// A player who only gets one round can take their time over it, so no daily limit holds that back.
fn within_limits(take day: Region, group: [Exchange]) -> Region {
  is_once = group.any(it => it.is_once_only)
  for axis, exchange in group {
    most: Int = if is_once { most_ever(exchange) } else { exchange.daily_limit else max_batches }
    day = day.at_most(axis, most)
  }

  day
}

// Repeats a round as often as one day's limits allow, and at least once.
fn fill_day(group: [Exchange], round: [Int]) -> List<Int> {
  if group.all(it => it.daily_limit is none) { return round }
  var repeats = max_batches
  for i, count in round {
    if count > 0 {
      repeats = min(repeats, (group[i].daily_limit else most_ever(group[i])) / count)
    }
  }

  round.map(count => count * max(repeats, 1))
}

fn as_loop(group: [Exchange], counts: [Int], ranking: [ItemId]) -> Loop? {
  claim if result is some(found) { found.is_made_of(group) }

  Loop.check(rounds.in_playing_order(try steps_of(group, counts), ranking))
}
