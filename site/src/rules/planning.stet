// Works out how a player would milk a given group of exchanges: how many batches of each, and in
// what order.
import ./average { Average, Run }
import ./exchange { Exchange, ItemId, changes, limit_of }
import ./profit { Loop }
import ./region { Region }
import ./replay { max_batches, steps_of, total_of }
import ./rounds { most_ever }
import ./trail { max_stops }

// The `round` is what the page replays, and its batches were chosen to leave the profit in `prize`.
// If `may_pay_more`, the best batches couldn't be settled, and these are only some that work.
// There's an `average` only if a player can do better in the long run than by repeating them.
pub data Plan { round: Loop, prize: ItemId, may_pay_more: Bool, average: Average? }

pub fn Plan.group(self) -> List<Exchange> { @round.steps.map(step => step.exchange) }

// A longer loop has no ring, and its route is shortened. Its fixes are worked out off the page.
const max_short_steps = 8

pub fn Plan.is_long(self) -> Bool { @round.steps.size > max_short_steps }

// The prize is the earliest of `ranking` that can be gained. Returns none if there's no profit, or
// if no round is found that fits in the tally and does no once-only exchange twice. The group
// mustn't have a smaller loop inside it.
pub fn plan(group: [Exchange], ranking: [ItemId]) -> Plan? {
  require group.all(it => not it.is_gift())
  claim if result is some(best) { best.round.is_made_of(group) }

  if group.size > max_stops { return none }
  prizes = ranking.filter(item => group.any(it => it.is_source_of(item)))
  planner = Planner { group, prizes, lossless: rounds.lossless(group) }
  Choice { counts, prize, may_pay_more } = try match limit_of(group) {
    :no_limit => planner.any_round()
    :daily => planner.best_day()
    :once_only => planner.best_round_ever()
  }

  round = as_loop(group, counts, ranking) else panic("the chosen batches are a profit")
  Plan { round, prize, may_pay_more, average: higher_average(round, prize) }
}

// `prizes` are the items to try for, best first.
data Planner { group: [Exchange], prizes: List<ItemId>, lossless: Region }

// There's a count of batches for each exchange in the group.
data Choice { counts: List<Int>, prize: ItemId, may_pay_more: Bool = false }

// If no one day can make a profit, a round is spread over several.
fn Planner.best_day(self) -> Choice? {
  match @best_within(@group.map(most_in_a_day)) {
    :found(best) => best
    :no_profit => @any_round()
    :unsettled => {
      round = try @any_round()
      Choice { ..round, counts: fill_day(@group, round.counts), may_pay_more: true }
    }
  }
}

// A player who only gets one round can take their time over it, so no daily limit holds that back.
fn Planner.best_round_ever(self) -> Choice? {
  match @best_within(@group.map(most_ever)) {
    :found(best) => best
    :no_profit => none
    :unsettled => Choice { ..try @any_round(), may_pay_more: true }
  }
}

// A round that makes a profit, however long it takes, and whether or not another pays more.
fn Planner.any_round(self) -> Choice? {
  for prize in @prizes {
    gaining = (copy @lossless).cut(changes(@group, prize), 1)
    if rounds.neatest(gaining, @group) is some(counts) { return Choice { counts, prize } }
  }

  none
}

type BestChoice = found(Choice) | no_profit | unsettled

// The batches that gain the most of the best prize that can be gained, with a cap on each count.
fn Planner.best_within(self, caps: [Int]) -> BestChoice {
  var allowed = copy @lossless
  for axis, cap in caps { allowed = allowed.at_most(axis, cap) }
  for prize in @prizes {
    gains = changes(@group, prize)
    match (copy allowed).cut(gains, 1).best_whole(gains) {
      :found(counts) => return :found(Choice { counts, prize, may_pay_more: counts.any(is_huge) })
      :gave_up => return :unsettled
      :no_point => {}
    }
  }

  :no_profit
}

// A count this large may have been held back by `max_batches`, and not by one of the game's limits.
fn is_huge(count: Int) -> Bool { count > max_batches / 2 }

fn most_in_a_day(exchange: Exchange) -> Int { exchange.daily_limit else max_batches }

// Repeats a round as often as one day's limits allow, and at least once.
fn fill_day(group: [Exchange], round: [Int]) -> List<Int> {
  var repeats = max_batches
  for at, count in round {
    if count > 0 { repeats = min(repeats, most_in_a_day(group[at]) / count) }
  }

  round.map(count => count * max(repeats, 1))
}

fn as_loop(group: [Exchange], counts: [Int], ranking: [ItemId]) -> Loop? {
  claim if result is some(round) { round.is_made_of(group) }

  Loop.check(rounds.in_playing_order(try steps_of(group, counts), ranking))
}

// Leftovers let a player do a fraction of a batch a day. One daily limit holds back every step,
// since steps that could go on without it would be a smaller loop.
fn higher_average(round: Loop, prize: ItemId) -> Average? {
  :every(round_days) = round.pace else return none
  group = round.steps.map(step => step.exchange)
  var day = rounds.lossless(group)
  for axis, exchange in group {
    if exchange.daily_limit is some(limit) { day = day.at_most(axis, limit) }
  }

  (batches, days) = day.best_fractions(changes(group, prize))
  runs = List.filled_by(group.size, i => Run { exchange: group[i], batches: batches[i] })
  best = Average.check(runs, days, prize) else panic("the best average keeps to the rules")
  if best.is_above(total_of(round.steps, prize).net(), round_days) { some(best) } else { none }
}
