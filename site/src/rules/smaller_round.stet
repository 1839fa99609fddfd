// A plan's round is the neatest or the best paid, and may need a large stake. This finds the round
// of the same loop that has the fewest batches.
import ./conditions { Conditions }
import ./exchange { Exchange, ItemId, changes, items_of }
import ./planning { Plan }
import ./profit { Loop }
import ./replay { gained_in, paid_in, steps_of, total_of }
import ./rounds { lossless }

pub type SmallerRound = found(Loop) | no_round | unsettled

fn batches_in(round: Loop) -> Int { round.steps.sum(step => step.batches) }

// The round may take several days, so daily limits don't come into it.
pub fn find(plan: Plan, max_passes: Int = 20_000) -> SmallerRound {
  claim if result is :found(round) {
    batches_in(round) < batches_in(plan.round)
      and gained_in(round.steps, plan.prize) > paid_in(round.steps, plan.prize)
      and round.is_made_of(plan.round.steps.map(step => step.exchange))
  }

  group = plan.group()
  scores = List.filled(group.size, -1)
  gains = changes(group, plan.prize)

  // Whole batches can only gain a multiple of what divides all of their gains.
  var least_gain = 0
  for gain in gains { least_gain = least_gain.gcd(gain) }
  var region = lossless(group).cut(gains, least_gain)
  for axis, count in least_counts(group, plan.prize, max_passes) {
    region = region.at_least(axis, count)
    if group[axis].is_once_only { region = region.at_most(axis, 1) }
  }

  counts = match region.cut(scores, 1 - batches_in(plan.round)).best_whole(scores) {
    :found(fewest) => fewest
    :no_point => return :no_round
    :gave_up => return :unsettled
  }

  steps = steps_of(group, counts) else return :unsettled
  round = Loop.check(steps) else panic("the smallest round is a profit")
  if batches_in(round) >= batches_in(plan.round) or total_of(steps, plan.prize).net() <= 0 {
    panic("the smallest round is smaller, and gains the prize")
  }

  :found(round)
}

// Counts that no round can go below. Without this start, a thin margin could seldom be settled.
fn least_counts(group: [Exchange], prize: ItemId, max_passes: Int) -> List<Int> {
  var needs = Conditions(group.size)
  for item in items_of(group) {
    needs = needs.cut(changes(group, item), if item == prize { 1 } else { 0 })
  }

  needs.least_counts(max_passes)
}
