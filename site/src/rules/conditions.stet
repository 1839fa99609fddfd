// A region of batch counts, kept as the conditions that it meets. The simplex method finds just
// the corners that are asked for, which suits a loop of hundreds of exchanges.
import big { Integer }
import ./fraction { Fraction, lowest_terms, over_one_denominator }
import ./region { Best }
import ./replay { max_batches }
import ./simplex { Budget, Condition, Outcome, sparse }

// Branch and bound stops after this much work, since a try takes longer in a longer loop.
const max_work = 2_000_000
const first_passes = 2_000

pub type Conditions { conditions: List<Condition>, lows: List<Int>, highs: List<Int?> }

pub fn Conditions.new(size: Size) -> Conditions {
  Conditions { conditions: [], lows: List.filled(size, 0), highs: List.filled(size, none) }
}

pub fn Conditions.cut(take self, weights: [Int], least: Int) -> Conditions {
  @conditions.push(Condition { weights: sparse(weights), constant: -least })
  self
}

pub fn Conditions.at_least(take self, axis: Size, count: Int) -> Conditions {
  @lows[axis] = max(@lows[axis], count)
  self
}

pub fn Conditions.at_most(take self, axis: Size, count: Int) -> Conditions {
  @highs[axis] = min(@highs[axis] else count, count)
  self
}

fn Conditions.best(self, scores: [Int], edit budget: Budget) -> Outcome {
  // The simplex method counts from zero, so it's asked how far each count is above its lowest.
  var above = @conditions.map(it => Condition { ..it, constant: spare(it, @lows) })
  for axis, high in @highs {
    limit = high else continue
    if limit < @lows[axis] { return :impossible }
    above.push(Condition { weights: [(axis, -1)], constant: limit - @lows[axis] })
  }

  outcome = simplex.maximize(@lows.size, above, [sparse(scores)], edit budget)
  :best(extra, prices) = outcome else return outcome
  :best(List.filled_by(extra.size, axis => extra[axis].add(Fraction.of(@lows[axis]))), prices)
}

fn spare(condition: Condition, counts: [Int]) -> Int {
  condition.constant + condition.weights.sum(((axis, weight)) => weight * counts[axis])
}

// Returns none if the region is empty.
fn Conditions.best_corner(self, scores: [Int]) -> List<Fraction>? {
  var budget = Budget.unlimited()
  match @best(scores, edit budget) {
    :best(counts, _) => counts
    :impossible => none
    else => panic("the region has no end")
  }
}

fn Conditions.lowest_corner(self) -> List<Fraction>? { @best_corner(List.filled(@lows.size, -1)) }

pub fn Conditions.proportions(self) -> List<List<Int>> {
  corner = @lowest_corner() else return []
  counts = lowest_terms(over_one_denominator(corner).0).filter_map(number => number.to_int())
  if counts.size < corner.size { [] } else { [counts] }
}

pub fn Conditions.rounded_up(self) -> List<List<Int>> {
  corner = @lowest_corner() else return []
  [corner.map(rounded_up)]
}

fn rounded_up(count: Fraction) -> Int { count.rounded_up() else panic("the region is too large") }

pub fn Conditions.best_fractions(self, scores: [Int]) -> (List<Integer>, Integer) {
  over_one_denominator(@best_corner(scores) else panic("the region is empty"))
}

// Counts that no whole point can go below. When a condition that only one count can raise falls
// short, only more of that count can help.
pub fn Conditions.least_counts(self, max_passes: Int) -> List<Int> {
  needs = @conditions.filter_map(condition => {
    [maker] = condition.weights.filter(((_, weight)) => weight > 0) else return none
    some((condition, maker))
  })

  var counts = copy @lows
  for _ in 0..max_passes {
    var is_enough = true
    for (condition, (maker, weight)) in needs {
      shortfall = -spare(condition, counts)
      if shortfall <= 0 { continue }

      // One past the limit is enough to show that there's no whole point, and keeps the sums small.
      too_many = (@highs[maker] else max_batches) + 1
      counts[maker] = min(counts[maker] + shortfall.ceil_div(weight), too_many)
      if counts[maker] == too_many { return counts }
      is_enough = false
    }

    if is_enough { break }
  }

  counts
}

// A region's best corner. Nothing whole in the region can score more than `bound`.
data Peak { region: Conditions, counts: List<Fraction>, bound: Int }

pub fn Conditions.best_whole(self, scores: [Int], max_tries: Int) -> Best {
  var budget = Budget { left: max_work }
  var peaks = List<Peak>(), parts: List<Conditions> = [self]
  for tries in 0..max_tries {
    for edit region in parts {
      // Many passes at the start often show that a day is too short for any round.
      region.lows = region.least_counts(if tries == 0 { first_passes } else { 2 * scores.size })
      match region.best(scores, edit budget) {
        :best(counts, _) => peaks.push(Peak { region, counts, bound: bound_of(counts, scores) })
        :impossible => {}
        :gave_up => return :gave_up
        :endless(_) => panic("the region has no end")
      }
    }

    peaks.sort_by(peak => peak.bound)
    Peak { region, counts, .. } = peaks.pop() else return :no_point
    whole = counts.map(rounded_up)
    if whole.any(count => count > max_batches) { break }
    axes = List.filled_by(counts.size, axis => axis)
    broken = axes.filter(axis => counts[axis] != Fraction.of(whole[axis])).min_by(it => whole[it])
      else return :found(whole)

    // Once the sales are fixed, `least_counts` usually settles all that they're made from.
    axis = axes.first_where(it => scores[it] > 0 and whole[it] > region.lows[it]) else broken
    parts = [region.at_most(axis, whole[axis] - 1), region.at_least(axis, whole[axis])]
  }

  :gave_up
}

fn bound_of(counts: [Fraction], scores: [Int]) -> Int {
  fraction.weighed(counts, scores).rounded_down() else panic("the region is too large")
}
