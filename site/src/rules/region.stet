// The batch counts that meet some linear conditions, such as "no coal is lost". With a count for
// each exchange they form a convex region, which is kept as a list of its corners. This is the
// double description method, and it suits the handful of exchanges that a short loop has.
//
// The arithmetic is exact, so a margin of one coin in ten million is never rounded away.
import big { Integer }

// The counts at a corner are its numerators over its denominator. A denominator of zero makes it a
// direction in which the region goes on for ever. `walls` numbers the conditions that it just
// meets.
data Corner { numerators: List<Integer>, denominator: Integer, walls: List<Int> }

pub type Region { corners: List<Corner>, wall_count: Int }

// All the points with `size` counts, none of which is negative.
pub fn Region.new(size: Size) -> Region {
  walls = List.filled_by(size + 1, wall => Int(wall))
  corners = walls.map(axis => Corner {
    numerators: List.filled_by(size, i => Integer.from_int(if i == axis { 1 } else { 0 })),
    denominator: Integer.from_int(if axis == size { 1 } else { 0 }),
    walls: walls.filter(wall => wall != axis),
  })

  Region { corners, wall_count: walls.size }
}

pub fn Region.is_empty(self) -> Bool { @corners.all(corner => corner.denominator.is_zero()) }

// The part of the region where the counts, each times its weight, add up to at least `least`.
pub fn Region.cut(self, weights: [Int], least: Int) -> Region {
  wall = @wall_count
  slacks = @corners.map(corner => corner.weigh(weights).sub(corner.denominator.mul_int(least)))
  var corners = List<Corner>()
  for i, corner in @corners {
    if slacks[i].is_zero() {
      corners.push(Corner { ..corner, walls: corner.walls + [wall] })
    }

    if slacks[i].sign() <= 0 { continue }
    corners.push(corner)

    // There's a new corner wherever an edge from this one goes through the wall.
    for j, outside in @corners {
      if slacks[j].sign() >= 0 { continue }
      shared = corner.walls.filter(it => outside.walls.has(it))
      if @is_edge(shared) {
        corners.push(blend(corner, slacks[j].neg(), outside, slacks[i], shared + [wall]))
      }
    }
  }

  Region { corners, wall_count: wall + 1 }
}

pub fn Region.at_least(self, axis: Size, count: Int) -> Region {
  @cut(List.filled(axis, 0) + [1], count)
}

pub fn Region.at_most(self, axis: Size, count: Int) -> Region {
  @cut(List.filled(axis, 0) + [-1], -count)
}

// The walls that two corners share meet in an edge if no third corner is on all of them.
fn Region.is_edge(self, walls: [Int]) -> Bool {
  @corners.count(corner => walls.all(wall => corner.walls.has(wall))) == 2
}

fn Corner.weigh(self, weights: [Int]) -> Integer {
  var sum = Integer.from_int(0)
  for axis, weight in weights {
    if weight != 0 { sum = sum.add(@numerators[axis].mul_int(weight)) }
  }

  sum
}

fn blend(a: Corner, a_parts: Integer, b: Corner, b_parts: Integer, walls: [Int]) -> Corner {
  (from_a, from_b) = (a.numerators + [a.denominator], b.numerators + [b.denominator])
  var numerators = lowest_terms(
    List.filled_by(from_a.size, i => from_a[i].mul(a_parts).add(from_b[i].mul(b_parts)))
  )
  denominator = numerators.remove(numerators.size - 1)
  Corner { numerators, denominator, walls }
}

fn lowest_terms(numbers: [Integer]) -> List<Integer> {
  var common = big.Nat.zero()
  for number in numbers { common = common.gcd(number.magnitude) }
  divisor = common.to_integer()
  numbers.map(number => number.div_rem_floor(divisor)?.quotient else number)
}

// Each corner's counts, scaled to the smallest whole numbers in the same proportions. A corner is
// left out if those don't fit in an Int.
pub fn Region.proportions(self) -> List<List<Int>> {
  @corners.filter_map(corner => {
    counts = lowest_terms(corner.numerators).filter_map(number => number.to_int())
    if corner.denominator.is_zero() or counts.size < corner.numerators.size { return none }
    some(counts)
  })
}

// The counts with the highest score, fractions and all, as numerators over one denominator.
pub fn Region.best_fractions(self, scores: [Int]) -> (List<Integer>, Integer) {
  var best = @corners.first() else panic("the region is empty")
  for corner in @corners {
    if corner.denominator.is_zero() { panic("the region has no end") }
    score = corner.weigh(scores).mul(best.denominator)
    score_to_beat = best.weigh(scores).mul(corner.denominator)
    if score.compare(score_to_beat) > 0 { best = corner }
  }

  (best.numerators, best.denominator)
}

pub type Best = found(List<Int>) | no_point | gave_up

// A region's best corner. Nothing whole in the region can score more than `bound`.
data Peak { region: Region, corner: Corner, bound: Int }

fn Region.peak(self, scores: [Int]) -> Peak? {
  bounds = @corners.map(corner => corner.rounded_down(corner.weigh(scores)))
  bound = try bounds.max()
  Peak { region: self, corner: @corners[try bounds.find(bound)], bound }
}

fn Corner.rounded_down(self, numerator: Integer) -> Int {
  division = numerator.div_rem_floor(@denominator) else panic("the region has no end")
  division.quotient.to_int() else panic("the region is too large")
}

fn Corner.is_whole(self, axis: Int) -> Bool {
  @denominator.mul_int(@rounded_down(@numerators[axis])) == @numerators[axis]
}

// Each corner's counts, rounded up. Every count needs a limit.
pub fn Region.rounded_up(self) -> List<List<Int>> {
  @corners.map(corner => corner.numerators.map(it => -corner.rounded_down(it.neg())))
}

// Finds the whole counts with the highest score, by branch and bound. Every count needs a limit.
pub fn Region.best_whole(self, scores: [Int], max_tries: Int = 400) -> Best {
  var peaks: List<Peak> = [@peak(scores) else return :no_point]
  for _ in 0..max_tries {
    peaks.sort_by(peak => peak.bound)
    Peak { region, corner, .. } = peaks.pop() else return :no_point
    counts = corner.numerators.map(numerator => corner.rounded_down(numerator))

    // The smallest count loses most by being rounded, so it's settled first.
    broken = List.filled_by(counts.size, axis => axis).filter(axis => not corner.is_whole(axis))
    axis = broken.min_by(it => counts[it]) else return :found(counts)
    for half in [region.at_least(axis, counts[axis] + 1), region.at_most(axis, counts[axis])] {
      if half.peak(scores) is some(peak) { peaks.push(peak) }
    }
  }

  :gave_up
}
