// A region of batch counts, kept as a list of its corners. This is the double description method,
// and it suits the handful of exchanges that a short loop has.
//
// The arithmetic is exact, so a margin of one coin in ten million is never rounded away.
import big { Integer }
import ./fraction { lowest_terms }
import ./region { Best }

// The counts at a corner are its numerators over its denominator. A denominator of zero makes it a
// direction in which the region goes on for ever. `walls` numbers the conditions that it just
// meets.
data Corner { numerators: List<Integer>, denominator: Integer, walls: List<Int> }

pub type Corners { corners: List<Corner>, wall_count: Int }

// All the points with `size` counts, none of which is negative.
pub fn Corners.new(size: Size) -> Corners {
  walls = List.filled_by(size + 1, wall => Int(wall))
  corners = walls.map(axis => Corner {
    numerators: List.filled_by(size, i => Integer.from_int(if i == axis { 1 } else { 0 })),
    denominator: Integer.from_int(if axis == size { 1 } else { 0 }),
    walls: walls.filter(wall => wall != axis),
  })

  Corners { corners, wall_count: walls.size }
}

// The part of the region where the counts, each times its weight, add up to at least `least`.
pub fn Corners.cut(self, weights: [Int], least: Int) -> Corners {
  wall = @wall_count
  slacks = @corners.map(corner => corner.weigh(weights).sub(corner.denominator.mul_int(least)))
  var corners = List<Corner>()
  for i, corner in @corners {
    if slacks[i].is_zero() {
      corners.push(Corner { ..corner, walls: corner.walls + [wall] })
    }

    if slacks[i].sign() <= 0 { continue }
    corners.push(corner)

    // There's a new corner wherever an edge from this one goes through the wall.
    for j, outside in @corners {
      if slacks[j].sign() >= 0 { continue }
      shared = corner.walls.filter(it => outside.walls.has(it))
      if @is_edge(shared) {
        corners.push(blend(corner, slacks[j].neg(), outside, slacks[i], shared + [wall]))
      }
    }
  }

  Corners { corners, wall_count: wall + 1 }
}

pub fn Corners.at_least(self, axis: Size, count: Int) -> Corners {
  @cut(List.filled(axis, 0) + [1], count)
}

pub fn Corners.at_most(self, axis: Size, count: Int) -> Corners {
  @cut(List.filled(axis, 0) + [-1], -count)
}

// The walls that two corners share meet in an edge if no third corner is on all of them.
fn Corners.is_edge(self, walls: [Int]) -> Bool {
  @corners.count(corner => walls.all(wall => corner.walls.has(wall))) == 2
}

fn Corner.weigh(self, weights: [Int]) -> Integer {
  var sum = Integer.from_int(0)
  for axis, weight in weights {
    if weight != 0 { sum = sum.add(@numerators[axis].mul_int(weight)) }
  }

  sum
}

fn blend(a: Corner, a_parts: Integer, b: Corner, b_parts: Integer, walls: [Int]) -> Corner {
  (from_a, from_b) = (a.numerators + [a.denominator], b.numerators + [b.denominator])
  var numerators = lowest_terms(
    List.filled_by(from_a.size, i => from_a[i].mul(a_parts).add(from_b[i].mul(b_parts)))
  )
  denominator = numerators.remove(numerators.size - 1)
  Corner { numerators, denominator, walls }
}

// Each corner's counts, scaled to the smallest whole numbers in the same proportions. A corner is
// left out if those don't fit in an Int.
pub fn Corners.proportions(self) -> List<List<Int>> {
  @corners.filter_map(corner => {
    counts = lowest_terms(corner.numerators).filter_map(number => number.to_int())
    if corner.denominator.is_zero() or counts.size < corner.numerators.size { return none }
    some(counts)
  })
}

// The counts with the highest score, fractions and all, as numerators over one denominator.
pub fn Corners.best_fractions(self, scores: [Int]) -> (List<Integer>, Integer) {
  var best = @corners.first() else panic("the region is empty")
  for corner in @corners {
    if corner.denominator.is_zero() { panic("the region has no end") }
    score = corner.weigh(scores).mul(best.denominator)
    score_to_beat = best.weigh(scores).mul(corner.denominator)
    if score.compare(score_to_beat) > 0 { best = corner }
  }

  (best.numerators, best.denominator)
}

// A region's best corner. Nothing whole in the region can score more than `bound`.
data Peak { region: Corners, corner: Corner, bound: Int }

fn Corners.peak(self, scores: [Int]) -> Peak? {
  bounds = @corners.map(corner => corner.rounded_down(corner.weigh(scores)))
  bound = try bounds.max()
  Peak { region: self, corner: @corners[try bounds.find(bound)], bound }
}

fn Corner.rounded_down(self, numerator: Integer) -> Int {
  division = numerator.div_rem_floor(@denominator) else panic("the region has no end")
  division.quotient.to_int() else panic("the region is too large")
}

fn Corner.is_whole(self, axis: Int) -> Bool {
  @denominator.mul_int(@rounded_down(@numerators[axis])) == @numerators[axis]
}

// Each corner's counts, rounded up. Every count needs a limit.
pub fn Corners.rounded_up(self) -> List<List<Int>> {
  @corners.map(corner => corner.numerators.map(it => -corner.rounded_down(it.neg())))
}

// Finds the whole counts with the highest score, by branch and bound. Every count needs a limit.
pub fn Corners.best_whole(self, scores: [Int], max_tries: Int) -> Best {
  var peaks: List<Peak> = [@peak(scores) else return :no_point]
  for _ in 0..max_tries {
    peaks.sort_by(peak => peak.bound)
    Peak { region, corner, .. } = peaks.pop() else return :no_point
    counts = corner.numerators.map(numerator => corner.rounded_down(numerator))

    // The smallest count loses most by being rounded, so it's settled first.
    broken = List.filled_by(counts.size, axis => axis).filter(axis => not corner.is_whole(axis))
    axis = broken.min_by(it => counts[it]) else return :found(counts)
    for half in [region.at_least(axis, counts[axis] + 1), region.at_most(axis, counts[axis])] {
      if half.peak(scores) is some(peak) { peaks.push(peak) }
    }
  }

  :gave_up
}
