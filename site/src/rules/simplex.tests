import big { Integer }
import random
import ./corners { Corners }

fn solve(rows: [(List<Int>, Int)], goals: [List<Int>], work: Int = 1_000_000) -> Outcome {
  conditions = rows.map(((weights, constant)) => Condition { weights: sparse(weights), constant })
  var budget = Budget { left: work }
  maximize(goals[0].size, conditions, goals.map(goal => sparse(goal)), edit budget)
}

fn weighed(weights: [Int], counts: [Fraction], constant: Int = 0) -> Fraction {
  var sum = Fraction.of(constant)
  for at, weight in weights { sum = sum.add(counts[at].mul(Fraction.of(weight))) }
  sum
}

test "a second goal only chooses among the first one's best" {
  rows: List<(List<Int>, Int)> = [([-1, -1], 4), ([-1, 0], 3)]
  expect solve(rows, [[1, 1], [1, 0]]) is :best(counts, _) and counts == [3, 1].map(Fraction.of)
  expect solve(rows, [[1, 1], [-1, 0]]) is :best(counts, _) and counts == [0, 4].map(Fraction.of)
}

test "running out of work isn't an answer" { expect solve([([-1], 4)], [[1]], work: 0) is :gave_up }

test "on drawn conditions, it agrees with the list of corners, and its prices bound the goal" {
  set_time_limit(120s)
  var rng = random.new(1), seen = List.filled(3, 0)
  for round in 0..3000 {
    size = 1 + rng.below(5)
    largest = [2, 5, 10_000_000][round % 3]
    rows = List.filled_by(
      rng.below(7),
      _ => (drawn(size, largest, edit rng), [0, 0, 0, 1, 7, -1][rng.below(6)]),
    )
    goal = drawn(size, largest, edit rng)
    var region = Corners(size)
    for (weights, constant) in rows { region = region.cut(weights, -constant) }
    match solve(rows, [goal]) {
      :best(counts, prices) => {
        seen[0] += 1
        expect counts.all(count => count.sign() >= 0)
        expect rows.all(((weights, constant)) => weighed(weights, counts, constant).sign() >= 0)

        // Nothing beats it, where its score is a whole number that the corners can be cut by.
        (scores, denominator) = fraction.over_one_denominator([weighed(goal, counts)])
        if largest <= 5 {
          scaled = goal.map(weight => 1000 * weight * whole(denominator))
          expect corners.is_empty(region.cut(scaled, 1000 * whole(scores[0]) + 1))
        }

        if rows.any(row => row.1 < 0) { continue }
        expect prices.all(price => price.sign() >= 0)
        expect weighed(rows.map(row => row.1), prices) == weighed(goal, counts)
        for at, weight in goal {
          expect weighed(rows.map(row => row.0[at]), prices, weight).sign() <= 0
        }
      }
      :endless(direction) => {
        seen[1] += 1
        expect not corners.is_empty(region) and direction.all(count => count.sign() >= 0)
        expect rows.all(row => weighed(row.0, direction).sign() >= 0)
        expect weighed(goal, direction).sign() > 0
      }
      :impossible => {
        seen[2] += 1
        expect corners.is_empty(region)
      }
      :gave_up => panic("there was work to spare")
    }
  }

  expect seen.all(count => count >= 200)
}

fn drawn(size: Int, largest: Int, edit rng: random.Rng) -> List<Int> {
  List.filled_by(size, _ => if rng.below(3) == 0 {
    0
  } else {
    rng.below(2 * largest + 1) - largest
  })
}

fn whole(number: Integer) -> Int {
  number.to_int() else panic("small weights have small answers")
}
