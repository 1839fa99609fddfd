import random

// A small region can be kept either way, so each test tries both.
fn both(size: Size) -> List<Region> { [:listed(Corners(size)), :unlisted(Conditions(size))] }

test "a region with only fractions in it has proportions, but no whole point" {
  // Here x is a half and y is a third.
  region = both(2)[each(0, 1)].cut([2, 0], 1).cut([-2, 0], -1).cut([0, 3], 1).cut([0, -3], -1)
  expect region.proportions() == [[3, 2]]
  expect region.best_whole([1, 1]) == :no_point
  expect region.at_least(0, 1).proportions().is_empty()
}

test "running out of tries isn't taken to mean that there's no point" {
  region = both(1)[each(0, 1)].cut([-2], -5)
  expect region.best_whole([1], max_tries: 1) == :gave_up
  expect region.best_whole([1]) == :found([2])
}

fn weighed(weights: [Int], point: [Int]) -> Int {
  weights[0] * point[0] + weights[1] * point[1] + weights[2] * point[2]
}

fn random_weights(edit rng: random.Rng) -> List<Int> { List.filled_by(3, _ => rng.below(13) - 6) }

test "the best whole point is the one that's found by trying them all" {
  form = each(0, 1)
  for seed in 0..400 {
    var rng = random.new(u64(seed))
    var region = both(3)[form].at_most(0, 5).at_most(1, 5).at_most(2, 5)
    var points: List<List<Int>> = List.filled_by(216, n => [n % 6, n / 6 % 6, n / 36])
    for _ in 0..rng.below(5) {
      (weights, least) = (random_weights(edit rng), rng.below(9) - 4)
      region = region.cut(weights, least)
      points.retain(point => weighed(weights, point) >= least)
    }

    scores = random_weights(edit rng)
    best = points.map(point => weighed(scores, point)).max()
    match region.best_whole(scores) {
      :found(point) => expect points.has(point) and best == weighed(scores, point)
      other => expect other == :no_point and points.is_empty()
    }
  }
}
