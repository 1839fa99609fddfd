import ./helpers { coal, economy_of, free_reward, gold, ore, times, trade }

const buy = trade(1, [(gold, 10)], [(ore, 1)])
const sell = trade(2, [(ore, 1), (coal, 1)], [(gold, 12)])
const gift = free_reward(3, [(coal, 1)])

test "following an exchange twice running makes one stop of two batches" {
  var trail = Trail {}
  for exchange in [buy, buy, sell, buy] { expect trail.follow(exchange.id) }
  expect trail.steps(economy_of([buy, sell])) == [times(2, buy), times(1, sell), times(1, buy)]
}

test "a full trail takes no more, and the largest one can be added up" {
  dear = trade(1, [(gold, 10_000_000)], [(ore, 10_000_000)], limit: 1)
  var trail = Trail.of(List.filled(max_stops, times(replay.max_batches, dear)))
  expect not trail.follow(dear.id)
  expect tally(trail.steps(economy_of([dear])))[0].net() == -5_000_000_000_000_000_000
}

test "a gain that rests on a gift isn't called free profit" {
  round: List<Step> = [times(1, buy), times(1, sell)]
  expect judge(round) == :costly
  expect judge(round + [times(1, gift)]) == :rewarded
  expect judge(round + [times(1, trade(4, [(gold, 2)], [(coal, 1)]))]) == :even
  expect judge(round + [times(1, trade(4, [(gold, 1)], [(coal, 1)])), times(1, gift)])
    == :free_profit
}
