import ./exchange { Amount }
import ./helpers { gold, once, ore, times, trade }

// The pace of buying six times and selling six times, under these daily limits.
fn pace_under(buys: Amount?, sales: Amount?) -> Pace? {
  Loop.check([
    times(6, trade(1, [(gold, 1)], [(ore, 1)], limit: buys)),
    times(6, trade(2, [(ore, 1)], [(gold, 2)], limit: sales)),
  ])?.pace
}

test pace_under {
  none, none       => some(:endless)
  none, 10_000_000 => some(:every(1))
  6, none          => some(:every(1))
  5, none          => some(:every(2))
  3, 2             => some(:every(3))
  2, 3             => some(:every(3))
}

test "a loop does a once-only exchange once, across all of its steps" {
  offer = once(trade(1, [(gold, 1)], [(ore, 6)]))
  sales = times(6, trade(2, [(ore, 1)], [(gold, 2)], limit: 4))
  expect Loop.check([times(1, offer), sales])?.pace == some(:once(2))
  expect Loop.check([times(2, offer), sales]) is none
  expect Loop.check([times(1, offer), sales, times(1, offer)]) is none
}
