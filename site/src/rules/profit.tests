import ./exchange { Amount }
import ./helpers { gold, ore, times, trade }

// The pace of buying six times and selling six times, under these daily limits.
fn pace_under(buys: Amount?, sales: Amount?) -> Pace? {
  Loop.check([
    times(6, trade(1, [(gold, 1)], [(ore, 1)], limit: buys)),
    times(6, trade(2, [(ore, 1)], [(gold, 2)], limit: sales)),
  ])?.pace
}

test pace_under {
  none, none       => some(:endless)
  none, 10_000_000 => some(:every(1))
  6, none          => some(:every(1))
  5, none          => some(:every(2))
  3, 2             => some(:every(3))
  2, 3             => some(:every(3))
}
