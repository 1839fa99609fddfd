import ./helpers { gold, ore, trade }

fn checked(bought: Int, sold: Int, days: Int) -> Average? {
  runs = [
    Run { exchange: trade(1, [(gold, 100)], [(ore, 10)]), batches: Integer.from_int(bought) },
    Run { exchange: trade(2, [(ore, 1)], [(gold, 40)], limit: 3), batches: Integer.from_int(sold) },
  ]

  Average.check(runs, Integer.from_int(days), gold)
}

test "an average can't count on a batch past a limit, or on an item that wasn't bought" {
  expect checked(3, 30, 10)?.hundredths() == Integer.from_int(9000)
  expect checked(4, 31, 10) is none and checked(2, 21, 10) is none
}
