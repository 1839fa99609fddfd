import ./helpers { gold, ore, trade }

const buy = trade(1, [(gold, 10)], [(ore, 1)])
const sell = trade(2, [(ore, 1)], [(gold, 15)], limit: 3)

fn runs_of(exchanges: [Exchange], counts: [Int]) -> List<Run> {
  List.filled_by(counts.size, at => Run {
    exchange: exchanges[at],
    batches: Integer.from_int(counts[at]),
  })
}

fn is_income(counts: [Int], ore_worth: Int, exchanges: [Exchange] = [buy, sell]) -> Bool {
  prices: List<Price> = [Price { item: ore, worth: Integer.from_int(ore_worth) }]
  valuation = Valuation { item: gold, unit: Integer.from_int(1), prices }
  Earnings.check(runs_of(exchanges, counts), Integer.from_int(2), valuation) is not none
}

test "an income needs batches that reach it, and prices that show that it can't be beaten" {
  expect is_income([6, 6], 10)
  expect not is_income([5, 5], 10) and not is_income([7, 7], 10) and not is_income([5, 6], 10)
  expect not is_income([6, 6], 9) and not is_income([6, 6], 11)
  expect not is_income([6, 6, 0], 10, exchanges: [buy, sell, trade(3, [(ore, 1)], [(gold, 11)])])
}

test "a round has no daily limit, gains its item and loses nothing" {
  endless = Exchange { ..sell, daily_limit: none }
  expect Round.check(runs_of([buy, endless], [2, 2]), gold)?.gain == Integer.from_int(10)
  expect Round.check(runs_of([buy, sell], [2, 2]), gold) is none
  expect Round.check(runs_of([buy, endless], [2, 2]), ore) is none
  expect Round.check(runs_of([buy, endless], [1, 2]), gold) is none
}
