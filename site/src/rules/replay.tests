import random
import ./helpers { coal, gold, hammer, ingot, ore, random_trade, times, trade }

const buy_ore = trade(1, [(gold, 10)], [(ore, 3)])
const smelt = trade(2, [(ore, 2), (coal, 1)], [(ingot, 1)])
const sell_ingot = trade(3, [(ingot, 1)], [(gold, 9)], limit: 3)
const buy_coal = trade(4, [(gold, 2)], [(coal, 1)])

test "a side ingredient is charged, and spoils a profit until it's bought" {
  steps: List<Step> = [times(2, buy_ore), times(3, smelt), times(3, sell_ingot)]
  expect tally(steps) == [
    Total { item: gold, paid: 20, gained: 27 },
    Total { item: ore, paid: 6, gained: 6 },
    Total { item: coal, paid: 3, gained: 0 },
    Total { item: ingot, paid: 3, gained: 3 },
  ]
  expect not is_profit(steps)
  expect is_profit(steps + [times(3, buy_coal)])
}

test "breaking even isn't a profit, and nor is doing nothing" {
  expect not is_profit([times(1, buy_ore), times(1, trade(5, [(ore, 3)], [(gold, 10)]))])
  expect not is_profit([])
}

test "a tool that's handed back is needed once, however many batches there are" {
  forge = trade(5, [(hammer, 1), (ore, 2)], [(hammer, 1), (ingot, 1)])
  expect stake([times(5, forge)], hammer) == 1 and stake([times(5, forge)], ore) == 10
}

test "a daily limit counts an exchange's batches across all of its steps" {
  expect days_needed([times(3, sell_ingot), times(500, buy_ore)]) == 1
  expect days_needed([times(2, sell_ingot), times(1, smelt), times(2, sell_ingot)]) == 2
  expect days_needed([times(7, sell_ingot)]) == 3
}

test "the tally and the stake match a player who does one batch at a time" (seed: u64) {
  var rng = random.new(seed)
  steps = List.filled_by(rng.below(6), id => times(1 + rng.below(4), random_trade(id, edit rng)))
  for total in tally(steps) {
    var held = 0, lowest = 0
    for step in steps {
      for _ in 0..step.batches {
        held -= step.exchange.pays.get(total.item) else 0
        lowest = min(lowest, held)
        held += step.exchange.gets.get(total.item) else 0
      }
    }

    expect total.net() == held and stake(steps, total.item) == -lowest
  }
}
