import ./dead_ends { DeadEnd }
import ./leak { plans_of }
import ./search

test "the sample has three loops, and one dead end of each kind" {
  game = economy()
  plans = plans_of(search.find_loops(game, 5).leaks)
  expect plans.map(
    it => it.round.steps.map(step => "{step.batches} {step.exchange.name}").join(", ")
  )
    == [
      "4 Buy jars, 6 Recycle jars",
      "8 Buy fair tickets, 4 Prize booth, 2 Buy a sack of gold",
      "2 Buy jars, 3 Buy moonleaf, 6 Brew an elixir, 6 Sell an elixir",
    ]
  expect DeadEnd.all.flat_map(it => it.items(game).map(item => item.name))
    == ["Dragon scale", "Dragon shield", "Griffin feather"]
}
