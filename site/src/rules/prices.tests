import ./helpers { coal, free_reward, gold, ore, trade }

fn clears(exchanges: [Exchange], worths: [Int]) -> Bool {
  prices = List.filled_by(worths.size, id => Price {
    item: ItemId(id),
    worth: Integer.from_int(worths[id]),
  })

  Clearance.check(exchanges, prices) is not none
}

const buy = trade(1, [(gold, 10)], [(ore, 2)])

test "prices clear a game only if no exchange but a free reward gains by them" {
  game: List<Exchange> = [buy, trade(2, [(ore, 1)], [(gold, 5)]), free_reward(3, [(gold, 9)])]
  expect clears(game, [1, 5])
  expect not clears(game, [1, 4]) and not clears(game, [1, 6])
}

test "a free by-product can't be hidden by giving it no price" {
  game: List<Exchange> = [buy, trade(2, [(ore, 1)], [(gold, 5), (coal, 1)])]
  expect not clears(game, [1, 5]) and not clears(game, [1, 5, 0])
}
