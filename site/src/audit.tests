import random
import test_tabs { css }
import ./reading { headlines, open_game }
import ./rules/economy { Item }
import ./rules/exchange { Amount }
import ./rules/helpers { gold, trade }

with test_tabs

fn add(edit game: Economy, pays: [(ItemId, Amount)], gets: [(ItemId, Amount)]) {
  game.put_exchange(trade(game.exchanges.size, pays, gets))
}

// A shop buys and sells a third of the items. The rest are crafted from two earlier ones and sold,
// and a few can be salvaged. Every exchange gives no more than it takes, so there's no loop.
fn large_game(size: Int) -> Economy {
  var game = Economy(), rng = random.new(1)
  var worth: List<Int> = [1]
  for id in 0..size { game.put_item(Item { id: ItemId(id), name: "Item {id}" }) }
  for id in 1..size {
    item = ItemId(id)
    if id < size / 3 {
      worth.push(10 + id)
      add(edit game, [(gold, 5 * worth[id])], [(item, 5)])
    } else {
      (main, side) = (size / 6 + rng.below(id - size / 6), 1 + rng.below(size / 6 - 1))
      worth.push(2 * worth[main] + 3 * worth[side])
      add(edit game, [(ItemId(main), 2), (ItemId(side), 3)], [(item, 1)])
      if id % 5 == 0 {
        add(edit game, [(item, 1)], [(ItemId(main), 1), (ItemId(side), 2)])
      }
    }

    add(edit game, [(item, 1)], [(gold, worth[id] * 4 / 5)])
  }

  game
}

test "one bad price is found among hundreds of sound ones" {
  set_time_limit(300s)
  var game = large_game(200)

  // A wrapping that adds one gold to what five of the first item cost.
  game.put_item(Item { id: ItemId(200), name: "Hamper" })
  add(edit game, [(ItemId(1), 5)], [(ItemId(200), 1)])
  add(edit game, [(ItemId(200), 1)], [(gold, 56)])
  tab = open_game(game, "/?view=loops")
  expect headlines(tab) == ["+1 Item 0 a round, without limit"]
  expect tab.texts(css(".alert")).is_empty()
}

test "a market where everything trades for everything is searched in part, with no all clear" {
  set_time_limit(300s)
  var game = Economy()
  for id in 0..14 { game.put_item(Item { id: ItemId(id), name: "Item {id}" }) }
  for from in 0..14 {
    for to in 0..14 {
      if from != to {
        add(edit game, [(ItemId(from), 101 + to)], [(ItemId(to), 100 + from)])
      }
    }
  }

  tab = open_game(game, "/")
  expect tab.is_visible("Some loops couldn't be checked")
}
