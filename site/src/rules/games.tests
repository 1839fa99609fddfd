// Hand-made games that several tests share. crafting.tests has those with long chains of recipes,
// and markets.tests the drawn markets.
import ./economy { Economy }
import ./helpers { add, coal, economy_of, gold, ingot, ore, trade }

pub fn starter_game() -> Economy {
  var game = Economy()
  add(edit game, "Starter pack", [], [(5000, "Gold"), (1, "Pick")], is_once_only: true)
  add(edit game, "Login", [], [(100, "Gold")], limit: 1)
  game
}

// Each ore is a loop of its own, and only the fourth uses the update.
pub fn ore_shops(count: Int) -> Economy {
  var game = Economy()
  for n in 1..=count {
    add(edit game, "Buy ore {n}", [(10, "Gold")], [(1, "Ore {n}")])
    add(edit game, "Sell ore {n}", [(1, "Ore {n}")], [(12, "Gold")], limit: 3, is_new: n == 4)
  }

  game
}

// Seven exchanges turn 10 Gold into 1,000, with no limit.
pub fn add_gold_mine(edit game: Economy) {
  add(edit game, "Buy", [(10, "Gold")], [(1, "T1")])
  for n in 2..=6 {
    add(edit game, "Make T{n}", [(1, "T{n - 1}")], [(1, "T{n}")])
  }

  add(edit game, "Sell", [(1, "T6")], [(1000, "Gold")])
}

// Ore smelts into a Bar that sells at a profit, and each quest buys Ore once.
pub fn quest_game(quests: Int) -> Economy {
  var game = Economy()
  add(edit game, "Daily deal", [(5, "Gold")], [(1, "Bar")], limit: 1)
  add(edit game, "Sell bar", [(1, "Bar")], [(50, "Gold")])
  add(edit game, "Buy ore", [(10, "Gold")], [(1, "Ore")])
  add(edit game, "Smelt", [(1, "Ore")], [(1, "Bar")])
  for n in 1..=quests {
    add(edit game, "Quest {n}", [(1, "Ore")], [(100, "Gold")], is_once_only: true)
  }

  game
}

// It has a once-only loop, two daily ones and one without limit, entered in that order.
pub fn every_limit_game() -> Economy {
  var game = Economy()
  add(edit game, "Offer", [(10, "Gold")], [(1, "Key")], is_once_only: true)
  add(edit game, "Chest", [(1, "Key")], [(50, "Gold")])
  add(edit game, "Buy ore", [(10, "Gold")], [(1, "Ore")])
  add(edit game, "Smelt", [(1, "Ore")], [(1, "Bar")])
  add(edit game, "Sell bar", [(1, "Bar")], [(13, "Gold")], limit: 2)
  add(edit game, "Buy egg", [(5, "Gold")], [(1, "Egg")])
  add(edit game, "Sell egg", [(1, "Egg")], [(6, "Gold")], limit: 4)
  add(edit game, "Buy log", [(4, "Gold")], [(1, "Log")])
  add(edit game, "Saw", [(1, "Log")], [(1, "Plank")])
  add(edit game, "Sell plank", [(1, "Plank")], [(7, "Gold")])
  game
}

// The gold mine comes first, and then enough short daily loops to fill the list.
pub fn full_list_game() -> Economy {
  var game = Economy()
  add_gold_mine(edit game)
  for n in 1..=60 {
    add(edit game, "Buy A{n}", [(10, "Gold")], [(1, "A{n}")])
    add(edit game, "Make B{n}", [(1, "A{n}")], [(1, "B{n}")])
    add(edit game, "Sell B{n}", [(1, "B{n}")], [(11, "Gold")], limit: 1)
  }

  game
}

// Its four trades make a profit, but only with over a billion batches of the third.
pub fn too_large_to_replay() -> Economy {
  economy_of([
    trade(1, [(gold, 10_000_000)], [(ore, 10_000_000)]),
    trade(2, [(ore, 1)], [(coal, 10_000_000)]),
    trade(3, [(coal, 1)], [(ingot, 1)]),
    trade(4, [(ingot, 9_999_999)], [(gold, 1)]),
  ])
}
