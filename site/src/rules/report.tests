import ./crafting
import ./helpers { id_lists }
import ./markets
import ./model

test "at any length of search, each loop is listed once, and just the sound games are all clear" {
  set_time_limit(5m)
  for seed in 0..360 {
    game = markets.near_fair(seed)
    expected = model.loops_among(game.exchanges)
    var shorter = List<List<Int>>()
    for longest in [2, 5, 8] {
      report = check(game, longest)
      found = id_lists(report.leaks)
      expect report.is_complete and report.is_all_clear(game) == expected.is_empty()
      expect found.all(ids => expected.has(ids)) and Set.of(found).size == found.size
      expect (expected.filter(ids => ids.size <= longest) + shorter).all(ids => found.has(ids))
      expect found.is_empty() == expected.is_empty()
      shorter = found
    }
  }
}

test "an all clear needs the whole game's check, and not the search" {
  game = crafting.tiers(9)
  expect check(game, 6, effort: Effort { max_groups: 0, max_trials: 0 }).is_all_clear(game)
  unsettled = check(game, 6, effort: Effort { max_sums: 0 })
  expect unsettled.searched == 6 and not unsettled.is_complete and not unsettled.is_all_clear(game)
}

test "one game's all clear isn't another's" {
  expect not check(crafting.tiers(9), 6).is_all_clear(crafting.tiers(9, raised: [9]))
}
