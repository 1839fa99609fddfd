import ./crafting
import ./markets
import ./model

fn listed(report: Report) -> List<List<Int>> {
  (report.plans.map(it => it.found.ids()) + report.too_large.map(group => ids_of(group))).map(
    ids => ids.map(id => Int(id))
  )
}

test "at any length of search, each loop is listed once, and just the sound games are all clear" {
  set_time_limit(5m)
  for seed in 0..360 {
    game = markets.near_fair(seed)
    expected = model.loops_among(game.exchanges)
    var shorter = List<List<Int>>()
    for longest in [2, 5, 8] {
      report = check(game, longest)
      found = listed(report)
      expect report.is_complete and report.is_all_clear(game) == expected.is_empty()
      expect found.all(ids => expected.has(ids)) and Set.of(found).size == found.size
      expect (expected.filter(ids => ids.size <= longest) + shorter).all(ids => found.has(ids))
      expect found.is_empty() == expected.is_empty()
      shorter = found
    }
  }
}

test "an all clear needs the whole game's check, and not the search" {
  game = crafting.tiers(9)
  expect check(game, 6, effort: Effort { max_groups: 0, max_trials: 0 }).is_all_clear(game)
  unsettled = check(game, 6, effort: Effort { max_sums: 0 })
  expect unsettled.searched == 6 and not unsettled.is_complete and not unsettled.is_all_clear(game)
}

test "one game's all clear isn't another's" {
  expect not check(crafting.tiers(9), 6).is_all_clear(crafting.tiers(9, raised: [9]))
}

test "the list stops at 60, with the short loops kept, and says that it's cut short" {
  set_time_limit(5m)
  count = each(60, 61)
  report = check(crafting.tiers(count, raised: List.filled_by(count, at => at + 1)), 8)
  expect report.plans.size == 60 and report.is_complete == (count == 60)
  expect report.plans[..3].map(it => it.found.steps.size) == [3, 5, 7]
}
