// These run the whole game's check as the page does, by way of listing.stet.
import ./crafting
import ./games
import ./helpers { gold, id_lists, once, ore, trade }
import ./leak { plans_of, unplanned_groups }
import ./listing { long_loops }
import ./markets
import ./model
import ./replay

// Each loop's size, its gain and its stake.
fn figures(game: Economy) -> List<(Int, Int, Int)> {
  findings = long_loops(game)
  expect findings.is_settled and unplanned_groups(findings.leaks).is_empty()
  expect (findings.clearance is none) == (plans_of(findings.leaks).size > 0)
  plans_of(findings.leaks)
    .map(it => it.round.steps)
    .map(steps => (Int(steps.size), replay.total_of(steps, gold).net(), replay.stake(steps, gold)))
    .sorted()
}

test "two loops that share seven steps are both found" {
  expect figures(crafting.sword_game()) == [(11, 5, 75)]
  expect figures(crafting.shield_game()) == [(9, 7, 45), (11, 15, 225)]
}

test "one coin too many is found at any of 200 tiers" {
  set_time_limit(5m)
  expect figures(crafting.tiers(200)) == []
  expect figures(crafting.tiers(200, raised: [15, 200])) == [(31, 1, 150), (401, 1, 2000)]
}

test "a loop is left out only if it uses a found loop's payout, and a sound game is cleared" {
  set_time_limit(5m)
  var sound_games = 0, left_out = 0, over_eight = 0
  for seed in 0..360 {
    game = markets.near_fair(seed)
    expected = model.loops_among(game.exchanges)
    findings = long_loops(game)
    expect findings.is_settled and (findings.clearance is not none) == expected.is_empty()
    found = id_lists(findings.leaks)
    expect found.all(ids => expected.has(ids)) and Set.of(found).size == found.size

    // No replay shows what an unplanned loop pays in, so any of its steps may be a payout.
    payouts = findings.leaks.flat_map(leak => match leak {
      :planned(plan) => plan.group().filter(it => it.change(plan.prize) > 0)
      :unplanned(group, _) => group
    })

    expect expected.all(ids => payouts.any(it => ids.has(Int(it.id))))
    if expected.is_empty() { sound_games += 1 }
    left_out += expected.size - found.size
    over_eight += found.count(ids => ids.size > 8)
  }

  expect sound_games >= 50 and left_out >= 50 and over_eight >= 5
}

test "in a crafting game, the model agrees that each loop needs all its steps, and that the rest is sound" {
  set_time_limit(5m)
  var over_eight = 0
  for seed in 0..24 {
    game = crafting.workshop(seed, 45, overpriced: seed % 4)
    findings = long_loops(game)
    expect findings.is_settled and unplanned_groups(findings.leaks).is_empty()
    var rest = game.exchanges.filter(model.may_be_in_loop)
    for plan in plans_of(findings.leaks) {
      group = plan.group()
      expect group.all(spared => not model.has_profit(group.filter(it => it.id != spared.id)))
      rest.retain(it => not (group.has(it) and it.change(plan.prize) > 0))
      if group.size > 8 { over_eight += 1 }
    }

    expect not model.has_profit(rest)
    expect (findings.clearance is none) == (plans_of(findings.leaks).size > 0)
  }

  expect over_eight >= 10
}

test "a loop that's too large to replay doesn't hide one with another payout" {
  var game = games.too_large_to_replay()
  game.put_exchange(trade(5, [(ore, 1)], [(gold, 2)]))
  findings = long_loops(game)
  expect id_lists(findings.leaks.filter(it => it is :unplanned(_, _))) == [[1, 2, 3, 4]]
  expect id_lists(findings.leaks.filter(it => it is :planned(_))) == [[1, 5]]
}

test "a search that runs out of work or of room isn't settled, and clears nothing" {
  stopped = long_loops(crafting.tiers(9, raised: [5, 9]), effort: Effort { max_loops: 1 })
  expect plans_of(stopped.leaks).size == 1 and not stopped.is_settled

  // A loop without limit has room of its own.
  mixed = long_loops(crafting.shield_game(), effort: Effort { max_loops: 1 })
  expect plans_of(mixed.leaks).map(it => it.round.pace) == [:every(1), :endless]
    and not mixed.is_settled
  for work in 0..400 {
    findings = long_loops(crafting.shield_game(), effort: Effort { max_sums: work })
    expect findings.clearance is none
      and (plans_of(findings.leaks).size == 2 or not findings.is_settled)
  }

  expect long_loops(crafting.tiers(9), effort: Effort { max_sums: 0 }).clearance is none
}

test "a crafting game of 600 exchanges is settled with a tenth of the work allowed" {
  set_time_limit(5m)
  overpriced = each(0, 4)
  game = crafting.workshop(2, 600, overpriced: overpriced)
  findings = long_loops(game, effort: Effort { max_sums: Effort {}.max_sums / 10 })
  expect findings.is_settled and plans_of(findings.leaks).size == overpriced
}

test "600 exchanges, a tenth of them once only, are settled with a fifth of the work allowed" {
  set_time_limit(5m)
  overpriced = each(0, 4)
  var game = crafting.workshop(2, 600, overpriced: overpriced)
  for exchange in game.exchanges.filter(it => Int(it.id) % 10 == 0) {
    game.put_exchange(once(exchange))
  }

  findings = long_loops(game, effort: Effort { max_sums: Effort {}.max_sums / 5 })
  expect findings.is_settled and findings.leaks.size == overpriced
}
