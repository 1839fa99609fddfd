// How the list is shared out, and that a milder leak never hides a worse one.
import random
import ./crafting
import ./exchange { Exchange, max_amount }
import ./games
import ./helpers { add, id_lists, once }
import ./leak { plans_of, unplanned_groups }
import ./markets
import ./model
import ./report { check }

test "the list stops at 60, with the short loops kept, and says that it's cut short" {
  set_time_limit(5m)
  count = each(60, 61)
  report = check(crafting.tiers(count, raised: List.filled_by(count, at => at + 1)), 8)
  expect plans_of(report.leaks).size == 60 and report.is_complete == (count == 60)
  expect plans_of(report.leaks)[..3].map(it => it.round.steps.size) == [3, 5, 7]
}

test "a list that's full of daily loops still begins with the one that has no limit" {
  set_time_limit(5m)
  expect plans_of(check(games.full_list_game(), each(2, 6, 8)).leaks)[0].round.pace == :endless
}

fn has_no_limit(exchange: Exchange) -> Bool {
  exchange.daily_limit is none and not exchange.is_once_only
}

fn entered_backward(game: Economy) -> Economy {
  var backward = copy game
  for exchange in reverse game.exchanges {
    backward.remove_exchange(exchange.id)
    backward.put_exchange(exchange)
  }

  backward
}

test "the list begins with a loop without limit just if there is one, in any order, search or room" {
  set_time_limit(5m)
  var mixed = 0
  for seed in 0..360 {
    drawn = markets.near_fair(seed)
    is_leaking = model.has_profit(drawn.exchanges.filter(has_no_limit))
    for game in [entered_backward(drawn), drawn] {
      for (longest, max_loops) in [(2, 60), (2, 1), (4, 2)] {
        report = check(game, longest, effort: Effort { max_loops })
        is_first = plans_of(report.leaks).first() is some(first) and first.round.pace is :endless
        is_warned_of = unplanned_groups(report.leaks).any(group => group.all(has_no_limit))
        expect (seed, is_first or is_warned_of) == (seed, is_leaking)
        if is_first and plans_of(report.leaks).any(it => it.round.pace is :every(_)) { mixed += 1 }
      }
    }
  }

  expect mixed >= 100
}

test "a once-only bargain doesn't hide a long loop that has the same payout" {
  var game = crafting.sword_game()
  add(edit game, "Welcome swords", [(1, "Gold")], [(100, "Sword")], is_once_only: true)
  expect plans_of(check(game, 6).leaks).map(it => (Int(it.round.steps.size), it.round.pace))
    == [(11, :endless), (2, :once(1))]
}

test "story quests don't crowd a loop that can be repeated out of the list" {
  set_time_limit(120s)
  var game = crafting.sword_game(sales: 3)
  for k in 1..=61 {
    add(edit game, "Quest {k}", [(1, "Ore")], [(99, "Gold")], is_once_only: true)
  }

  report = check(game, 6)
  expect plans_of(report.leaks)[0].round.pace == :every(1) and not report.is_complete
}

test "once-only exchanges hide no loop that the game's check finds without them" {
  set_time_limit(5m)
  var mixed = 0
  for seed in 0..360 {
    var game = markets.near_fair(seed)
    var without = copy game
    for exchange in copy game.exchanges {
      if (Int(exchange.id) + seed) % 4 > 0 { continue }
      game.put_exchange(once(exchange))
      without.remove_exchange(exchange.id)
    }

    report = check(game, 2)
    (found, repeatable, expected) =
      (id_lists(report.leaks), id_lists(check(without, 2).leaks), model.loops_among(game.exchanges))
    expect report.is_complete and report.is_all_clear(game) == expected.is_empty()
    expect repeatable.all(ids => found.has(ids)) and found.all(ids => expected.has(ids))
    if 0 < repeatable.size < found.size { mixed += 1 }
  }

  expect mixed >= 20
}

test "however little room or work there is, the repeatable loops are those of the game with nothing once only" {
  set_time_limit(5m)
  var rng = random.new(3), crowded = 0
  for seed in 0..360 {
    without = markets.near_fair(seed)

    // These once-only bargains are entered first, and compete for the game's own payouts.
    var game = copy without
    for exchange in without.exchanges {
      var bargain = Exchange { ..once(exchange), id: game.unused_exchange_id() }
      for _, edit count in bargain.gets { count = min(2 * count, max_amount) }
      if rng.below(3) == 0 { game.put_exchange(bargain) }
    }

    for exchange in without.exchanges {
      game.remove_exchange(exchange.id)
      game.put_exchange(exchange)
    }

    longest = 2 + rng.below(7)
    for effort in [
      Effort { max_loops: 1 + rng.below(4) },
      Effort { max_loops: 4, max_groups: rng.below(40), max_trials: rng.below(8) },
      Effort { max_loops: 4, max_sums: rng.below(400) },
    ] {
      (report, expected) =
        (check(game, longest, effort: effort), check(without, longest, effort: effort))
      expect plans_of(report.leaks).filter(it => it.round.pace is not :once(_))
        == plans_of(expected.leaks)
      expect unplanned_groups(report.leaks).filter(group => group.all(it => not it.is_once_only))
        == unplanned_groups(expected.leaks)
      if not report.is_complete
          and 0 < plans_of(expected.leaks).size < plans_of(report.leaks).size {
        crowded += 1
      }
    }
  }

  expect crowded >= 100
}
