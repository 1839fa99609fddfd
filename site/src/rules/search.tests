import random
import ./games
import ./helpers {
  coal, economy_of, free_reward, gold, hammer, id_lists, ingot, ore, random_trade, trade,
}
import ./leak { plans_of, unplanned_groups }
import ./markets
import ./model

// The loops that get a replay.
fn loops_in(exchanges: [Exchange], longest: Int = 5) -> List<List<Int>> {
  id_lists(find_loops(economy_of(exchanges), longest).leaks.filter(it => it is :planned(_)))
}

const buy_ore = trade(1, [(gold, 10)], [(ore, 3)])
const smelt = trade(2, [(ore, 2), (coal, 1)], [(ingot, 1)])
const sell_ingot = trade(3, [(ingot, 1)], [(gold, 9)])
const buy_coal = trade(4, [(gold, 2)], [(coal, 1)])

test "a loop has to get its own side ingredients, and a gift doesn't count" {
  expect loops_in([buy_ore, smelt, sell_ingot]).is_empty()
  expect loops_in([buy_ore, smelt, sell_ingot, free_reward(4, [(coal, 9)])]).is_empty()
  expect loops_in([buy_ore, smelt, sell_ingot, buy_coal]) == [[1, 2, 3, 4]]
  expect loops_in([buy_ore, smelt, sell_ingot, buy_coal], longest: 3).is_empty()
}

test "one exchange that hands back more than it takes is a loop" {
  expect loops_in([trade(1, [(hammer, 1)], [(hammer, 1), (ore, 1)])]) == [[1]]
  expect loops_in([trade(1, [(hammer, 1)], [(hammer, 1)])]).is_empty()
}

test "a loop that only pays once its by-product is sold is found" {
  buy_crate = trade(1, [(gold, 10)], [(ore, 1), (coal, 1)])
  sales: List<Exchange> = [trade(2, [(ore, 1)], [(gold, 8)]), trade(3, [(coal, 1)], [(gold, 3)])]
  expect loops_in(sales + [buy_crate]) == [[1, 2, 3]]
}

test "a search that's cut short says how far it got" {
  economy = economy_of([buy_ore, smelt, sell_ingot, buy_coal, trade(5, [(gold, 1)], [(coal, 1)])])
  expect find_loops(economy, 5).searched == 5

  // No two of these make all that they spend, so it takes no groups to rule out loops of two.
  expect find_loops(economy, 5, effort: Effort { max_groups: 0 }).searched == 2
  expect find_loops(economy, 5, effort: Effort { max_trials: 1 }).searched == 3
  stopped = find_loops(economy, 5, effort: Effort { max_loops: 1 })
  expect stopped.searched == 3 and plans_of(stopped.leaks).size == 1
}

test "a loop too large to replay is set apart, and isn't called free profit" {
  findings = find_loops(games.too_large_to_replay(), 4)
  expect findings.leaks is [:unplanned(_, _)]
}

test "a thin margin on amounts under 400 gets a replay, and not just a warning" {
  findings = find_loops(markets.near_fair(5588), 8)
  expect unplanned_groups(findings.leaks).size == 0 and plans_of(findings.leaks).size >= 2
}

fn random_trades(seed: Int, count: Size) -> List<Exchange> {
  var rng = random.new(u64(seed))
  List.filled_by(count, id => random_trade(id, edit rng))
}

test "the search finds the same loops as trying every group of exchanges" {
  set_time_limit(120s)
  var total = 0
  for seed in 0..1000 {
    exchanges = random_trades(seed, 7)
    var expected = List<List<Int>>()

    // A group's mask comes after those of all the groups inside it.
    for mask in 1..128 {
      group = exchanges.filter(it => (mask >> Int(it.id)) % 2 == 1)
      ids = group.map(it => Int(it.id))
      if group.size > 5 or not group.all(model.may_be_in_loop) { continue }
      if expected.any(inner => inner.all(id => ids.has(id))) { continue }
      has_profit = model.has_profit(group)
      expect can_profit(group) == has_profit
      if has_profit { expected.push(ids) }
    }

    // Other tests rely on the model's quicker way to list them.
    expect model.loops_among(exchanges).filter(ids => ids.size <= 5) == expected.sorted()
    for longest in 2..=5 {
      expect loops_in(exchanges, longest: longest).sorted()
        == expected.filter(ids => ids.size <= longest).sorted()
    }

    total += expected.size
  }

  expect total > 500
}

test "no small way of playing beats the reported day, or profits where no loop is reported" {
  set_time_limit(120s)
  var days_compared = 0
  for seed in 0..300 {
    exchanges = random_trades(seed, 3).filter(model.may_be_in_loop)
    plans = plans_of(find_loops(economy_of(exchanges), 3).leaks)
    for n in 0..1000 {
      counts = [n % 10, n / 10 % 10, n / 100]
      played = exchanges.filter(it => counts[Int(it.id)] > 0)
      nets = [gold, ore, coal, ingot].map(item => played.sum(it => {
        counts[Int(it.id)] * ((it.gets.get(item) else 0) - (it.pays.get(item) else 0))
      }))

      if nets.any(net => net < 0) or nets.sum() == 0 { continue }
      ids = played.map(it => it.id)
      expect plans.any(it => it.round.ids().all(id => ids.has(id)))

      if played.any(it => counts[Int(it.id)] > (it.daily_limit else 9)) { continue }
      best = plans.first_where(it => it.round.ids() == ids and it.round.pace is not :endless)
        else continue
      gain = best.round.gains().first_where(it => it.item == best.prize)?.net() else 0
      expect best.round.pace == :every(1) and gain >= nets[Int(best.prize)]
      days_compared += 1
    }
  }

  expect days_compared > 100
}

test "at every length, the search finds just the model's loops in a nearly fair market" {
  set_time_limit(5m)
  var loops_by_size = List.filled(14, 0), sound_games = 0
  for seed in 0..360 {
    game = markets.near_fair(seed)
    expected = model.loops_among(game.exchanges)
    for longest in 2..=8 {
      findings = find_loops(game, longest)
      expect (seed, id_lists(findings.leaks).sorted())
        == (seed, expected.filter(ids => ids.size <= longest))
      expect findings.searched == longest

      // Everyday amounts get a loop with its replay, and not just a warning.
      expect unplanned_groups(findings.leaks)
        .all(group => group.any(it => it.gets.any((_, count) => count > 10_000)))
    }

    for ids in expected { loops_by_size[ids.size] += 1 }
    if expected.is_empty() { sound_games += 1 }
  }

  expect loops_by_size[1..=9].all(count => count >= 10) and sound_games >= 50
}

test "a search that's cut short has found every loop of the length that it says" {
  set_time_limit(5m)
  var rng = random.new(1), with_loops_missed = 0
  for seed in 0..180 {
    game = markets.near_fair(seed)
    expected = model.loops_among(game.exchanges)
    for effort in [
      Effort { max_groups: rng.below(40) },
      Effort { max_trials: rng.below(8) },
      Effort { max_loops: rng.below(4) },
    ] {
      findings = find_loops(game, 8, effort: effort)
      missed = expected.filter(ids => ids.size <= 8 and not id_lists(findings.leaks).has(ids))
      expect missed.all(ids => ids.size > findings.searched)
      expect missed.is_empty() or not findings.is_complete(8)
      if not missed.is_empty() { with_loops_missed += 1 }
    }
  }

  expect with_loops_missed >= 100
}

test "with the same effort, a longer search gets as far as a shorter one, and has all its loops" {
  set_time_limit(5m)
  var rng = random.new(2), cut_short = 0
  for seed in 0..90 {
    game = markets.near_fair(seed)
    effort = Effort {
      max_groups: rng.below(40),
      max_trials: rng.below(30),
      max_loops: rng.below(8),
    }

    var shorter = Findings {}
    for longest in 2..=8 {
      longer = find_loops(game, longest, effort: effort)
      expect longer.searched >= shorter.searched
      expect id_lists(shorter.leaks).all(ids => id_lists(longer.leaks).has(ids))
      shorter = longer
    }

    if not shorter.is_complete(8) { cut_short += 1 }
  }

  expect cut_short >= 30
}
