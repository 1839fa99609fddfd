import random
import ./crafting
import ./games
import ./helpers { economy_of, gold, once, ore, random_trade, trade }
import ./markets
import ./model

// The model judges that the figure is reached and can't be beaten, and that no exchange is spare.
// Returns how many exchanges are used, or none if there's no limit.
fn judged(income: Income, item: ItemId, exchanges: [Exchange]) -> Int? {
  match income {
    :capped(earnings) => {
      (gain, days) = (earnings.average.gain, earnings.average.days)
      expect model.reaches_and_beats(exchanges, item, gain, days) == (true, false)
      used = earnings.runs.filter(run => not run.batches.is_zero()).map(run => run.exchange)
      for spared in used {
        expect not model.reaches_and_beats(used.filter(it => it != spared), item, gain, days).0
      }

      used.size
    }
    :endless(round) => {
      group = round.runs.map(run => run.exchange)
      expect group.all(it => it.daily_limit is none) and can_gain(group, item)
      expect group.all(spared => not can_gain(group.filter(it => it != spared), item))
      none
    }
    :unsettled => panic("a small game is always settled")
  }
}

fn can_gain(group: [Exchange], item: ItemId) -> Bool {
  model.reaches_and_beats(group, item, Integer.from_int(0), Integer.from_int(1)).1
}

test "the model agrees with each income in drawn games, and can spare no exchange that's used" {
  set_time_limit(5m)
  var rng = random.new(1), endless = 0, nothing = 0, several = 0
  for seed in 0..300 {
    small = List.filled_by(7, id => Exchange { ..random_trade(id, edit rng), is_new: id >= 5 })
    var games: List<Economy> = [economy_of(small), markets.near_fair(seed)]
    if seed % 15 == 0 {
      games.push(crafting.workshop(seed, 30, overpriced: seed % 2))
    }

    for game in games {
      item = game.items[rng.below(min(game.items.size, 4))].id
      incomes = compare(game, item)
      _ = judged(incomes.without_update, item, game.exchanges.filter(it => not it.is_new))
      match judged(incomes.with_update, item, game.exchanges) {
        none => endless += 1
        some(0) => nothing += 1
        some(used) => if used >= 3 { several += 1 }
      }
    }
  }

  expect endless >= 50 and nothing >= 50 and several >= 50
}

test "a once-only exchange adds nothing to an income, in drawn games where a limit of 1 would" {
  set_time_limit(5m)
  var rng = random.new(2), lowered = 0
  for _ in 0..200 {
    daily = List
      .filled_by(7, id => Exchange { ..random_trade(id, edit rng), is_new: id % 3 == 0 })
      .map(it => if Int(it.id) < 3 { Exchange { ..it, daily_limit: 1 } } else { it })
    exchanges = daily.map(it => if Int(it.id) < 3 { once(it) } else { it })
    incomes = compare(economy_of(exchanges), gold)
    _ = judged(incomes.with_update, gold, exchanges)
    _ = judged(incomes.without_update, gold, exchanges.filter(it => not it.is_new))
    expect incomes == compare(economy_of(exchanges[3..]), gold)
    if incomes.with_update is :capped(it)
        and model.reaches_and_beats(daily, gold, it.average.gain, it.average.days).1 {
      lowered += 1
    }
  }

  expect lowered >= 50
}

fn used_in(game: Economy) -> List<Text> {
  :capped(earnings) = compare(game, gold).with_update else panic("the income has a limit")
  earnings.runs.filter(run => not run.batches.is_zero()).map(run => run.exchange.name)
}

test "exchanges that only break even aren't part of an income" {
  set_time_limit(120s)
  expect used_in(crafting.tiers(200)) == ["Daily login"]
}

test "a limited bundle is left out, if singles at the same price do as well alone" {
  expect used_in(economy_of([
    trade(1, [(gold, 100)], [(ore, 10)], limit: 1),
    trade(2, [(gold, 10)], [(ore, 1)]),
    trade(3, [(ore, 1)], [(gold, 11)], limit: 15),
  ])) == ["Trade 2", "Trade 3"]
}

test "a round that's too large for the tally is given all the same" {
  :endless(round) =
    compare(games.too_large_to_replay(), gold).with_update else panic("nothing limits it")
  expect round.runs.size == 4 and round.steps() is none
}

test "running out of work gives no figure" {
  expect compare(crafting.shield_game(), gold, max_sums: 0)
    is Incomes { with_update: :unsettled, without_update: :unsettled }
}

test "a crafting game of 600 exchanges is settled with a tenth of the work allowed" {
  set_time_limit(5m)
  expect compare(crafting.workshop(2, 600, overpriced: 4), gold, max_sums: 2_500_000)
    is Incomes { with_update: :capped(_), without_update: :capped(_) }
}
