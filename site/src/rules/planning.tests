import big { Integer }
import random
import ./balances { can_profit }
import ./crafting
import ./economy { Economy }
import ./exchange { Amount }
import ./helpers { coal, gold, hammer, ingot, ore, trade }
import ./leak { plans_of, unplanned_groups }
import ./markets
import ./model
import ./report
import ./smaller_round
import ./search

const ranking: List<ItemId> = [gold, ore, coal, ingot, hammer]

// Gives each step as id×batches, then the gains as item+count, and then the pace.
fn summary(group: [Exchange]) -> Text {
  Plan { round, may_pay_more, .. } = plan(group, ranking) else return "none"
  steps = round.steps.map(step => "{Int(step.exchange.id)}×{step.batches}").join(" ")
  gains = round.gains().map(gain => "{Int(gain.item)}+{gain.net()}").join(" ")
  pace = if round.pace is :every(days) { "{days}d" } else { "endless" }
  "{steps}, {gains}, {pace}{if may_pay_more { " or more" } else { "" }}"
}

fn smithy(coal_price: Amount, sales: Amount? = none) -> List<Exchange> {
  [
    trade(1, [(ingot, 1)], [(gold, 9)], limit: sales),
    trade(2, [(ore, 2), (coal, 1)], [(ingot, 1)]),
    trade(3, [(gold, 10)], [(ore, 3)]),
    trade(4, [(gold, coal_price)], [(coal, 1)]),
  ]
}

test "a round buys whole bundles and its side ingredient, before it crafts and sells" {
  expect summary(smithy(2)) == "3×2 4×3 2×3 1×3, 0+1, endless"
}

test "the side ingredient's price can be all that stops a loop" {
  expect can_profit(smithy(2)) and not can_profit(smithy(3))
  expect summary(smithy(3)) == "none"
}

test "a daily limit caps the gain" {
  expect summary(smithy(2, sales: 10)) == "3×6 4×9 2×9 1×9, 0+3, 1d"
}

test "a day too short for a round may still pay, with something left over" {
  group = [trade(1, [(gold, 10)], [(ore, 7)], limit: 3), trade(2, [(ore, 5)], [(gold, 9)])]
  expect summary(group) == "1×3 2×4, 0+6 1+1, 1d"
}

test "a loop that no one day can complete is spread over several" {
  group = [trade(1, [(gold, 1)], [(ore, 1)], limit: 2), trade(2, [(ore, 5)], [(gold, 20)])]
  expect summary(group) == "1×5 2×1, 0+15, 3d"
}

test "a loop that breaks even in gold pays in its by-product" {
  group = [trade(1, [(ore, 1)], [(gold, 4), (coal, 1)]), trade(2, [(gold, 4)], [(ore, 1)])]
  expect summary(group) == "2×1 1×1, 2+1, endless"
}

test "the thinnest margin is told from none" {
  buy = trade(1, [(gold, 10_000_000)], [(ore, 9_999_999)])
  sell = trade(2, [(ore, 9_999_998)], [(gold, 9_999_999)])
  expect summary([buy, sell]) == "1×9999998 2×9999999, 0+1, endless"
  expect not can_profit([buy, trade(2, [(ore, 9_999_999)], [(gold, 10_000_000)])])
}

test "a day that can't be settled falls back on whole rounds, and says so" {
  buy = trade(1, [(gold, 10_000)], [(ore, 9_999)], limit: 25_000)
  sell = trade(2, [(ore, 9_998)], [(gold, 9_999)])
  expect summary([buy, sell]) == "1×19996 2×19998, 0+2, 1d or more"
}

test "a day that's held back by the most batches a step can have says so" {
  group = [
    trade(1, [(gold, 1)], [(ore, 10_000_000)], limit: 200),
    trade(2, [(ore, 1)], [(gold, 1)]),
  ]
  expect summary(group) == "1×100 2×1000000000, 0+999999900, 1d or more"
}

test "a long loop is played from its currency, however it was entered" (seed: u64) {
  var rng = random.new(seed)
  var ring = List.filled_by(8, id => {
    trade(id, [(ItemId(id), 1)], [(ItemId((id + 1) % 8), if id == 7 { 2 } else { 1 })])
  })

  rng.shuffle(edit ring)
  expect summary(ring) == "0×1 1×1 2×1 3×1 4×1 5×1 6×1 7×1, 0+1, endless"
}

test "bundles that never come out even still make a round" {
  group = [
    trade(1, [(gold, 1)], [(ore, 9_999_991)]),
    trade(2, [(ore, 9_999_973)], [(coal, 9_999_971)]),
    trade(3, [(coal, 9_999_943)], [(gold, 2)]),
  ]
  expect summary(group) == "1×1 2×1 3×1, 0+1 1+18 2+28, endless"
}

fn everyday_ring(size: Int, edit rng: random.Rng) -> List<Exchange> {
  var ring = List<Exchange>(), gold_each = 1.0
  for id in 0..size - 1 {
    (paid, got) = (200 + rng.below(200), 200 + rng.below(200))
    ring.push(trade(id, [(ItemId(id), paid)], [(ItemId(id + 1), got)]))
    gold_each *= F64(paid) / F64(got)
  }

  sale = (300.0 * gold_each + 2.0).floor().to_int_clamped(1, 10_000_000)
  ring + [trade(size - 1, [(ItemId(size - 1), 300)], [(gold, sale)])]
}

test "a long ring of everyday bundles has a round, if its sale is a coin or two over the odds" {
  set_time_limit(5m)
  var rng = random.new(1)
  for _ in 0..20 {
    expect plan(everyday_ring(8, edit rng), ranking)?.prize == gold
  }
}

// Plays every day that the limits allow, and returns the most of each item that can be gained with
// nothing lost. An exchange with no limit is played up to `most` times. Items are indexed by id.
fn best_gains(group: [Exchange], most: Int, take held: List<Int>) -> List<Int> {
  var best = List.filled(held.size, 0)
  exchange = group.first() else return if held.all(count => count >= 0) { held } else { best }
  for _ in 0..=if exchange.is_once_only { 1 } else { exchange.daily_limit else most } {
    for item, gain in best_gains(group[1..], most, copy held) { best[item] = max(best[item], gain) }
    for item, count in exchange.pays { held[Int(item)] -= count }
    for item, count in exchange.gets { held[Int(item)] += count }
  }

  best
}

test "a loop of any length is reported as its best day, in a currency if it can pay in one" {
  set_time_limit(5m)
  var rng = random.new(1), days_by_size = List.filled(9, 0), slow_loops = 0
  for round in 0..700 {
    (size, most) = [(2, 40), (3, 12), (4, 7), (5, 5), (6, 4), (7, 3), (8, 3)][round % 7]
    game = markets.generous_ring(size, most, edit rng)
    for reported in plans_of(search.find_loops(game, 8).leaks) {
      group = reported.group()
      if group.all(it => it.daily_limit is none) { continue }
      best = best_gains(group, most, List.filled(size, 0))
      gain = reported.round.gains().first_where(it => it.item == reported.prize)?.net() else 0
      gainable = game.items.filter(item => best[Int(item.id)] > 0)
      expect gain > 0 and gain >= best[Int(reported.prize)] and not reported.may_pay_more
      expect gainable.is_empty() or reported.round.pace == :every(1)

      // If each exchange has a limit, every possible day has been played.
      if group.any(it => it.daily_limit is none) { continue }
      if (gainable.first_where(item => item.is_currency) else gainable.first()) is some(prize) {
        expect (reported.prize, gain) == (prize.id, best[Int(prize.id)])
        days_by_size[group.size] += 1
      } else {
        expect reported.round.pace is :every(days) and days > 1
        slow_loops += 1
      }
    }
  }

  expect days_by_size[2..].all(count => count >= 3) and slow_loops >= 10
}

test "a loop through a once-only exchange is reported as the best round that anyone could play" {
  set_time_limit(5m)
  var rng = random.new(1), played = 0, slow = 0, unplayable = 0
  for round in 0..400 {
    size = 2 + round % 3
    var game = markets.generous_ring(size, 2, edit rng)
    for _ in 0..=round % 2 {
      game.put_exchange(helpers.once(game.exchanges[rng.below(size)]))
    }

    findings = search.find_loops(game, 8)
    for group in unplanned_groups(findings.leaks) {
      expect best_ever(group, 12, size).all(gain => gain == 0)
      unplayable += 1
    }

    for reported in plans_of(findings.leaks) {
      steps = reported.round.steps
      group = reported.group()
      if not group.any(it => it.is_once_only) { continue }
      expect reported.round.pace is :once(_) and reported.average is none
      expect not reported.may_pay_more and smaller_round.find(reported) != :unsettled
      if steps.any(step => step.batches > 12) { continue }
      best = best_ever(group, 12, size)
      expect total_of(steps, reported.prize).net() == best[Int(reported.prize)]
      expect game.ranked_items().first_where(it => best[Int(it.id)] > 0)?.id == reported.prize
      played += 1
      if reported.round.pace != :once(1) { slow += 1 }
    }
  }

  expect played >= 100 and slow >= 20 and unplayable >= 20
}

// With days enough, no daily limit matters.
fn best_ever(group: [Exchange], most: Int, item_count: Int) -> List<Int> {
  best_gains(
    group.map(it => Exchange { ..it, daily_limit: none }),
    most,
    List.filled(item_count, 0),
  )
}

test "no round does a once-only exchange twice, however thin the margin or long the loop" {
  set_time_limit(5m)
  var rng = random.new(1), played = 0, unplayable = 0
  for seed in 0..360 {
    var game = markets.near_fair(seed)
    game.put_exchange(helpers.once(game.exchanges[rng.below(game.exchanges.size)]))
    findings = report.check(game, 8)
    expect findings.is_all_clear(game) == not model.has_profit(game.exchanges)
    unplayable += unplanned_groups(findings.leaks).count(group => group.any(it => it.is_once_only))
    for reported in plans_of(findings.leaks).filter(it => it.round.pace is :once(_)) {
      smaller = if smaller_round.find(reported) is :found(it) { it } else { reported.round }
      for step in reported.round.steps + smaller.steps {
        expect step.batches == 1 or not step.exchange.is_once_only
      }

      played += 1
    }
  }

  expect played >= 50 and unplayable >= 20
}

test "the most that a limited loop is said to pay a day can be kept up, and can't be beaten" {
  set_time_limit(5m)
  var rng = random.new(1), loops_by_size = List.filled(9, 0)
  for seed in 0..240 {
    for game in [markets.generous_ring(2 + seed % 7, 12, edit rng), markets.near_fair(seed)] {
      for reported in plans_of(search.find_loops(game, 8).leaks) {
        :every(days) = reported.round.pace else continue
        group = reported.group()
        gain = reported.round.gains().first_where(it => it.item == reported.prize)?.net() else 0
        headline = (Integer.from_int(gain), Integer.from_int(days))
        most = reported.average.map(it => (it.gain, it.days)) else headline
        expect model.reaches_and_beats(group, reported.prize, most.0, most.1) == (true, false)
        expect model.reaches_and_beats(group, reported.prize, headline.0, headline.1)
          == (true, reported.average is not none)
        loops_by_size[group.size] += 1
      }
    }
  }

  expect loops_by_size[1..].all(count => count >= 5)
}

fn long_plan(game: Economy) -> Plan {
  group = game.exchanges.filter(model.may_be_in_loop)
  plan(group, game.ranked_items().map(item => item.id)) else panic("there's no plan")
}

test "a sword's eleven steps are played from its raw materials up" {
  expect summary(crafting.sword_game().exchanges)
    == "0×4 1×3 2×2 3×2 4×2 5×1 6×1 7×1 8×1 9×1 10×1, 0+5, endless"
  expect summary(crafting.sword_game(sales: 3).exchanges)
    == "0×12 1×9 2×6 3×6 4×6 5×3 6×3 7×3 8×3 9×3 10×3, 0+15, 1d"
}

test "a long loop's best day stops short of its limit, where another bundle wouldn't pay" {
  // A sale costs 24 Gold, and each seventh one opens 98 Gold's worth of bundles.
  (price, sales, gain): (Amount, Amount, Int) = each((26, 100, 196), (80, 100, 5530), (26, 7, 14))
  best = long_plan(crafting.bundled_chain(14, price, sales))
  expect best.round.steps.size == 30 and best.round.pace == :every(1) and not best.may_pay_more
  expect total_of(best.round.steps, gold).net() == gain
  expect best.average?.hundredths()
    == if sales == 7 { none } else { some(Integer.from_int(100 * sales * (price - 24))) }
}

test "a long loop that no one day can pay for is spread over several" {
  expect long_plan(crafting.bundled_chain(14, 26, 3)).round.pace == :every(3)
}

test "a ring of nine or ten is reported as its best day, and its average can't be beaten" {
  set_time_limit(5m)
  var rng = random.new(1), days = 0, slow_loops = 0
  for round in 0..120 {
    size = 9 + round % 2
    group = List.filled_by(size, id => {
      (paid, got) = [(1, 1), (1, 1), (2, 2), (1, 2), (2, 3), (3, 3), (3, 2)][rng.below(7)]
      trade(id, [(ItemId(id), paid)], [(ItemId((id + 1) % size), got)], limit: 1 + rng.below(2))
    })

    expect can_profit(group) == model.has_profit(group)
    reported = plan(group, List.filled_by(size, id => ItemId(id))) else continue
    gain = total_of(reported.round.steps, reported.prize).net()
    best = best_gains(group, 2, List.filled(size, 0))
    :every(round_days) = reported.round.pace else panic("each step has a limit")
    if best.find_where(most => most > 0) is some(prize) {
      expect (reported.prize, gain, round_days) == (ItemId(prize), best[prize], 1)
      days += 1
    } else {
      expect round_days > 1
      slow_loops += 1
    }

    headline = (Integer.from_int(gain), Integer.from_int(round_days))
    most = reported.average.map(it => (it.gain, it.days)) else headline
    expect model.reaches_and_beats(group, reported.prize, most.0, most.1) == (true, false)
  }

  expect days >= 5 and slow_loops >= 5
}

test "a loop has a plan only if its steps fit in the tally" {
  size = each(500, 501)
  ring = List.filled_by(size, id => {
    trade(id, [(ItemId(id), 1)], [(ItemId((id + 1) % size), if id == 0 { 2 } else { 1 })])
  })

  expect (plan(ring, ranking) is not none) == (size == 500)
}

test "a ring of 30 everyday bundles has a round, if its sale is a coin or two over the odds" {
  set_time_limit(5m)
  var rng = random.new(1)
  for _ in 0..10 {
    expect plan(everyday_ring(30, edit rng), ranking)?.prize == gold
  }
}
