import ./crafting
import ./economy { Economy }
import ./helpers { coal, gold, hammer, ore, trade }
import ./leak { plans_of }
import ./listing
import ./markets
import ./model
import ./search

fn fixes_for(group: [Exchange]) -> List<(Lever, ItemId, Int)> {
  plan = planning.plan(group, [gold, ore, coal, hammer]) else panic("there's no loop")
  suggest(plan).fixes.map(fix => (fix.lever, fix.item, Int(fix.to)))
}

test "each fix goes just far enough to end the profit" {
  // Ore is bought at 3⅓ and sold at 5½.
  group = [trade(1, [(gold, 10)], [(ore, 3)]), trade(2, [(ore, 2)], [(gold, 11)])]
  expect fixes_for(group) == [(:charge_more, gold, 17), (:give_less, gold, 6)]
}

test "breaking even isn't a fix while a by-product is still free" {
  group = [trade(1, [(gold, 4)], [(ore, 1)]), trade(2, [(ore, 1)], [(gold, 6), (coal, 1)])]
  expect fixes_for(group) == [(:charge_more, gold, 7), (:give_less, gold, 3)]
}

test "an exchange that can't give less is made to charge more" {
  expect fixes_for([trade(1, [(hammer, 1)], [(hammer, 1), (ore, 1)])])
    == [(:charge_more, hammer, 2)]
}

// The model's answer for the group, once one amount of one of its exchanges has been changed.
fn is_open_at(
  take group: List<Exchange>,
  at: Int,
  lever: Lever,
  item: ItemId,
  amount: Amount,
) -> Bool {
  if lever == :give_less { group[at].gets[item] = amount } else { group[at].pays[item] = amount }
  model.has_profit(group)
}

fn could_be_fixed(group: [Exchange], at: Int) -> Bool {
  group[at].pays.any((item, _) => not is_open_at(group, at, :charge_more, item, 10_000_000))
    or group[at].gets.any((item, _) => not is_open_at(group, at, :give_less, item, 1))
}

test "any one fix closes its loop, one less leaves it open, and no step that has one is left out" {
  set_time_limit(5m)
  var fixes_by_loop_size = List.filled(9, 0)
  for seed in 0..120 {
    for plan in plans_of(search.find_loops(markets.near_fair(seed), 8).leaks) {
      group = plan.group()
      Suggestions { fixes, is_complete } = suggest(plan)
      expect is_complete
      for at, entered in group {
        offered = fixes.first_where(it => it.exchange.id == entered.id)
        expect (offered is not none) == could_be_fixed(group, at)
        fix = offered else continue
        one_less = if fix.lever == :give_less { fix.to + 1 } else { fix.to - 1 }
        expect not model.has_profit(group.filter(it => it.id != entered.id) + [fix.exchange])
        expect is_open_at(group, at, fix.lever, fix.item, one_less)
        fixes_by_loop_size[group.size] += 1
      }
    }
  }

  expect fixes_by_loop_size[1..].all(count => count >= 10)
}

test "a step whose usual price can't close the loop gets a fix to another of its amounts" {
  // No price that can be entered covers what the ore sells for.
  dear = [trade(1, [(gold, 9_000_000)], [(ore, 4)]), trade(2, [(ore, 1)], [(gold, 3_000_000)])]
  expect fixes_for(dear) == [(:give_less, ore, 3), (:give_less, gold, 2_250_000)]

  // Nor can this charge more, or give less of its prize.
  expect fixes_for([trade(1, [(gold, 10_000_000)], [(gold, 10_000_000), (ore, 1)])])
    == [(:give_less, gold, 9_999_999)]
}

test "the fixes of a long loop close it too, and one less leaves it open" {
  set_time_limit(5m)
  var checked = 0
  for seed in 0..8 {
    for plan in plans_of(listing.long_loops(crafting.workshop(seed, 45, overpriced: 2)).leaks) {
      if not plan.is_long() { continue }
      group = plan.group()
      Suggestions { fixes, is_complete } = suggest(plan)
      expect is_complete
      for at, entered in group {
        offered = fixes.first_where(it => it.exchange.id == entered.id)
        expect (offered is not none) == could_be_fixed(group, at)
        fix = offered else continue
        one_less = if fix.lever == :give_less { fix.to + 1 } else { fix.to - 1 }
        expect not is_open_at(group, at, fix.lever, fix.item, fix.to)
        expect is_open_at(group, at, fix.lever, fix.item, one_less)
        checked += 1
      }
    }
  }

  expect checked >= 50
}

test "however little work is allowed, a fix is one of the full list's, and the payouts' come first" {
  set_time_limit(5m)
  var cut_short = 0
  for seed in 0..8 {
    games: List<Economy> = [
      crafting.lattice(3 + seed % 3, 6, uneven: seed % 4, seed: seed),
      markets.near_fair(seed),
    ]
    for plan in games.flat_map(game => plans_of(listing.long_loops(game).leaks)) {
      all = suggest(plan)
      expect all.is_complete
        and suggest(plan, max_sums: 0) == Suggestions { fixes: [], is_complete: false }
      payouts = plan.group().filter(it => it.change(plan.prize) > 0).map(it => it.id)
      var max_sums = 1
      loop {
        Suggestions { fixes, is_complete } = suggest(plan, max_sums: max_sums)
        expect fixes == all.fixes.filter(it => is_complete or fixes.has(it))
        if is_complete { break }
        if fixes.any(it => not payouts.has(it.exchange.id)) {
          expect all.fixes.all(it => fixes.has(it) or not payouts.has(it.exchange.id))
          cut_short += 1
        }

        max_sums += 1 + max_sums / 2
      }
    }
  }

  expect cut_short >= 30
}
