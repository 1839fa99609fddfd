import random
import ./crafting
import ./helpers { coal, economy_of, gold, ore, trade }
import ./leak { plans_of }
import ./markets
import ./search

fn plan_for(group: [Exchange]) -> Plan {
  plans_of(search.find_loops(economy_of(group), 8).leaks)[0]
}

fn counts_of(round: Loop) -> List<Int> { round.steps.map(step => Int(step.batches)) }

test "a margin of one coin in ten thousand is settled, but running out of effort isn't a no" {
  plan = plan_for([
    trade(1, [(gold, 9_001)], [(ore, 9_973)]),
    trade(2, [(ore, 7_919)], [(coal, 6_007)]),
    trade(3, [(coal, 5_003)], [(gold, 5_953)]),
  ])
  expect find(plan) is :found(round) and counts_of(round) == [748, 942, 1131]
  expect find(plan, max_passes: 0) is :unsettled
}

test "a round that's already the smallest is known to be, though two steps make one item" {
  plan = plan_for([
    trade(1, [(gold, 112)], [(ore, 86), (coal, 89)]),
    trade(2, [(coal, 89)], [(ore, 85)]),
    trade(3, [(ore, 170)], [(gold, 112)]),
  ])
  expect counts_of(plan.round) == [170, 170, 171] and find(plan) is :no_round
}

test "a smaller round that only gains a by-product doesn't count" {
  plan = plan_for([trade(1, [(gold, 10)], [(ore, 7)]), trade(2, [(ore, 5)], [(gold, 10)])])
  expect find(plan) is :found(round) and counts_of(round) == [3, 4]
}

// Whether some round of exactly this many batches, on top of `held`, gains the prize and loses
// nothing. Items are indexed by id.
fn can_pay_in(batches: Int, group: [Exchange], prize: ItemId, take held: List<Int>) -> Bool {
  exchange = group.first()
    else return batches == 0 and held[Int(prize)] > 0 and held.all(count => count >= 0)
  for played in 0..=batches {
    if can_pay_in(batches - played, group[1..], prize, copy held) { return true }
    for item, count in exchange.pays { held[Int(item)] -= count }
    for item, count in exchange.gets { held[Int(item)] += count }
  }

  false
}

test "the smallest round has as few batches as the first that pays, when every round is tried" {
  set_time_limit(5m)
  var rng = random.new(1), smaller_by_size = List.filled(9, 0), smallest_already = 0
  for seed in 0..210 {
    for game in [markets.generous_ring(2 + seed % 7, 40, edit rng), markets.near_fair(seed)] {
      for plan in plans_of(search.find_loops(game, 8).leaks) {
        group = plan.group()
        fewest = match find(plan) {
          :found(round) => {
            smaller_by_size[group.size] += 1
            batches_in(round)
          }
          :no_round => {
            smallest_already += 1
            batches_in(plan.round)
          }
          :unsettled => {
            // Giving up mustn't be a way to pass.
            expect batches_in(plan.round) > 10_000
            continue
          }
        }

        most_tried = [0, 60, 60, 30, 16, 12, 10, 9, 9][group.size]
        for batches in 1..=min(fewest, most_tried) {
          expect can_pay_in(batches, group, plan.prize, List.filled(10, 0)) == (batches == fewest)
        }
      }
    }
  }

  expect smaller_by_size[1..].all(count => count >= 3) and smallest_already >= 50
}

test "a long loop's smallest round buys one bundle of each part" {
  // Five sales at 30 Gold beat the 50 Gold that they start from and 98 for the parts.
  group = crafting.bundled_chain(14, 30, 100).exchanges
  plan = planning.plan(group, [gold]) else panic("there's no plan")
  expect find(plan) is :found(round)
    and batches_in(round) == 14 + 16 * 5
    and total_of(round.steps, gold).net() == 2
}
