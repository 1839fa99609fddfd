import ./helpers { coal, gold, hammer, ore, trade }

fn fixes_for(group: [Exchange]) -> List<(Lever, ItemId, Int)> {
  plan = planning.plan(group, [gold, ore, coal, hammer]) else panic("there's no loop")
  suggest(plan).map(fix => (fix.lever, fix.item, Int(fix.to)))
}

test "each fix goes just far enough to end the profit" {
  // Ore is bought at 3⅓ and sold at 5½.
  group = [trade(1, [(gold, 10)], [(ore, 3)]), trade(2, [(ore, 2)], [(gold, 11)])]
  expect fixes_for(group) == [(:charge_more, gold, 17), (:give_less, gold, 6)]
}

test "breaking even isn't a fix while a by-product is still free" {
  group = [trade(1, [(gold, 4)], [(ore, 1)]), trade(2, [(ore, 1)], [(gold, 6), (coal, 1)])]
  expect fixes_for(group) == [(:charge_more, gold, 7), (:give_less, gold, 3)]
}

test "an exchange that can't give less is made to charge more" {
  expect fixes_for([trade(1, [(hammer, 1)], [(hammer, 1), (ore, 1)])])
    == [(:charge_more, hammer, 2)]
}
