// A second opinion on which exchanges can profit, and how fast, for the tests of the search, the
// averages and the fixes. It shares no code with the page's, and needn't be trusted either, since
// it checks each answer's evidence by plain sums.
import big { Integer }
import ./exchange { Exchange, ItemId }
import ./helpers { coal, free_reward, gold, ore, trade }

// There's always just one of these. If no exchange gives more than it takes, at prices that are
// above zero for all that's wanted and never below, then no batches can gain what's wanted for
// free.
type Evidence = batches(List<Integer>) | prices(List<Integer>)

fn net(exchange: Exchange, item: ItemId) -> Int {
  (exchange.gets.get(item) else 0) - (exchange.pays.get(item) else 0)
}

fn sign_of_total(counts: [Integer], amounts: [Integer]) -> Int {
  var total = Integer.from_int(0)
  for i, count in counts { total = total.add(count.mul(amounts[i])) }
  total.sign()
}

// There's a row for each item, and a column for each exchange.
fn nets_of(group: [Exchange]) -> List<List<Integer>> {
  items = Set.of(group.flat_map(it => it.pays.keys() + it.gets.keys())).keys()
  items.map(item => group.map(it => Integer.from_int(net(it, item))))
}

// Whether any whole batches of these, however many, leave more of something and less of nothing.
pub fn has_profit(group: [Exchange]) -> Bool {
  nets = nets_of(group)
  can_gain(nets, group.size, List.filled_by(nets.size, row => row))
}

// Whether a player who keeps within the daily limits, and ends with less of nothing, can average
// at least `gain` of the item every `days` days, and whether they can average more.
pub fn reaches_and_beats(
  group: [Exchange],
  item: ItemId,
  gain: Integer,
  days: Integer,
) -> (Bool, Bool) {
  // The last column is a day going by. That hands out a ticket for each batch that a limit allows.
  var nets = nets_of(group).map(row => row + [Integer.from_int(0)])
  for at, exchange in group {
    // One batch in a player's life comes to none a day in the long run.
    limit: Int = if exchange.is_once_only { 0 } else { exchange.daily_limit else continue }
    tickets = List.filled_by(group.size, column => if column == at { -1 } else { 0 }) + [limit]
    nets.push(tickets.map(Integer.from_int))
  }

  // These two rows count the days, and how far the player is ahead of that average.
  nets.push((List.filled(group.size, 0) + [1]).map(Integer.from_int))
  nets.push(group.map(it => days.mul_int(net(it, item))) + [gain.neg()])
  (can_gain(nets, group.size + 1, [nets.size - 2]), can_gain(nets, group.size + 1, [nets.size - 1]))
}

// Whether some batches of the `size` columns raise one of the wanted rows, and lower no row.
fn can_gain(nets: [List<Integer>], size: Int, wanted: [Int]) -> Bool {
  match find_evidence(nets, size, wanted) {
    :batches(batches) => {
      changes = nets.map(row => sign_of_total(batches, row))
      expect batches.all(count => count.sign() >= 0)
      expect wanted.any(row => changes[row] == 1) and not changes.has(-1)
      true
    }
    :prices(prices) => {
      margins = List.filled_by(size, column => sign_of_total(prices, nets.map(row => row[column])))
      expect prices.all(price => price.sign() >= 0)
      expect wanted.all(row => prices[row].sign() > 0) and not margins.has(1)
      false
    }
  }
}

// Only a reward is meant to give something for nothing.
pub fn may_be_in_loop(exchange: Exchange) -> Bool {
  exchange.kind != :reward or exchange.pays.size > 0
}

// The sorted ids of each group that can profit, and has no gift and no smaller loop in it.
pub fn loops_among(exchanges: [Exchange]) -> List<List<Int>> {
  var loops = List<List<Int>>()
  var groups = Set<List<Int>>()
  groups.add(exchanges.filter(may_be_in_loop).map(it => Int(it.id)).sorted())
  var done = 0
  while done < groups.size {
    ids = groups.key_at(done)
    done += 1
    if not loops.any(known => is_inside(known, ids)) {
      if not has_profit(with_ids(exchanges, ids)) { continue }
      loops.push(pared_down(exchanges, ids))
    }

    // Any other loop here lacks one of this loop's exchanges.
    inner = loops.first_where(known => is_inside(known, ids)) else panic("one was just found")
    for smaller in inner.map(left_out => ids.filter(id => id != left_out)) { groups.add(smaller) }
  }

  loops.sorted()
}

fn is_inside(inner: [Int], outer: [Int]) -> Bool { inner.all(id => outer.has(id)) }

fn with_ids(exchanges: [Exchange], ids: [Int]) -> List<Exchange> {
  exchanges.filter(it => ids.has(Int(it.id)))
}

fn pared_down(exchanges: [Exchange], ids: [Int]) -> List<Int> {
  var needed: List<Int> = ids
  for left_out in ids {
    others = needed.filter(id => id != left_out)
    if has_profit(with_ids(exchanges, others)) { needed = others }
  }

  needed
}

// The simplex method, in whole numbers, with Bland's rule. It looks for batches that raise the sum
// of the wanted items without end, and lose none. `nets` has a row for each item.
fn find_evidence(nets: [List<Integer>], size: Int, wanted: [Int]) -> Evidence {
  // There's a column for each exchange's batches, and then one for each item's surplus.
  width = size + nets.size
  var rows = List.filled_by(nets.size, item => List.filled_by(width, column => {
    if column < size { return nets[item][column].neg() }
    Integer.from_int(if column == size + item { 1 } else { 0 })
  }))

  var costs = List.filled(width, Integer.from_int(0))
  for item in wanted {
    for column in 0..size { costs[column] = costs[column].sub(nets[item][column]) }
  }

  var basis: List<Int> = List.filled_by(nets.size, item => size + item)
  var scale = Integer.from_int(1)
  loop {
    entering = costs.find_where(cost => cost.sign() < 0)
      else return :prices(List.filled_by(nets.size, item => {
        costs[size + item].add(scale.mul_int(wanted.count(it => it == item)))
      }))

    in_the_way = List.filled_by(rows.size, at => at).filter(at => rows[at][entering].sign() > 0)
    leaving = in_the_way.min_by(at => basis[at])
      else return :batches(List.filled_by(size, column => {
        if basis.find(column) is some(at) { return rows[at][entering].neg() }
        if column == entering { copy scale } else { Integer.from_int(0) }
      }))

    pivot = copy rows[leaving]
    for at in 0..rows.size {
      if at != leaving { rows[at] = eliminate(rows[at], pivot, entering, scale) }
    }

    costs = eliminate(costs, pivot, entering, scale)
    basis[leaving] = entering
    scale = pivot[entering]
  }
}

fn eliminate(row: [Integer], pivot: [Integer], column: Int, scale: Integer) -> List<Integer> {
  List.filled_by(row.size, i => {
    crossed = row[i].mul(pivot[column]).sub(pivot[i].mul(row[column]))
    crossed.div_rem_floor(scale)?.quotient else panic("a pivot is never zero")
  })
}

test "the model lists each smallest loop, and none that only breaks even or needs a gift" {
  expect loops_among([
    trade(1, [(gold, 10)], [(ore, 3)]),
    trade(2, [(ore, 3)], [(gold, 10)]),
    trade(3, [(ore, 2)], [(gold, 7)]),
    trade(4, [(ore, 1), (coal, 1)], [(gold, 99)]),
    free_reward(5, [(coal, 1)]),
    trade(6, [(gold, 3)], [(ore, 1)]),
  ]) == [[1, 3], [2, 6], [3, 6]]
}

test "the model knows that a third of a sale a day is the most" {
  group = [trade(1, [(gold, 1)], [(ore, 1)], limit: 1), trade(2, [(ore, 3)], [(gold, 13)])]
  judged = [9, 10, 11].map(gain => {
    reaches_and_beats(group, gold, Integer.from_int(gain), Integer.from_int(3))
  })

  expect judged == [(true, true), (true, false), (false, false)]
}
