// Finds the best counts that meet some linear conditions, by the simplex method. Unlike a list of
// corners, it suits hundreds of exchanges, each of which names only a few items.
//
// The arithmetic is exact, so a margin of one coin in ten million is never rounded away.
import ./fraction { Fraction, Packed, one, zero }

// Some of the counts, by their positions, each with its weight.
pub type Weights = List<(Int, Int)>

pub fn sparse(weights: [Int]) -> Weights {
  var kept: Weights = []
  for at, weight in weights {
    if weight != 0 { kept.push((at, weight)) }
  }

  kept
}

// The weighted counts and the constant have to add up to zero or more.
pub data Condition { weights: Weights, constant: Int = 0 }

pub type Outcome = OutcomeIn<Fraction>

pub type OutcomeIn<Number> =
  // A price is what the first goal would gain from one more in a condition's constant. The prices
  // only mean that if no constant is negative.
  | best(counts: List<Number>, prices: List<Number>)
  // The counts can go on for ever in this direction, which raises a goal.
  | endless(direction: List<Number>)
  | impossible
  | gave_up

fn converted<From, To>(outcome: OutcomeIn<From>, convert: fn(From) -> To) -> OutcomeIn<To> {
  match outcome {
    :best(counts, prices) => :best(counts.map(convert), prices.map(convert))
    :endless(direction) => :endless(direction.map(convert))
    :impossible => :impossible
    :gave_up => :gave_up
  }
}

// How much work is left to do, counted in sums of small fractions.
pub data Budget { left: Int }

pub fn Budget.unlimited() -> Budget { Budget { left: Int.max_value() } }

// For callers that can't go on without an answer.
pub data OutOfWork {}

// One variable, in terms of others that are zero for now. Most of a game's constants are zero, so
// a made-up `nudge` to each one breaks the ties that the method would otherwise stall on.
data Row { variable: Int, constant: Fraction, terms: Map<Int, Fraction>, nudge: Fraction = zero }

fn Row.of(variable: Int, weights: Weights, constant: Int = 0) -> Row {
  var terms = Map<Int, Fraction>()
  for (at, weight) in weights {
    if weight != 0 { terms[at] = Fraction.of(weight) }
  }

  Row { variable, constant: Fraction.of(constant), terms }
}

fn Row.solved_for(take self, variable: Int) -> Row {
  weight = @terms.swap_remove(variable) else panic("the row has that variable")
  scale = weight.inverse().neg()
  for _, edit term in @terms { term = term.mul(scale) }
  @terms[@variable] = scale.neg()
  Row { variable, constant: @constant.mul(scale), terms: take @terms, nudge: @nudge.mul(scale) }
}

// Puts the other row in the place of its variable.
fn Row.substitute(edit self, other: Row, edit budget: Budget) {
  weight = @terms.swap_remove(other.variable) else return
  @constant = @constant.add(weight.mul(other.constant))
  @nudge = @nudge.add(weight.mul(other.nudge))
  for variable, term in other.terms {
    added = weight.mul(term)
    sum = if @terms.get(variable) is some(was) { was.add(added) } else { added }
    budget.left -= sum.weight()
    if sum == zero { @terms.swap_remove(variable) } else { @terms[variable] = sum }
  }
}

// The variables are the counts, then what each condition has to spare, and then `best_outcome`'s
// share and what that lacks of 1. None is ever negative. The rows in `settled` can't go negative,
// so they're no longer updated.
type Tableau { rows: List<Row>, goals: List<Row>, settled: List<Row> = [], variable_count: Int }

// Raises the first goal as far as it goes, then the second without lowering the first, and so on.
// No count is negative.
pub fn maximize(
  size: Int,
  conditions: [Condition],
  goals: [Weights],
  edit budget: Budget,
) -> Outcome {
  (outcome, left) = maximize_as_wasm(size, conditions, goals, budget)
  budget = left
  converted(outcome, it => it.unpacked())
}

// The page runs this as Wasm, which is several times quicker. Only plain data goes in and out.
export fn maximize_as_wasm(
  size: Int,
  conditions: [Condition],
  goals: [Weights],
  take budget: Budget,
) -> (OutcomeIn<Packed>, Budget) {
  outcome = best_outcome(size, conditions, goals, edit budget)
  (converted(outcome, it => it.packed()), budget)
}

fn best_outcome(
  size: Int,
  conditions: [Condition],
  goals: [Weights],
  edit budget: Budget,
) -> Outcome {
  // All counts start at zero, so negative constants are brought in by degrees, as `share` goes
  // to 1.
  share = size + conditions.size
  var rows = List.filled_by(conditions.size, at => {
    Condition { weights, constant } = conditions[at]
    Row.of(size + at, weights + [(share, min(constant, 0))], constant: max(constant, 0))
  })

  rows.push(Row.of(share + 1, [(share, -1)], constant: 1))
  var tableau = Tableau {
    rows,
    goals: [Row.of(-1, [(share, 1)])] + goals.map(weights => Row.of(-1, weights)),
    variable_count: share + 2,
  }

  tableau.settle_sole_makers(edit budget)
  for at, edit row in tableau.rows { row.nudge = Fraction.of(1 + at * 7919 % 1009) }
  var prices = List<Fraction>()
  for stage in 0..=goals.size {
    if tableau.climb(edit budget) is some(outcome) {
      return if outcome is :endless(direction) { :endless(direction[..size]) } else { outcome }
    }

    goal = tableau.goals.remove(0)
    if stage == 0 and goal.constant != one { return :impossible }
    if stage == 1 {
      prices = List.filled_by(conditions.size, at => (goal.terms.get(size + at) else zero).neg())
    }

    // Whatever would lower this goal stays at zero from now on.
    for edit row in tableau.rows { row.terms.retain((it, _) => not goal.terms.has(it)) }
    for edit row in tableau.goals { row.terms.retain((it, _) => not goal.terms.has(it)) }
  }

  :best(tableau.values(none)[..size], prices)
}

// If only one variable can raise a condition that has nothing to spare, it's as large as the others
// make it. Most of a crafting game goes this way. Short rows go first, to keep the others short.
fn Tableau.settle_sole_makers(edit self, edit budget: Budget) {
  while budget.left > 0 {
    var shortest: (Int, Int)? = none, length = Int.max_value()
    for at, row in @rows {
      if row.terms.size < length and row.sole_maker() is some(maker) {
        (shortest, length) = ((at, maker), row.terms.size)
      }
    }

    (at, maker) = shortest else return
    @settled.push(@pivot(at, maker, edit budget))
  }
}

fn Row.sole_maker(self) -> Int? {
  if @constant != zero { return none }
  var found: Int? = none
  for variable, term in @terms {
    if term.sign() < 0 { continue }
    if found is not none { return none }
    found = variable
  }

  found
}

// Takes a row out, solves it for the variable, and puts that into all the others.
fn Tableau.pivot(edit self, at: Int, variable: Int, edit budget: Budget) -> Row {
  solved = @rows.swap_remove(at).solved_for(variable)
  for edit row in @rows { row.substitute(solved, edit budget) }
  for edit row in @goals { row.substitute(solved, edit budget) }
  budget.left -= 1 + @rows.size / 4
  solved
}

// Returns none once the first of the goals is at its highest.
fn Tableau.climb(edit self, edit budget: Budget) -> Outcome? {
  var is_stalled = false
  loop {
    rising = try @rising_variable(is_stalled, edit budget)
    if budget.left <= 0 { return :gave_up }
    at = @first_to_run_out(rising) else return :endless(@values(rising))
    is_stalled = @rows[at].constant == zero and @rows[at].nudge == zero
    @rows.push(@pivot(at, rising, edit budget))
  }
}

// Of the variables that would raise the goal, the one in the fewest rows keeps the numbers small.
// After a step that got nowhere, taking the first rules out going round in circles (Bland's rule).
fn Tableau.rising_variable(self, is_stalled: Bool, edit budget: Budget) -> Int? {
  choices = @goals[0].terms.filter_map((it, term) => if term.sign() > 0 { some(it) } else { none })
  if is_stalled or choices.size <= 1 { return choices.min() }
  var uses = List.filled(@variable_count, 0)
  for row in @rows {
    for variable, _ in row.terms { uses[variable] += 1 }
  }

  budget.left -= uses.sum() / 16
  choices.min_by(it => (uses[it], it))
}

// The position of the row that reaches zero first, as the variable rises.
fn Tableau.first_to_run_out(self, variable: Int) -> Int? {
  var first: Int? = none, least = (zero, zero)
  for at, row in @rows {
    term = row.terms.get(variable) else continue
    if term.sign() > 0 { continue }
    scale = term.inverse().neg()
    room = (row.constant.mul(scale), row.nudge.mul(scale))
    if first is some(other)
        and (room.0.compare(least.0), room.1.compare(least.1), row.variable)
          > (0, 0, @rows[other].variable) {
      continue
    }

    (first, least) = (at, room)
  }

  first
}

// Every variable's value, or else how fast it changes as one of them rises.
fn Tableau.values(self, rising: Int?) -> List<Fraction> {
  var values = List.filled(@variable_count, zero)
  if rising is some(variable) { values[variable] = one }
  for row in @rows + @settled.reversed() {
    var value = if rising is none { row.constant } else { zero }
    for variable, term in row.terms {
      if values[variable] != zero { value = value.add(term.mul(values[variable])) }
    }

    values[row.variable] = value
  }

  values
}
