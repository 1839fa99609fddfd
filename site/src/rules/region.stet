// The batch counts that meet some linear conditions, such as "no coal is lost". With a count for
// each exchange they form a convex region. Its corners give the most thorough answers, but a long
// loop can have too many of them to list.
import big { Integer }
import ./conditions { Conditions }
import ./corners { Corners }

const max_listed_size = 8

pub type Region = listed(Corners) | unlisted(Conditions)
pub type Best = found(List<Int>) | no_point | gave_up

// All the points with `size` counts, none of which is negative.
pub fn Region.new(size: Size) -> Region {
  if size <= max_listed_size { :listed(Corners(size)) } else { :unlisted(Conditions(size)) }
}

// The part of the region where the counts, each times its weight, add up to at least `least`.
pub fn Region.cut(take self, weights: [Int], least: Int) -> Region {
  match take self {
    :listed(it) => :listed(it.cut(weights, least))
    :unlisted(it) => :unlisted(it.cut(weights, least))
  }
}

pub fn Region.at_least(take self, axis: Size, count: Int) -> Region {
  match take self {
    :listed(it) => :listed(it.at_least(axis, count))
    :unlisted(it) => :unlisted(it.at_least(axis, count))
  }
}

pub fn Region.at_most(take self, axis: Size, count: Int) -> Region {
  match take self {
    :listed(it) => :listed(it.at_most(axis, count))
    :unlisted(it) => :unlisted(it.at_most(axis, count))
  }
}

// Some corners' counts, among them those with the lowest sum, scaled to the smallest whole numbers
// in the same proportions. A corner is left out if those don't fit in an Int.
pub fn Region.proportions(self) -> List<List<Int>> {
  match self {
    :listed(it) => it.proportions()
    :unlisted(it) => it.proportions()
  }
}

// The same corners' counts, rounded up. Every count needs a limit.
pub fn Region.rounded_up(self) -> List<List<Int>> {
  match self {
    :listed(it) => it.rounded_up()
    :unlisted(it) => it.rounded_up()
  }
}

// The counts with the highest score, fractions and all, as numerators over one denominator.
pub fn Region.best_fractions(self, scores: [Int]) -> (List<Integer>, Integer) {
  match self {
    :listed(it) => it.best_fractions(scores)
    :unlisted(it) => it.best_fractions(scores)
  }
}

// Finds the whole counts with the highest score, by branch and bound. Every count needs a limit.
pub fn Region.best_whole(self, scores: [Int], max_tries: Int = 400) -> Best {
  match self {
    :listed(it) => it.best_whole(scores, max_tries)
    :unlisted(it) => it.best_whole(scores, max_tries)
  }
}
