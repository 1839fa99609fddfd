// Exact fractions, in their lowest terms. Nearly all of a game's fit in Ints, which are far quicker
// than big integers.
import big { Integer }

// Two products of such numbers add up within an Int.
const small_limit = 2_000_000_000

type Small = Int where -small_limit <= it <= small_limit

// A denominator is above zero. A fraction is large only if it can't be small, so `==` compares
// values.
pub type Fraction = small(Small, Small) | large(Frozen<(Integer, Integer)>)

pub const zero = Fraction.small(0, 1)
pub const one = Fraction.small(1, 1)

pub fn Fraction.of(whole: Int) -> Fraction { of_ints(whole, 1) }

fn of_ints(numerator: Int, denominator: Int) -> Fraction {
  common = if denominator == 1 { 1 } else { numerator.gcd(denominator) }
  (top, bottom) = (numerator / common, denominator / common)
  if Small.of(top) is some(small_top) and Small.of(bottom) is some(small_bottom) {
    return :small(small_top, small_bottom)
  }

  :large(Frozen.of((Integer.from_int(top), Integer.from_int(bottom))))
}

fn of_integers(numerator: Integer, denominator: Integer) -> Fraction {
  common = numerator.magnitude.gcd(denominator.magnitude).to_integer()
  (top, bottom) = (quotient(numerator, common), quotient(denominator, common))
  if top.magnitude.bit_length() < 63 and bottom.magnitude.bit_length() < 63 {
    return of_ints(top.to_int() else panic("it fits"), bottom.to_int() else panic("it fits"))
  }

  :large(Frozen.of((top, bottom)))
}

fn quotient(number: Integer, divisor: Integer) -> Integer {
  number.div_rem_floor(divisor)?.quotient else panic("a denominator is above zero")
}

// The numerator and the denominator.
fn Fraction.parts(self) -> (Integer, Integer) {
  match self {
    :small(top, bottom) => (Integer.from_int(top), Integer.from_int(bottom))
    :large(parts) => (copy parts.0, copy parts.1)
  }
}

pub fn Fraction.sign(self) -> Int {
  match self {
    :small(top, _) => Int(top).clamp(-1, 1)
    :large(parts) => parts.0.sign()
  }
}

pub fn Fraction.neg(self) -> Fraction {
  match self {
    :small(top, bottom) => :small(-top, bottom)
    :large(parts) => :large(Frozen.of((parts.0.neg(), parts.1)))
  }
}

pub fn Fraction.inverse(self) -> Fraction {
  require @sign() != 0

  match self {
    :small(top, bottom) => :small(bottom * @sign(), top.abs())
    :large(parts) => :large(Frozen.of((parts.1.mul_int(@sign()), parts.0.abs())))
  }
}

pub fn Fraction.add(self, other: Fraction) -> Fraction {
  if self is :small(a, b) and other is :small(c, d) { return of_ints(a * d + c * b, b * d) }
  ((a, b), (c, d)) = (@parts(), other.parts())
  of_integers(a.mul(d).add(c.mul(b)), b.mul(d))
}

pub fn Fraction.mul(self, other: Fraction) -> Fraction {
  if self is :small(a, b) and other is :small(c, d) { return of_ints(a * c, b * d) }
  ((a, b), (c, d)) = (@parts(), other.parts())
  of_integers(a.mul(c), b.mul(d))
}

// Returns -1, 0 or 1, as this is less than, equal to or greater than the other.
pub fn Fraction.compare(self, other: Fraction) -> Int {
  if self is :small(a, b) and other is :small(c, d) { return (a * d - c * b).clamp(-1, 1) }
  ((a, b), (c, d)) = (@parts(), other.parts())
  a.mul(d).compare(c.mul(b))
}

// Roughly how many sums of small fractions take as long as one sum with this.
pub fn Fraction.weight(self) -> Int {
  :large(parts) = self else return 1
  10 + (parts.0.magnitude.bit_length() + parts.1.magnitude.bit_length()) / 4
}

// The sum of the fractions, each times its weight.
pub fn weighed(fractions: [Fraction], weights: [Int]) -> Fraction {
  var sum = zero
  for at, weight in weights { sum = sum.add(fractions[at].mul(Fraction.of(weight))) }
  sum
}

// The fractions as numerators over their least common denominator.
pub fn over_one_denominator(fractions: [Fraction]) -> (List<Integer>, Integer) {
  var common = Integer.from_int(1)
  for it in fractions {
    bottom = it.parts().1
    common = common.mul(quotient(bottom, bottom.magnitude.gcd(common.magnitude).to_integer()))
  }

  (fractions.map(it => it.parts().0.mul(quotient(common, it.parts().1))), common)
}

// The smallest whole numbers in the same proportions.
pub fn lowest_terms(numbers: [Integer]) -> List<Integer> {
  var common = big.Nat.zero()
  for number in numbers { common = common.gcd(number.magnitude) }
  divisor = common.to_integer()
  numbers.map(number => number.div_rem_floor(divisor)?.quotient else number)
}

// Returns none if that doesn't fit in an Int.
pub fn Fraction.rounded_down(self) -> Int? {
  match self {
    :small(top, bottom) => Int(top).floor_div(bottom)
    :large(parts) => quotient(parts.0, parts.1).to_int()
  }
}

pub fn Fraction.rounded_up(self) -> Int? { -(try @neg().rounded_down()) }

// A fraction as plain data, which can pass between Wasm and the page.
pub type Packed = numbers(Small, Small) | bytes(List<u8>, List<u8>)

pub fn Fraction.packed(self) -> Packed {
  match self {
    :small(top, bottom) => :numbers(top, bottom)
    :large(parts) => :bytes(parts.0.signed_bytes(), parts.1.signed_bytes())
  }
}

pub fn Packed.unpacked(self) -> Fraction {
  match self {
    :numbers(top, bottom) => :small(top, bottom)
    :bytes(top, bottom) =>
      :large(Frozen.of((Integer.from_signed_bytes(top), Integer.from_signed_bytes(bottom))))
  }
}
