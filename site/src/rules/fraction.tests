fn ratio(top: Int, bottom: Int) -> Fraction { Fraction.of(top).mul(Fraction.of(bottom).inverse()) }

test "a fraction is kept in its lowest terms" {
  expect ratio(1, 6).add(ratio(1, 3)) == ratio(-2, -4)
  expect ratio(3, -4).add(ratio(6, 8)) == zero
  expect over_one_denominator([ratio(1, 6), ratio(-3, 4), zero])
    == ([2, -9, 0].map(Integer.from_int), Integer.from_int(12))
}

test "sums and products are exact on both sides of the small fractions' limit" (
  a: i32,
  b: u32,
  c: i32,
  d: u32,
) {
  (x, y) = (ratio(a, Int(b) + 1), ratio(c, Int(d) + 1))
  (top_x, top_y) =
    (Integer.from_int(a).mul_int(Int(d) + 1), Integer.from_int(c).mul_int(Int(b) + 1))
  bottom = Integer.from_int(Int(b) + 1).mul_int(Int(d) + 1)
  expect x.add(y) == of_integers(top_x.add(top_y), bottom)
  expect x.mul(y) == of_integers(Integer.from_int(a).mul_int(c), bottom)
  expect x.compare(y) == top_x.compare(top_y) == x.add(y.neg()).sign()
  expect x.add(y).add(y.neg()) == x
  if c != 0 { expect x.mul(y).mul(y).mul(y.mul(y).inverse()) == x }
}
