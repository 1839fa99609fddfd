// Wording that several screens share.
import big { Integer }

pub fn signed(number: Int) -> Text {
  sign = if number > 0 { "+" } else if number < 0 { "−" } else { "" }
  "{sign}{number.abs().with_commas()}"
}

expect [signed(1200), signed(0), signed(-3)] == ["+1,200", "0", "−3"]

pub fn listed(parts: [Text]) -> Text {
  if parts.size <= 1 { return parts.join("") }
  "{parts[..parts.size - 1].join(", ")} and {parts[parts.size - 1]}"
}

expect [listed([]), listed(["a"]), listed(["a", "b", "c"])] == ["", "a", "a, b and c"]

// Writes an amount that's above zero, and has been rounded down to hundredths.
pub fn two_decimals(hundredths: Integer) -> Text {
  if hundredths.is_zero() { return "under 0.01" }
  digits = hundredths.decimal().pad_start(3, fill: '0')
  (whole, decimals) = (digits[..digits.size - 2], digits[digits.size - 2..])
  if decimals == "00" { return with_commas(whole) }
  "{with_commas(whole)}.{decimals.strip_suffix("0") else decimals}"
}

fn with_commas(digits: Str) -> Text {
  if digits.size <= 3 { return digits }
  "{with_commas(digits[..digits.size - 3])},{digits[digits.size - 3..]}"
}

expect [0, 1, 50, 9000, 19_507, 100_010, 12_345_678_900].map(n => two_decimals(Integer.from_int(n)))
  == ["under 0.01", "0.01", "0.5", "90", "195.07", "1,000.1", "123,456,789"]
