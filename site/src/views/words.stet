// Wording that several screens share.
import big { Integer }
import ../rules/breakdown { PerDay }

pub fn signed(number: Int) -> Text {
  sign = if number > 0 { "+" } else if number < 0 { "−" } else { "" }
  "{sign}{number.abs().with_commas()}"
}

expect [signed(1200), signed(0), signed(-3)] == ["+1,200", "0", "−3"]

pub fn listed(parts: [Text], last_joint: Str = "and") -> Text {
  if parts.size <= 1 { return parts.join("") }
  "{parts[..parts.size - 1].join(", ")} {last_joint} {parts[parts.size - 1]}"
}

expect [listed([]), listed(["a"]), listed(["a", "b", "c"])] == ["", "a", "a, b and c"]

// Writes an amount that's above zero, and has been rounded down to hundredths.
pub fn two_decimals(hundredths: Integer) -> Text {
  if hundredths.is_zero() { return "under 0.01" }
  digits = hundredths.decimal().pad_start(3, fill: '0')
  (whole, decimals) = (digits[..digits.size - 2], digits[digits.size - 2..])
  if decimals == "00" { return with_commas(whole) }
  "{with_commas(whole)}.{decimals.strip_suffix("0") else decimals}"
}

// Writes an amount that's zero or more.
pub fn per_day(amount: PerDay) -> Text {
  if amount.sign == 0 { "0" } else { two_decimals(amount.hundredths) }
}

pub fn signed_per_day(amount: PerDay) -> Text {
  if amount.sign == 0 { return "0" }
  (sign, direction) = if amount.sign > 0 { ("+", "more") } else { ("−", "less") }
  size = two_decimals(amount.hundredths)
  if amount.hundredths.is_zero() { "{size} {direction}" } else { "{sign}{size}" }
}

expect [0, 1, -1, 1_005, -1_999].map(
  n => signed_per_day(PerDay.of(Integer.from_int(n), Integer.from_int(1000)))
) == ["0", "under 0.01 more", "under 0.01 less", "+1", "−1.99"]

pub fn whole_number(count: Integer) -> Text { with_commas(count.decimal()) }

fn with_commas(digits: Str) -> Text {
  if digits.size <= 3 { return digits }
  "{with_commas(digits[..digits.size - 3])},{digits[digits.size - 3..]}"
}

expect [0, 1, 50, 9000, 19_507, 100_010, 12_345_678_900].map(n => two_decimals(Integer.from_int(n)))
  == ["under 0.01", "0.01", "0.5", "90", "195.07", "1,000.1", "123,456,789"]
