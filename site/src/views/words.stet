// Wording that several screens share.

pub fn signed(number: Int) -> Text {
  sign = if number > 0 { "+" } else if number < 0 { "−" } else { "" }
  "{sign}{number.abs().with_commas()}"
}

expect [signed(1200), signed(0), signed(-3)] == ["+1,200", "0", "−3"]

pub fn listed(parts: [Text]) -> Text {
  if parts.size <= 1 { return parts.join("") }
  "{parts[..parts.size - 1].join(", ")} and {parts[parts.size - 1]}"
}

expect [listed([]), listed(["a"]), listed(["a", "b", "c"])] == ["", "a", "a, b and c"]
