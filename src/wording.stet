// Small pieces of English for the report.

pub fn ordinal(n: Int) -> Text {
  if 11 <= n % 100 <= 13 { return "{n}th" }
  match n % 10 {
    1 => "{n}st"
    2 => "{n}nd"
    3 => "{n}rd"
    else => "{n}th"
  }
}

expect [1, 2, 3, 4, 11, 13, 21, 112].map(n => ordinal(n)).join(" ")
  == "1st 2nd 3rd 4th 11th 13th 21st 112th"

// As in "5, 6 and 7".
pub fn listed(items: [Text], conjunction: Str) -> Text {
  if items.size < 2 { return items.join("") }
  others = items[..items.size - 1].join(", ")
  "{others} {conjunction} {items[items.size - 1]}"
}

expect listed(["5"], "or") == "5"
expect listed(["5", "6", "7"], "or") == "5, 6 or 7"

pub fn range(low: Int, high: Int) -> Text {
  if low == high { "{low}" } else { "{low}-{high}" }
}

// As in "1 point" or "4-6 points".
pub fn range_of(low: Int, high: Int, noun: Str) -> Text {
  if low == 1 == high { "1 {noun}" } else { "{range(low, high)} {noun}s" }
}
