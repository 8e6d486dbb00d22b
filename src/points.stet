// Points are exact tenths, so that totals which look equal are equal.
pub type Points = Decimal(1)

// Writes 3 and 2.5, as a results sheet does.
pub fn show_points(points: Points) -> Text { points.text().without_trailing_zeros() }

expect show_points(10.0) == "10"
expect show_points(2.5) == "2.5"

pub const points_format = "a number above 0 and up to 1000000, with at most 1 decimal"

// Reads the points that a ruling or an option gives. The upper limit only keeps totals from
// overflowing. No score is 0, so of two boats with the same total, neither's counted scores are
// just the other's with more after them.
pub fn parse_points(text: Str) -> Points? {
  points = try Points.read(text)
  if 0 < points <= 1_000_000 { points } else { none }
}

expect parse_points("12.5") == 12.5

test "points outside the limits are refused, and not rounded or clamped" {
  expect parse_points(each("0", "-1", "2.25", "1000000.1", "20%", "")) is none
}
