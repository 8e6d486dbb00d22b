// Points are exact tenths, so that totals which look equal are equal.
pub type Points = Decimal(1)

// Writes 3 and 2.5, as a results sheet does.
pub fn show_points(points: Points) -> Text { points.text().without_trailing_zeros() }

expect show_points(10.0) == "10"
expect show_points(2.5) == "2.5"
