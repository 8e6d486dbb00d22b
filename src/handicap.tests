test "a corrected time is rounded to the nearest second, and a half goes up" {
  expect corrected_time(3600, 0.95) == 3420
  expect corrected_time(1000, 1.000499) == 1000
  expect corrected_time(1000, 1.0005) == 1001
}

test "the longest time and the largest handicap don't overflow" {
  expect corrected_time(359_999_999, 9.999999) == 3_599_999_630
}
