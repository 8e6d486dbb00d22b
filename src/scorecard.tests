fn ordinary(points: Points) -> Score { Score { points, is_excludable: true } }
fn fixed(points: Points) -> Score { Score { points, is_excludable: false } }

fn discarded(take scores: List<Score>, allowed: Size) -> List<Bool> {
  discard_worst(edit scores, allowed)
  scores.map(score => score.is_discarded)
}

test "the worst scores are discarded" {
  expect discarded([ordinary(2), ordinary(5), ordinary(3)], 0) == [false, false, false]
  expect discarded([ordinary(2), ordinary(5), ordinary(3)], 1) == [false, true, false]
  expect discarded([ordinary(2), ordinary(5), ordinary(3)], 2) == [false, true, true]
}

test "of equally bad scores, the earliest is discarded" {
  expect discarded([ordinary(1), ordinary(4), ordinary(4)], 1) == [false, true, false]
}

test "the worst eligible score is dropped in place of a non-excludable one" {
  expect discarded([ordinary(2), fixed(9), ordinary(3)], 1) == [false, false, true]
  expect discarded([fixed(9), fixed(9), ordinary(1)], 2) == [false, false, true]
}
