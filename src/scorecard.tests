fn ordinary(points: Points) -> Score { Score { points, is_excludable: true } }
fn fixed(points: Points) -> Score { Score { points, is_excludable: false } }

fn discarded(take scores: List<Score>, allowed: Size) -> List<Bool> {
  discard_worst(edit scores, allowed)
  scores.map(score => score.is_discarded)
}

test "the worst scores are discarded" {
  expect discarded([ordinary(2), ordinary(5), ordinary(3)], 0) == [false, false, false]
  expect discarded([ordinary(2), ordinary(5), ordinary(3)], 1) == [false, true, false]
  expect discarded([ordinary(2), ordinary(5), ordinary(3)], 2) == [false, true, true]
}

test "of equally bad scores, the earliest is discarded" {
  expect discarded([ordinary(1), ordinary(4), ordinary(4)], 1) == [false, true, false]
}

test "the worst eligible score is dropped in place of a non-excludable one" {
  expect discarded([ordinary(2), fixed(9), ordinary(3)], 1) == [false, false, true]
  expect discarded([fixed(9), fixed(9), ordinary(1)], 2) == [false, false, true]
}

fn points_of(card: Scorecard) -> List<Points> { card.scores.map(score => score.points) }

test "redress is averaged before discards" {
  card = Scorecard([:excludable(1), :redress(none), :excludable(9), :excludable(2)], 1)
  expect points_of(card) == [1.0, 4.0, 9.0, 2.0]
  expect card.total == 7
}

test "one redress award isn't part of another's average" {
  card = Scorecard([:redress(none), :excludable(1), :redress(none), :non_excludable(6)], 0)
  expect points_of(card) == [3.5, 1.0, 3.5, 6.0]
}

test "an average is rounded to the nearest tenth, and 0.05 goes up" {
  expect Scorecard([:redress(none), :excludable(1), :excludable(1.5)], 0).scores[0].points == 1.3
  expect Average { sum: 4, races: 3 }.points() == 1.3
  expect Average { sum: 5, races: 3 }.points() == 1.7
}

test "redress can be discarded" {
  card = Scorecard([:excludable(1), :redress(none), :non_excludable(9)], 1)
  expect card.scores[1].is_discarded
  expect card.total == 10
}

test "an average needs another race" {
  expect Scorecard([:redress(none), :redress(none)], 0) fails NothingToAverage {}
}

test "redress with points scores them, can be discarded, and isn't part of an average" {
  card = Scorecard([:redress(9), :excludable(1), :redress(none), :excludable(2)], 1)
  expect points_of(card) == [9.0, 1.0, 1.5, 2.0]
  expect card.total == 4.5
}

test "redress with points needs no other race, and gives an average none" {
  expect Scorecard([:redress(2), :redress(3.5)], 0).total == 5.5
  expect Scorecard([:redress(2), :redress(none)], 0) fails NothingToAverage {}
}
