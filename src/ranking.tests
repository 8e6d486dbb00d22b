import ./scorecard { Award }

fn boat(points: [Points], discards: Size = 0) -> Merit {
  merit(Scorecard(points.map(each_race => Award.excludable(each_race)), discards))
}

test "the lower total wins, however many races the other boat won" {
  expect boat([2, 2, 2]).beats(boat([1, 1, 5]))
}

test "a tie goes to the better counted scores, from best to worst" {
  expect boat([1, 4, 4]).beats(boat([3, 3, 3]))
  expect boat([2, 1, 5]).beats(boat([4, 3, 1]))
}

test "a discarded score plays no part in the first tie break" {
  // Both count 1 and 2, so the last race decides, though the winner's discard is worse.
  expect boat([9, 2, 1], 1).beats(boat([1, 3, 2], 1))
}

test "the second tie break goes back from the last race, and includes discards" {
  expect boat([2, 1, 3]).beats(boat([1, 2, 3]))
  expect boat([1, 2, 5], 1).beats(boat([2, 1, 6], 1))
}

test "boats that are level in every race share a rank, and the next rank is skipped" {
  fleet = [boat([3, 3]), boat([1.5, 1.5]), boat([1.5, 1.5])]
  expect fleet[1].rank_in(fleet) == Place { position: 1, sharing: 2 }
  expect fleet[0].rank_in(fleet) == Place { position: 3, sharing: 1 }
}
