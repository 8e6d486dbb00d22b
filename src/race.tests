fn points_for(times: [Int]) -> List<Points> { places(times).map(place => place.points()) }

test "boats that are level share the points of their places" {
  expect points_for([30, 10, 20]) == [3.0, 1.0, 2.0]
  expect points_for([20, 10, 20, 30]) == [2.5, 1.0, 2.5, 4.0]
  expect points_for([10, 10, 10, 30]) == [2.0, 2.0, 2.0, 4.0]
  expect points_for([]).is_empty()
}

test "ties neither add points to a race nor take any away" (times: List<u8>) {
  total = points_for(times.map(time => Int(time % 4))).sum(points => points.units)
  expect total == 10 * times.size * (times.size + 1) / 2
}
