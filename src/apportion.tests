test "points that divide evenly are in exact proportion" {
  expect apportion(60, [100, 200, 300]) == [10, 20, 30]
  expect apportion(0, [1, 2]) == [0, 0]
}

test "a point left over goes to the share that rounding cost most" {
  expect apportion(10, [1, 2, 4]) == [1, 3, 6]
}

test "a tie goes to the earlier share, but never to a weight of zero" {
  expect apportion(2, [0, 5, 5, 5]) == [0, 1, 1, 0]
}

test "the largest numbers don't overflow" {
  most = Int.max_value()
  expect apportion(most, [most - 1, 1]) == [most - 1, 1]
}
