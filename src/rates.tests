const minute = Gaps.new(5, 60.0)

test "a rate spans the window, or as much of it as there is" {
  (time, values) = ([0.0, 1.0, 2.0, 3.0, 4.0], [0.0, 0.0, 0.0, 6.0, 12.0])
  expect rates(time, values, [0, 1, 2, 3, 4], 1.0, minute) == [0.0, 0.0, 3.0, 6.0, 6.0]
  expect rates(time, values, [0, 1, 2, 3, 4], 4.0, minute) == [0.0, 2.0, 3.0, 4.0, 6.0]
}

test "a rate skips the samples that aren't listed" {
  expect rates([0.0, 1.0, 2.0], [0.0, F64.nan(), 4.0], [0, 2], 1.0, minute) == [2.0, 2.0]
}

test "a rate doesn't reach across a gap" {
  (time, values) = ([0.0, 1.0, 100.0, 200.0, 201.0], [0.0, 1.0, 50.0, 7.0, 5.0])
  expect rates(time, values, [0, 1, 2, 3, 4], 2.0, minute) == [1.0, 1.0, 0.0, -2.0, -2.0]
}

test "noise between two isolated samples isn't taken for a rapid change" {
  expect rates([0.0, 0.001], [10.0, 10.002], [0, 1], 0.5, minute) == [0.0, 0.0]
}

test "a rate doesn't reach across a jump, even at a sample that isn't listed" {
  (time, values) = ([0.0, 1.0, 2.0, 3.0, 4.0], [0.0, 1.0, 50.0, 7.0, 5.0])
  expect rates(time, values, [0, 1, 3, 4], 2.0, minute.and_before([2])) == [1.0, 1.0, -2.0, -2.0]
}
