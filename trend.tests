test "an empty trend has no means" {
  trend = Trend.new(3)
  expect trend.mean() is none and trend.recent() is none and trend.baseline is none
}

test "the baseline waits for a full window, and then stays while the rest moves on" {
  var trend = Trend.new(3)
  for measurement in [1.0, 2.0] { trend.add(measurement) }
  expect trend.baseline is none and trend.recent() == 1.5

  for measurement in [3.0, 4.0, 5.0, 9.0] { trend.add(measurement) }
  expect trend.baseline == 2.0 and trend.recent() == 6.0 and trend.mean() == 4.0
  expect trend.count == 6 and trend.latest == Deque.of([4.0, 5.0, 9.0])
}

test "a huge measurement leaves no trace in the recent mean once it has gone" {
  var trend = Trend.new(2)
  for measurement in [1e100, 1.0, 2.0] { trend.add(measurement) }
  expect trend.recent() == 1.5
}
