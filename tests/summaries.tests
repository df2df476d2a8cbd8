import ./helpers { at_rest, counts, feed }

test "each step is counted once, in its own direction" {
  var watcher = at_rest()
  _ = feed(edit watcher, 100.0, [100.0; 20])
  _ = feed(edit watcher, 50.0, [100.0; 20])
  _ = feed(edit watcher, 80.0, [60.0])
  _ = feed(edit watcher, 90.0, [60.0])
  expect counts(watcher.up) == [3, 1, 1, 0, 1]
  expect counts(watcher.down) == [1, 0, 0, 1, 0]
}

test "upward and downward steps are averaged apart" {
  var watcher = at_rest()
  _ = feed(edit watcher, 100.0, [0.0, 50.0, 100.0, 100.0, 100.0, 100.0])
  _ = feed(edit watcher, 0.0, [100.0, 100.0, 100.0, 50.0, 50.0, -25.0, 1.0, 1.0, 1.0, 1.0])
  _ = feed(edit watcher, 100.0, [1.0, 1.0, 50.0, 50.0, 99.0, 99.0, 99.0, 99.0])

  expect watcher.up.delay.mean() == 1.5 and watcher.down.delay.mean() == 3.0
  expect watcher.up.rise_time.mean() == 1.5 and watcher.down.rise_time.mean() == 2.0
  expect watcher.up.settling_time.mean() == 3.0 and watcher.down.settling_time.mean() == 6.0
  expect watcher.up.overshoot.mean() == 0.0 and watcher.down.overshoot.mean() == 0.25
  expect watcher.up.leftover_error.mean() == -0.5 and watcher.down.leftover_error.mean() == 1.0
}

test "an interrupted response adds only the delay and rise time that it completed" {
  var watcher = at_rest()
  _ = feed(edit watcher, 100.0, [0.0, 50.0, 120.0, 100.0, 100.0])
  _ = feed(edit watcher, 0.0, [100.0])
  up = watcher.up
  expect up.delay.mean() == 1.0 and up.rise_time.mean() == 1.0
  expect up.settling_time.count == 0 and up.overshoot.count == 0 and up.leftover_error.count == 0
}

test "a response that timed out adds its error, and no settling time" {
  var watcher = at_rest()
  _ = feed(edit watcher, 100.0, [80.0; 11])
  expect watcher.up.leftover_error.mean() == -20.0 and watcher.up.settling_time.count == 0
}
