import stepwatch { Settings }
import ./helpers { at_rest, feed, response_to, usual }

test "a step is measured the same way up and down" {
  sign = each(1.0, -1.0)
  values = [0.0, 9.0, 10.0, 50.0, 89.0, 90.0, 125.0, 110.0, 101.0, 99.0, 100.0, 99.5]
  response = response_to(sign * 100.0, values.map(value => sign * value))
  expect response.delay == 2s
  expect response.rise_time == 3s
  expect response.overshoot == 0.25
  expect response.settling_time() == 8s
  expect response.leftover_error == sign * -0.5
}

test "a value that jumps with the target takes no time" {
  response = response_to(100.0, [100.0; 4])
  expect response.delay == 0s and response.rise_time == 0s and response.overshoot == 0.0
}

test "a value that goes the wrong way hasn't started to rise" {
  response = response_to(100.0, [-50.0; 11])
  expect response.delay is none and response.rise_time is none and response.overshoot == 0.0
  expect response.leftover_error == -150.0
}

test "a value that settles short of 90% has no rise time" {
  response = response_to(10.0, [0.0, 8.0, 8.0, 8.0, 8.0])
  expect response.outcome == :settled(1s) and response.delay == 1s and response.rise_time is none
}

test "a step that interrupts another is measured from where the value was" {
  var watcher = at_rest()
  _ = feed(edit watcher, 98.0, [0.0, 20.0])
  _ = feed(edit watcher, 100.0, [27.0, 28.0, 91.0, 92.0, 120.0])
  response = watcher.current else panic("no response")
  expect response.delay == 1s and response.rise_time == 2s and response.overshoot == 0.25
}

test "a value that's already at or past the new target has no approach to measure" {
  var watcher = at_rest()
  start = each(20.0, 50.0, 52.0)
  _ = feed(edit watcher, 100.0, [start])
  [_, response] = feed(edit watcher, 50.0, [30.0, 50.0, 50.0, 50.0, 50.0]) else {
    panic("two responses should have ended")
  }

  expect response.step.direction() == :down and response.outcome == :settled(1s)
  expect response.delay is none and response.rise_time is none and response.overshoot is none
}

test "the largest overshoot of the smallest step is still a number" {
  settings = Settings { ..usual, step_threshold: 1e-100, tolerance: 0.0 }
  overshoot = response_to(2e-100, [1e100; 11], settings).overshoot else panic("no overshoot")
  expect overshoot.is_near(5e199, 1e185)
}
