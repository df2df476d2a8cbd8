import stepwatch { Settings }
import ./helpers { at_rest, feed, response_to, sample, second, usual }

test "a response settles once it has held the band, and is dated from its entry" {
  response = response_to(100.0, [0.0, 50.0, 98.0, 102.0, 100.0, 100.0])
  expect response.outcome == :settled(2s)
  expect response.settling_time() == 2s and not response.is_unfinished()
}

test "leaving the band starts the hold again" {
  stray = each(97.9, 102.1)
  response = response_to(100.0, [0.0, 100.0, 100.0, 100.0, stray, 100.0, 100.0, 100.0, 100.0])
  expect response.outcome == :settled(5s)
}

test "a response can be read while it's in progress" {
  var watcher = at_rest()
  _ = feed(edit watcher, 100.0, [0.0, 99.0, 100.0])
  response = watcher.current else panic("no response")
  expect response.outcome == :in_progress and response.is_unfinished()
  expect response.in_band_since == second(1) and response.settling_time() is none
}

test "another step interrupts a response, even one that was about to settle" {
  var watcher = at_rest()
  _ = feed(edit watcher, 100.0, [0.0, 100.0, 100.0, 100.0])
  response = watcher.observe(sample(4, 50.0, 100.0)) else panic("no response")
  expect response.outcome == :interrupted and response.is_unfinished()
  expect response.settling_time() is none
  expect watcher.current?.step.to == 50.0
}

test "a response that's outside the band at the timeout has timed out" {
  response = response_to(100.0, [90.0; 11])
  expect response.outcome == :timed_out and response.settling_time() is none
}

test "a value that enters at the timeout may finish its hold, but gets no second try" {
  approach = List.filled(10, 90.0)
  expect response_to(100.0, approach + List.filled(4, 100.0)).outcome == :settled(10s)
  expect response_to(100.0, approach + List.filled(2, 100.0) + [90.0]).outcome == :timed_out
}

test "a sample outside the band at the timeout is final, even if the next one shares its time" {
  var watcher = at_rest()
  _ = feed(edit watcher, 100.0, [90.0; 10])
  expect watcher.observe(sample(10, 100.0, 90.0))?.outcome == :timed_out
  expect watcher.observe(sample(10, 100.0, 100.0)) is none and watcher.current is none
}

test "a value that entered in time is interrupted by a step during its hold, after the timeout" {
  var watcher = at_rest()
  _ = feed(edit watcher, 100.0, List.filled(10, 90.0) + [100.0])
  expect watcher.observe(sample(each(11, 60), 50.0, 100.0))?.outcome == :interrupted
  expect watcher.up.timed_out == 0 and watcher.findings().is_empty()
}

test "a response that ran out of time during a silence has timed out, whatever comes next" {
  var watcher = at_rest()
  watcher.observe(sample(0, 100.0, 0.0))
  expect watcher.observe(sample(60, each(100.0, 50.0), 100.0))?.outcome == :timed_out
}

test "the band is the wider of the two tolerances" {
  settings = Settings { ..usual, relative_tolerance: 0.05 }
  expect response_to(100.0, [95.0; 4], settings).outcome == :settled(0s)
  expect response_to(10.0, [8.0; 4], settings).band == 2.0
}

test "the band follows a target that drifts" {
  var watcher = at_rest()
  for n in 0..3 { watcher.observe(sample(n, 100.0 + F64(n), 102.0 + F64(n))) }
  expect watcher.observe(sample(3, 103.0, 105.0))?.outcome == :settled(0s)
}
