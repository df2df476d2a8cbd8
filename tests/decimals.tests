// Readings and settings are decimals, such as 20.7 and 0.3, which a float can't hold exactly.
import stepwatch { Settings, Watcher }
import ./helpers { at_rest, feed, response_to, sample, usual }

const tenths = Settings { ..usual, step_threshold: 0.1, tolerance: 0.3 }

test "a value on the band's edge settles, and leaves no error" {
  (target, value) = each((21.0, 20.7), (22.0, 22.3), (-21.0, -20.7))
  var watcher = at_rest(tenths)
  expect feed(edit watcher, target, List.filled(11, value))[0].outcome == :settled(0s)
  expect watcher.findings().is_empty()
}

test "a value on the edge of a band that a large step widened settles" {
  settings = Settings { ..usual, relative_tolerance: 0.29 }
  expect response_to(100.0, [71.0; 4], settings).outcome == :settled(0s)
}

test "a value that goes from edge to edge isn't hunting" {
  var watcher = Watcher.new(tenths)
  for _ in 0..5 { _ = feed(edit watcher, 21.0, [20.7, 21.3]) }
  expect watcher.findings().is_empty()
}

test "a ramp that moves by just the threshold has no steps" {
  var watcher = Watcher.new(tenths)
  for n in 160..=210 { watcher.observe(sample(n, F64(n) / 10.0, F64(n) / 10.0)) }
  expect watcher.up.steps == 0
}

test "a value that has gone just 90% of its way has risen" {
  var watcher = Watcher.new(tenths)
  _ = feed(edit watcher, 20.0, [20.0])
  response = feed(edit watcher, 21.0, [20.0, 20.1, 20.9, 20.9, 20.9, 20.9])[0]
  expect response.delay == 1s and response.rise_time == 1s
}
