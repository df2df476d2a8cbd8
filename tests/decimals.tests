// Readings and settings are decimals, such as 20.7 and 0.3, which a float can't hold exactly.
import random
import stepwatch { Finding, Response, Sample, Settings, Watcher }
import ./generators { ailing_stream, random_limits, random_settings }
import ./helpers { at_rest, feed, kind_of, response_to, sample, usual }

const tenths = Settings { ..usual, step_threshold: 0.1, tolerance: 0.3 }

test "a value on the band's edge settles, and leaves no error" {
  (target, value) = each((21.0, 20.7), (22.0, 22.3), (-21.0, -20.7))
  var watcher = at_rest(tenths)
  expect feed(edit watcher, target, List.filled(11, value))[0].outcome == :settled(0s)
  expect watcher.findings().is_empty()
}

test "a value on the edge of a band that a large step widened settles" {
  settings = Settings { ..usual, relative_tolerance: 0.29 }
  expect response_to(100.0, [71.0; 4], settings).outcome == :settled(0s)
}

test "a value that goes from edge to edge isn't hunting" {
  var watcher = Watcher.new(tenths)
  for _ in 0..5 { _ = feed(edit watcher, 21.0, [20.7, 21.3]) }
  expect watcher.findings().is_empty()
}

test "a ramp that moves by just the threshold has no steps" {
  var watcher = Watcher.new(tenths)
  for n in 160..=210 { watcher.observe(sample(n, F64(n) / 10.0, F64(n) / 10.0)) }
  expect watcher.up.steps == 0
}

test "a value that has gone just 90% of its way has risen" {
  var watcher = Watcher.new(tenths)
  _ = feed(edit watcher, 20.0, [20.0])
  response = feed(edit watcher, 21.0, [20.0, 20.1, 20.9, 20.9, 20.9, 20.9])[0]
  expect response.delay == 1s and response.rise_time == 1s
}

// These two give all that doesn't depend on the units.
fn describe(response: Response) -> Text {
  times = [response.delay, response.rise_time].map(time => time?.ms() else -1)
  "{response.step.direction()} in class {response.size_class.index} from {response.step.at}: "
    + "{response.outcome} after {response.elapsed}, {times}, "
    + "has overshoot: {response.overshoot is not none}"
}

fn describe_finding(finding: Finding) -> Text {
  match finding {
    :sluggish(details) => "{kind_of(finding)} in class {details.size_class()?.index else -1}: "
      + ("{details}".cut(':').1 else "")
    :leftover_error(details) => "{kind_of(finding)} since {details.since}"
    :hunting(details) => "{details.swings} swings since {details.since}"
    :stuck(details) => "{details}"
  }
}

// The models check streams of whole numbers, where nothing rounds and ties with each limit are
// common. So the same stream in other units has a known answer, at its limits and just past them.
fn expect_same_in_other_units(seed: Int, has_limits: Bool) {
  var rng = random.new(seed)
  var settings = random_settings(edit rng)
  if has_limits { settings.size_limits = random_limits(edit rng) }
  unit = F64(10.pow(rng.between(1, 6)))
  furthest = 10.pow(rng.between(0, 13))
  zero = F64(rng.between(-furthest, furthest))

  var whole = Watcher.new(settings)
  var decimal = Watcher.new(Settings {
    ..settings,
    step_threshold: settings.step_threshold / unit,
    tolerance: settings.tolerance / unit,
    size_limits: settings.size_limits.map(limit => limit / unit),
  })

  for next in ailing_stream(edit rng) {
    target = (zero + next.target) / unit
    ended = decimal.observe(Sample { at: next.at, target, value: (zero + next.value) / unit })
    expect ended.map(describe) == whole.observe(next).map(describe)
    expect decimal.current.map(describe) == whole.current.map(describe)
    expect decimal.findings().map(describe_finding) == whole.findings().map(describe_finding)
  }
}

test "a stream is graded the same in any decimal unit, and from any zero" {
  has_limits = each(false, true)
  for seed in 0..1000 { expect_same_in_other_units(seed, has_limits) }
}

test "any ailing stream is graded the same in other units" (seed: Int) {
  expect_same_in_other_units(seed, each(false, true))
}
