import stepwatch { Sample, Settings, Watcher }
import ./helpers { at_rest, feed, minute, reading, report, sample, thermostat, timing_out, usual }

const with_longest_silence = Settings { ..thermostat, longest_silence: 5m }

// Returns a watcher that's a minute into the response to a step from 16 to 21.
fn warming_up(settings: Settings) -> Watcher {
  var watcher = Watcher.new(settings)
  watcher.observe(reading(0, 16.0, 16.0))
  watcher.observe(reading(1, 21.0, 16.0))
  watcher.observe(reading(2, 21.0, 17.0))
  watcher
}

test "an outage interrupts a response, as it was measured before the outage" {
  var watcher = warming_up(with_longest_silence)
  response = watcher.observe(reading(602, 21.0, 21.0)) else panic("no response")
  expect response.outcome == :interrupted and response.elapsed == 60s
  expect response.delay == 60s and response.rise_time is none
  expect watcher.up.steps == 1 and watcher.up.interrupted == 1 and watcher.current is none
  expect watcher.up.delay.mean() == 60.0 and watcher.up.rise_time.count == 0
  expect watcher.findings().is_empty()
}

test "with no longest silence, an outage times a response out" {
  var watcher = warming_up(thermostat)
  response = watcher.observe(reading(602, 21.0, 21.0)) else panic("no response")
  expect response.outcome == :timed_out and response.rise_time == 10h
}

test "a jump in the target is a step after the longest silence, but not after a longer one" {
  (at, steps) = each((5, 1), (6, 0))
  var watcher = Watcher.new(with_longest_silence)
  watcher.observe(reading(0, 16.0, 16.0))
  watcher.observe(reading(at, 21.0, 16.0))
  expect watcher.up.steps == steps and watcher.up.in_progress == steps
}

test "a refused sample neither makes a break nor ends a silence" {
  var watcher = warming_up(with_longest_silence)
  expect watcher.observe(reading(602, 21.0, F64.nan())) fails :bad_value
  expect watcher.observe(reading(7, 21.0, 18.0)) is none and watcher.current is not none

  expect watcher.observe(reading(10, F64.nan(), 19.0)) fails :bad_target
  expect watcher.observe(reading(13, 21.0, 19.0))?.outcome == :interrupted
}

test "the least wait beyond the longest silence is a break" {
  var watcher = warming_up(with_longest_silence)
  late = Sample { at: minute(7) + 1us, target: 21.0, value: 18.0 }
  expect watcher.observe(late)?.outcome == :interrupted
}

test "a declared break lets the stream go on after a sample that was dated in the future" {
  var watcher = Watcher.new(thermostat)
  watcher.observe(reading(0, 16.0, 16.0))
  watcher.observe(reading(1_000_000, 16.0, 16.0))
  expect watcher.observe(reading(1, 16.0, 16.0)) fails :out_of_order(minute(1_000_000))
  expect watcher.declare_break() is none

  watcher.observe(reading(2, 16.0, 16.0))
  watcher.observe(reading(3, 21.0, 16.0))
  response = watcher.declare_break() else panic("no response")
  expect response.outcome == :interrupted and response.elapsed == 0s
  expect watcher.up.steps == 1 and watcher.up.interrupted == 1 and watcher.up.in_progress == 0

  expect watcher.declare_break() is none and watcher.current is none
  expect watcher.up.steps == 1 and watcher.up.interrupted == 1 and watcher.up.in_progress == 0
  expect watcher.down.steps == 0
}

test "a break may come before the first sample" {
  var watcher = Watcher.new(thermostat)
  expect watcher.declare_break() is none and watcher.findings().is_empty()
  expect watcher.observe(reading(0, 21.0, 16.0)) is none and watcher.up.steps == 0
}

test "a break keeps the baselines and sluggishness, and starts the other findings afresh" {
  var watcher = at_rest(Settings { ..usual, window: 1, longest_silence: 5s })
  _ = feed(edit watcher, 100.0, [0.0, 100.0, 100.0, 100.0, 100.0])
  for target in [50.0, 40.0] { _ = feed(edit watcher, target, [100.0; 5]) }
  _ = feed(edit watcher, 30.0, [100.0; 11])
  expect watcher.findings()[..] is [:sluggish(_), :leftover_error(_), :stuck(_)]

  if each(true, false) { watcher.declare_break() }
  watcher.observe(sample(60, 30.0, 100.0))
  expect report(watcher) == [timing_out(:down)]
  expect watcher.up.settling_time.baseline == 1.0
}
