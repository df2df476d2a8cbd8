import random
import stepwatch { Hunting, Sample, Settings, Watcher }
import ./helpers { at_rest, feed, minute, reading, report, sample, second, thermostat, usual }

fn hunting(watcher: Watcher) -> Hunting? {
  for finding in watcher.findings() {
    if finding is :hunting(details) { return details }
  }

  none
}

// Values that start above the center, and change sides after each `half_period` of them.
fn square_wave(center: F64, amplitude: F64, size: Size, half_period: Int = 1) -> List<F64> {
  List.filled_by(size, n => if n / half_period % 2 == 0 {
    center + amplitude
  } else {
    center - amplitude
  })
}

test "four swings around a still target are hunting" {
  var watcher = at_rest()
  _ = feed(edit watcher, 0.0, [9.0, 0.0, -3.0, -4.5, 3.0, 0.0, -3.0, 0.0])
  expect watcher.findings().is_empty()

  _ = feed(edit watcher, 0.0, [3.0])
  expect hunting(watcher) == Hunting { swings: 4, since: second(2), amplitude: 4.5, period: 4s }
  expect report(watcher) == ["hunting: 4 swings of up to 4.5, with a period of 4s"]
}

test "noise within the tolerance, or swings on one side, aren't hunting" {
  var watcher = at_rest()
  _ = feed(edit watcher, 0.0, each(square_wave(0.0, 2.0, 40), square_wave(4.0, 6.0, 40)))
  expect hunting(watcher) is none
}

test "ringing after a step is hunting only once it outlasts the response" {
  var watcher = at_rest()
  _ = feed(edit watcher, 100.0, square_wave(100.0, 10.0, 14))
  expect hunting(watcher) is none
  _ = feed(edit watcher, 100.0, [110.0])
  expect hunting(watcher)?.swings == 4
}

test "hunting ends with a step, or when the swings stop" {
  var watcher = at_rest()
  _ = feed(edit watcher, 0.0, square_wave(0.0, 5.0, 5) + List.filled(10, 0.0))
  expect hunting(watcher) is not none
  _ = feed(edit watcher, each(0.0, 1.5), [0.0])
  expect hunting(watcher) is none
}

test "a declared break ends hunting at once, and the swings are then counted afresh" {
  var watcher = Watcher.new(thermostat)
  for at, value in square_wave(20.0, 1.0, 10) {
    watcher.observe(reading(at, 20.0, value))
    expect (hunting(watcher) is not none) == (at is 4 | 9)
    if at == 4 {
      watcher.declare_break()
      expect watcher.findings() == [] and watcher.latest is none
    }
  }

  expect hunting(watcher)?.swings == 4 and hunting(watcher)?.since == minute(6)
}

test "a still value isn't hunting when the target weaves around it without a step" {
  var watcher = at_rest(Settings { ..usual, step_threshold: 10.0 })
  for n, target in square_wave(0.0, 3.0, 40) { watcher.observe(sample(n, target, 0.0)) }
  expect watcher.up.steps == 0 and hunting(watcher) is none
}

test "a value that barely stirs isn't hunting when the target weaves a tolerance each way" {
  weave = [0.0, 1.0, 2.0, 1.0, 0.0, -1.0, -2.0, -1.0]
  var watcher = at_rest()
  for n, value in square_wave(0.0, -0.01, 40, half_period: 4) {
    watcher.observe(sample(n, weave[n % 8], value))
    expect hunting(watcher) is none
  }
}

test "jitter in the target doesn't hide hunting" {
  var watcher = at_rest()
  for n, value in square_wave(0.0, 5.0, 5) { watcher.observe(sample(n, F64(n % 3) / 10.0, value)) }
  expect hunting(watcher)?.swings == 4
}

test "a target may jitter by the tolerance in all, and no more" {
  (jitter, swings) = each((1.0, some(4)), (1.25, none))
  var watcher = at_rest(Settings { ..usual, step_threshold: 10.0 })
  for n, target in square_wave(0.0, jitter, 5) { watcher.observe(sample(n, target, target * 9.0)) }
  expect hunting(watcher)?.swings == swings
}

test "swings that are slower than the timeout need a longer gap" {
  slow = square_wave(0.0, 5.0, 61, half_period: 15)
  var watcher = at_rest(), patient = at_rest(Settings { ..usual, swing_gap: 15s })
  _ = feed(edit watcher, 0.0, slow)
  _ = feed(edit patient, 0.0, slow)
  expect hunting(watcher) is none
  expect hunting(patient)?.period == 30s
}

test "the first swing of a run may take longer than the gap" {
  var watcher = at_rest()
  _ = feed(edit watcher, 0.0, [-5.0] + List.filled(30, 0.0) + square_wave(0.0, 5.0, 4))
  expect hunting(watcher) == Hunting { swings: 4, since: second(31), amplitude: 5.0, period: 2s }
}

test "the settings say how many swings are hunting" {
  hunting_swings = each(2, 7)
  var watcher = at_rest(Settings { ..usual, hunting_swings })
  _ = feed(edit watcher, 0.0, square_wave(0.0, 5.0, hunting_swings))
  expect hunting(watcher) is none
  _ = feed(edit watcher, 0.0, [if hunting_swings == 2 { 5.0 } else { -5.0 }])
  expect hunting(watcher)?.swings == hunting_swings
}

test "a target that creeps further than the tolerance starts the count again" {
  var watcher = at_rest()
  for n, error in square_wave(0.0, 5.0, 5) {
    watcher.observe(sample(n, F64(n) / 2.0, F64(n) / 2.0 + error))
  }

  expect hunting(watcher)?.swings == 4
  watcher.observe(sample(5, 2.5, -2.5))
  expect watcher.up.steps == 0 and hunting(watcher) is none
}

test "the amplitude is rounded in a message" {
  var watcher = at_rest()
  _ = feed(edit watcher, 0.0, square_wave(0.0, 10.0 / 3.0, 5))
  expect report(watcher) == ["hunting: 4 swings of up to 3.33, with a period of 2s"]
}

// Returns a watcher that has just seen a step from 0 to 100 at minute 1, whose band is 10.
fn after_large_step() -> Watcher {
  var watcher = Watcher.new(Settings { ..thermostat, relative_tolerance: 0.1 })
  watcher.observe(reading(0, 0.0, 0.0))
  watcher.observe(reading(1, 100.0, 0.0))
  watcher
}

test "ringing that's dying away inside a large step's band isn't hunting" {
  var watcher = after_large_step()
  for n, value in [109.0, 92.0, 107.0, 94.0, 105.0, 96.0, 103.0, 98.0, 101.0, 100.0] {
    watcher.observe(reading(2 + n, 100.0, value))
    expect watcher.findings() == []
  }

  expect watcher.up.settling_time.mean() == 60.0
}

test "swings inside a large step's band count from the timeout on" {
  var watcher = after_large_step()
  for n, value in square_wave(100.0, 5.0, 33) {
    watcher.observe(reading(2 + n, 100.0, value))
    expect watcher.findings() == []
  }

  watcher.observe(reading(35, 100.0, 95.0))
  expect hunting(watcher) == Hunting { swings: 4, since: minute(32), amplitude: 5.0, period: 2m }
}

test "swings beyond a large step's band count before the timeout" {
  var watcher = after_large_step()
  for n, value in List.filled(3, 100.0) + square_wave(100.0, 11.0, 5) {
    watcher.observe(reading(2 + n, 100.0, value))
  }

  expect hunting(watcher) == Hunting { swings: 4, since: minute(6), amplitude: 11.0, period: 2m }
}

test "a large step's band outlasts a drift in the target, but not a break" {
  is_broken = each(false, true)
  var watcher = after_large_step()
  for n in 0..6 { watcher.observe(reading(2 + n, 100.0 + F64(n) / 4.0, 100.0)) }
  if is_broken { watcher.declare_break() }
  for n, value in square_wave(101.25, 5.0, 5) { watcher.observe(reading(8 + n, 101.25, value)) }
  expect hunting(watcher)?.swings == if is_broken { 4 } else { none }
}

test "a room that heats faster than it cools is reported with its real period" {
  var watcher = Watcher.new(thermostat)
  for at in 0..200 {
    phase = F64(at % 18)
    watcher.observe(reading(at, 20.0, min(19.0 + phase, 21.0 - 0.125 * (phase - 2.0))))
    expect hunting(watcher)?.period == if at < 33 { none } else { 1080s }
    if at == 33 { expect hunting(watcher)?.swings == 4 }
  }
}

test "two swings have no period" {
  var watcher = Watcher.new(Settings { ..thermostat, hunting_swings: 2 })
  for at in 0..100 {
    watcher.observe(reading(at, 20.0, if at % 20 < 2 { 22.0 } else { 18.0 }))
    if at == 20 { expect report(watcher) == ["hunting: 2 swings of up to 2"] }
    expect hunting(watcher)?.period == if at < 22 { none } else { 1200s }
  }
}

test "the period is the mean of the whole cycles since the first swing" {
  var watcher = Watcher.new(thermostat)
  for n, at in [0, 1, 2, 5, 9] { watcher.observe(reading(at, 20.0, [21.0, 19.0][n % 2])) }
  expect hunting(watcher)?.period == 240s
  watcher.observe(reading(11, 20.0, 19.0))
  expect hunting(watcher)?.period == 300s
}

test "the period is rounded down to a microsecond" {
  var watcher = Watcher.new(thermostat)
  for at, value in square_wave(20.0, 1.0, 15) { watcher.observe(reading(at, 20.0, value)) }
  watcher.observe(reading(16, 20.0, 19.0))
  expect report(watcher) == ["hunting: 15 swings of up to 1, with a period of 128.571428s"]
}

test "swings that repeat exactly have that period, however a cycle is split" (seed: Int) {
  var rng = random.new(seed)
  hunting_swings = rng.between(2, 8)
  var watcher = Watcher.new(Settings { ..usual, hunting_swings })
  longest = 10.pow(rng.between(0, 7))
  there = rng.between(0, longest) * 1us
  cycle = there + rng.between(0, longest) * 1us
  var value = [-5.0, 5.0][rng.below(2)]
  watcher.observe(sample(-rng.below(100), 0.0, value))
  for n in 0..20 {
    value = -value
    watcher.observe(Sample { at: second(0) + n / 2 * cycle + n % 2 * there, target: 0.0, value })
    expect hunting(watcher)?.period == if n + 1 < max(hunting_swings, 3) { none } else { cycle }
  }
}
