// Checks the measures against textbook systems, and the findings against what must and can't be
// faults.
import math { pi }
import random
import stepwatch { Response, Sample, Settings, Watcher }
import ./generators { random_limits, random_settings, tick }
import ./helpers { at_rest, sample, usual }

const two_percent = Settings {
  step_threshold: 0.1,
  tolerance: 0.0,
  relative_tolerance: 0.02,
  hold: 10s,
  timeout: 60s,
}

// Samples the response to a step from 0 to 1 each millisecond.
fn response_of(curve: fn(F64) -> F64) -> Response {
  var watcher = at_rest(two_percent)
  for ms in 0..=70_000 {
    next = Sample { at: Moment.from_ms(ms), target: 1.0, value: curve(F64(ms) / 1000.0) }
    if watcher.observe(next) is some(response) { return response }
  }

  panic("the response never ended")
}

fn is_within_a_sample(time: Duration?, seconds: F64) -> Bool {
  time is some(measured) and measured.float_seconds().is_near(seconds, 0.001)
}

test "a lag of 2s after a dead time of 1s has the textbook's times" {
  response = response_of(t => if t < 1.0 { 0.0 } else { 1.0 - (-(t - 1.0) / 2.0).exp() })
  expect is_within_a_sample(response.delay, 1.0 - 2.0 * 0.9.ln())
  expect is_within_a_sample(response.rise_time, 2.0 * 9.0.ln())
  expect is_within_a_sample(response.settling_time(), 1.0 + 2.0 * 50.0.ln())
  expect response.overshoot == 0.0
}

test "a spring with a damping ratio of 0.5 has the textbook's overshoot and settling time" {
  frequency = 0.75.sqrt()
  response = response_of(t => 1.0 - (-0.5 * t).exp() * (frequency * t + pi / 3.0).sin() / frequency)
  expect response.overshoot?.is_near((-0.5 * pi / frequency).exp(), 1e-6) == true

  // It first enters the band at 2.35s, and then leaves it twice.
  expect is_within_a_sample(response.settling_time(), 8.0765)
}

fn is_hunting(watcher: Watcher) -> Bool { watcher.findings().any(it => it is :hunting(_)) }

test "a still value is never hunting, whatever the target does" (seed: Int) {
  var rng = random.new(seed)
  var watcher = at_rest(Settings { ..usual, step_threshold: 6.0, hunting_swings: 2 })
  value = F64(rng.between(-3, 3))
  for at in 0..200 {
    watcher.observe(sample(at, F64(rng.between(-4, 4)), value))
    expect not is_hunting(watcher)
  }
}

// The target wanders, over a range that may be narrower or wider than the band, but never steps.
fn wandering_targets(edit rng: random.Rng) -> List<F64> {
  reach = rng.between(1, 16)
  List.filled_by(200, _ => F64(rng.between(-reach, reach)) / 4.0)
}

const no_steps = Settings { ..usual, step_threshold: 100.0 }

test "a value that moves by no more than the tolerance is never hunting" (seed: Int) {
  var rng = random.new(seed), watcher = Watcher.new(Settings { ..no_steps, hunting_swings: 2 })
  lowest = rng.between(-8, 0)
  for at, target in wandering_targets(edit rng) {
    watcher.observe(sample(at, target, F64(lowest + rng.between(0, 8)) / 4.0))
    expect not is_hunting(watcher)
  }
}

// It goes on moving for that long after the target stops, which is too short for so many swings.
test "a value that copies the target a few samples late is never hunting" (seed: Int) {
  lag = each(1..=no_steps.hunting_swings)
  var rng = random.new(seed), watcher = Watcher.new(no_steps)
  targets = wandering_targets(edit rng)
  for at in lag..targets.size {
    watcher.observe(sample(at, targets[at], targets[at - lag]))
    expect not is_hunting(watcher)
  }
}

// The value does anything at all inside the band, and then keeps within the tolerance.
test "ringing inside a step's band that's over by the timeout is never hunting" (seed: Int) {
  var rng = random.new(seed)
  var watcher = at_rest(Settings { ..usual, relative_tolerance: 0.125, hunting_swings: 2 })
  band = rng.between(2, 20)
  target = [-8, 8][rng.below(2)] * band
  for at in 0..30 {
    reach = if at * 1s < usual.timeout { band } else { 2 }
    watcher.observe(sample(at, F64(target), F64(target + rng.between(-reach, reach))))
    expect not is_hunting(watcher)
  }
}

test "a value that follows every step in one sample is never at fault" (targets: List<i16>) {
  var watcher = at_rest(Settings { ..usual, window: 1, sluggish_margin: 1s }), value = 0.0, at = 0
  for target in targets {
    for _ in 0..2 + Int(target).abs() % 20 {
      watcher.observe(sample(at, F64(target), value))
      expect watcher.findings().is_empty()
      value = F64(target)
      at += 1
    }
  }
}

// The steps come at any pace, and every target is further from the value than the widest band.
test "a dead value that's far from its targets is reported within two timeouts" (seed: Int) {
  var rng = random.new(seed), now = Moment.epoch(), target = 100
  var settings = Settings { ..random_settings(edit rng), longest_silence: none }
  if each(false, true) { settings.size_limits = random_limits(edit rng) }
  step_chance = [0.05, 0.3, 1.0][rng.below(3)]
  var watcher = Watcher.new(settings), first_step: Moment? = none
  for _ in 0..100 {
    watcher.observe(Sample { at: now, target: F64(target), value: 0.0 })
    first_step = first_step else watcher.current?.step.at
    if first_step is some(start) and now - start >= 2 * settings.timeout {
      expect not watcher.findings().is_empty()
    }

    now += rng.below(3) * tick
    if rng.chance(step_chance) { target = rng.between(80, 120) }
  }
}

// It takes as long as its way is, and no way in a class is over 1.5 times another.
test "a sound system with a top speed is never at fault, in classes that are narrow enough" (
  seed: Int,
) {
  var rng = random.new(seed), value = 0.0, at = 0
  var watcher = at_rest(Settings {
    ..usual,
    tolerance: 0.0,
    timeout: 60s,
    window: rng.between(1, 3),
    sluggish_margin: 1s,
    size_limits: [3.0, 6.0, 10.0, 16.0, 25.0],
  })

  for _ in 0..40 {
    target = value + F64([-1, 1][rng.below(2)] * rng.between(2, 39))
    for _ in 0..45 {
      watcher.observe(sample(at, target, value))
      expect watcher.findings().is_empty()
      value += (target - value).clamp(-1.0, 1.0)
      at += 1
    }
  }
}
