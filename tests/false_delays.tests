// A value can seem to answer a step before it really does.
import random
import stepwatch { Direction, Response, Sample, Settings, Watcher }
import ./generators { random_limits }
import ./heated_room { Room }
import ./helpers { counts, reading, report, thermostat }

const with_margin = Settings { ..thermostat, sluggish_margin: 1m }

// Each of the two targets for 20 minutes, this many times.
fn by_turns(first: F64, second: F64, times: Size) -> List<F64> {
  List.filled_by(40 * times, n => if n % 40 < 20 { first } else { second })
}

// A sample each minute, whose value is the target of `lag` minutes earlier, or else the first one.
fn lagging(targets: [F64], lag: Size) -> List<Sample> {
  List.filled_by(targets.size, at => reading(at, targets[at], targets[max(at - lag, 0)]))
}

// Returns the responses that the stream ended, once it has checked that there was never a finding.
fn expect_sound(edit watcher: Watcher, stream: [Sample]) -> List<Response> {
  var ended = List<Response>()
  for sample in stream {
    if watcher.observe(sample) is some(response) { ended.push(response) }
    expect report(watcher) == []
  }

  ended
}

test "two readings that are a little high don't make a sound room sluggish" {
  var stream = lagging([20.0] + by_turns(21.0, 20.0, times: 4), lag: 10)
  for at in [2, 42] { stream[at].value = 20.1 }
  var watcher = Watcher.new(Settings { ..with_margin, window: 2 })
  ended = expect_sound(edit watcher, stream)
  expect ended.size == 8 and ended.all(it => it.delay == 600s and it.rise_time == 0s)
}

test "the delay ends when the value last reached 10%, and is fixed once it has gone 90%" {
  var watcher = Watcher.new(with_margin), delays = List<Duration?>()
  watcher.observe(reading(0, 20.0, 20.0))
  for n, value in [20.0, 21.0, 20.9, 21.0, 25.0, 29.0, 20.0, 30.0, 30.0] {
    watcher.observe(reading(1 + n, 30.0, value))
    delays.push(watcher.current?.delay)
  }

  expect delays == [none, 60s, none, 180s, 180s, 180s, 180s, 180s, 180s]
  response = watcher.observe(reading(10, 30.0, 30.0)) else panic("it should have settled")
  expect response.delay == 180s and response.rise_time == 120s and response.settling_time() == 420s
}

test "a response that ends while it has fallen back has no delay or rise time" {
  var watcher = Watcher.new(with_margin)
  watcher.observe(reading(0, 20.0, 20.0))
  for n, value in [20.0, 25.0, 20.0] { watcher.observe(reading(1 + n, 30.0, value)) }
  response = watcher.declare_break() else panic("it should have been in progress")
  expect response.outcome == :interrupted and response.delay is none and response.rise_time is none
  expect watcher.up.delay.count == 0
}

// The value waits for the lag, and then goes a quarter of its way each minute. Until the last
// minute of that wait, it may read anything short of 90%.
test "noise that's over before the real move changes no time, and makes no finding" (seed: Int) {
  var rng = random.new(seed), stream: List<Sample> = [reading(0, 0.0, 0.0)], from = 0
  lag = rng.between(2, 20)
  loudest = rng.between(10, 89)
  for _ in 0..20 {
    percent = [-1, 1][rng.below(2)] * rng.between(1, 5)
    noise = List.filled_by(lag - 1, _ => rng.below(2) * rng.between(-loudest, loudest))
    to = from + 100 * percent
    for gone in noise + [rng.between(-9, 9), 25, 50, 75, 100, 100, 100] {
      stream.push(reading(stream.size, F64(to), F64(from + gone * percent)))
    }

    from = to
  }

  var watcher = Watcher.new(Settings { ..thermostat, window: rng.between(1, 3) })
  ended = expect_sound(edit watcher, stream)
  expect ended.size == 20 and ended.all(it => it.delay == lag * 1m and it.rise_time == 3m)
}

test "one quick ramp doesn't make a sound system sluggish" {
  ramp = List.filled_by(37, at => min(20.0 + 0.5 * F64(at), 28.0))
  var watcher = Watcher.new(with_margin)
  _ = expect_sound(edit watcher, lagging(ramp + by_turns(20.0, 28.0, times: 6), lag: 5))
  up = watcher.up
  expect counts(up) == [22, 7, 15, 0, 0]
  expect up.delay.count == 6 and up.delay.mean() == 300.0 and up.delay.latest.all(it => it == 300.0)
  expect up.settling_time.count == 7 and up.settling_time.baseline == 288.0
}

test "a step that interrupts one in its own direction adds all but its delay to the trends" {
  var heated = Room.new(with_margin)
  heated.chase([24.0], minutes: 2)
  heated.chase([28.0], minutes: 8)
  ended = heated.watcher.observe(reading(11, 28.0, heated.value))
  expect ended?.delay == 0s and ended?.rise_time == 360s and ended?.settling_time() == 360s
  for summary in [heated.watcher.up, heated.watcher.classes(:up)[0].summary] {
    expect summary.delay.latest == Deque.of([60.0])
    expect summary.rise_time.latest == Deque.of([360.0])
    expect summary.settling_time.latest == Deque.of([360.0])
  }
}

test "a step that interrupts one in the other direction adds its delay to the trend" {
  var heated = Room.new(with_margin)
  heated.chase([28.0], minutes: 4)
  heated.chase([20.0])
  expect heated.watcher.down.delay.latest == Deque.of([120.0])
}

test "a step that finds the last response out of time adds its delay to the trend" {
  var heated = Room.new(with_margin)
  heated.chase([24.0], minutes: 30, speed: 0.0)
  heated.chase([28.0])
  expect counts(heated.watcher.up) == [2, 1, 0, 1, 0]
  expect heated.watcher.up.delay.latest == Deque.of([60.0])
}

test "a step that follows a response which a break interrupted adds its delay to the trend" {
  var heated = Room.new(thermostat)
  heated.chase([24.0], minutes: 2)
  heated.watcher.declare_break()
  heated.chase([24.0], minutes: 1)
  heated.chase([28.0], minutes: 7)
  ended = heated.watcher.observe(reading(11, 28.0, heated.value))
  expect ended?.delay == 0s and ended?.rise_time == 300s and ended?.settling_time() == 300s
  expect heated.watcher.up.delay.latest == Deque.of([60.0, 0.0])
}

// The target makes runs of steps in one direction, of any size and at any pace. Each run begins
// from rest, and no step is small enough for the value to settle without moving.
test "every delay in a trend is the system's real lag, however quickly the target climbs or falls" (
  seed: Int,
) {
  var rng = random.new(seed), targets: List<F64> = [0.0], target = 0
  lag = rng.between(1, 10)
  for run in 0..10 {
    for _ in 0..rng.between(1, 10) {
      target += [1, -1][run % 2] * rng.between(1, 8)
      targets += List.filled(rng.between(1, lag + 4), F64(target))
    }

    targets += List.filled(20, F64(target))
  }

  size_limits = if each(false, true) { random_limits(edit rng) } else { [] }
  var watcher = Watcher.new(Settings { ..thermostat, window: targets.size, size_limits })
  for sample in lagging(targets, lag) { watcher.observe(sample) }
  for direction in Direction.all {
    for summary in watcher.classes(direction).map(it => it.summary) + [watcher.summary(direction)] {
      expect summary.delay.latest.all(seconds => seconds == 60.0 * F64(lag))
    }
  }
}
