// Steps that the value never answered, because it didn't have to or the target came back to it.
import random
import stepwatch { Response, Sample, Settings, Watcher }
import ./generators { ailing_stream, random_settings }
import ./heated_room { Room }
import ./helpers { at_rest, counts, falling_behind, feed, reading, report, thermostat, timing_out }

test "steps that are no larger than the band don't set the settling time's baseline" {
  var watcher = Watcher.new(thermostat)
  for at in 0..=50 {
    watcher.observe(reading(at, if (at + 4) / 5 % 2 == 0 { 20.0 } else { 20.5 }, 20.0))
  }

  for n, value in [20.0, 21.0, 22.0, 23.0, 24.0, 24.0, 24.0] {
    watcher.observe(reading(51 + n, 24.0, value))
  }

  expect report(watcher) == []
  expect watcher.up.steps == 6 and watcher.up.settled == 6
  trend = watcher.up.settling_time
  expect trend.count == 1 and trend.mean() == 240.0 and trend.baseline is none
}

test "a target that ramps back to a dead value adds no settling time to the trend" {
  var watcher = Watcher.new(thermostat), ended = List<Response>()
  watcher.observe(reading(0, 16.0, 16.0))
  for n in 0..=20 {
    if watcher.observe(reading(1 + n, 21.0 - 0.25 * F64(n), 16.0)) is some(it) { ended.push(it) }
  }

  [response] = ended else panic("one response should have ended")
  expect response.settling_time() == 1080s and response.delay is none
  expect watcher.up.settled == 1 and watcher.up.settling_time.count == 0
}

test "a value that never moves puts no time in any trend, whatever the target does" (seed: Int) {
  var rng = random.new(seed)
  var watcher = Watcher.new(random_settings(edit rng))
  for next in ailing_stream(edit rng) { watcher.observe(Sample { ..next, value: 0.0 }) }
  for summary in [watcher.up, watcher.down] {
    expect summary.delay.count + summary.rise_time.count + summary.settling_time.count == 0
  }
}

test "a response that settles with no delay is still counted as settled, and adds its error" {
  var watcher = at_rest()
  _ = feed(edit watcher, 100.0, [0.0; 11])
  _ = feed(edit watcher, 0.0, [0.0; 4])
  expect watcher.up.is_timing_out

  expect feed(edit watcher, 2.0, [0.0; 4])[0].settling_time() == 0s
  expect watcher.up.settled == 1 and watcher.up.settling_time.count == 0
  expect watcher.up.leftover_error.latest.last() == -2.0 and report(watcher) == [timing_out(:up)]
}

test "a delay of zero is still a delay" {
  var watcher = at_rest()
  expect feed(edit watcher, 100.0, [100.0; 4])[0].delay == 0s
  expect watcher.up.settling_time.mean() == 0.0
}

test "a step that asks for nothing doesn't clear timing out" {
  var heated = Room.new(Settings { ..thermostat, sluggish_margin: 1m })
  heated.chase([22.0], minutes: 35, speed: 0.0)
  heated.chase([20.0, 20.4], minutes: 10, speed: 0.0)
  heated.chase([22.0])
  for at, found in heated.reports { expect found.has(timing_out(:up)) == (31 <= at < 60) }
  expect counts(heated.watcher.up) == [3, 2, 0, 1, 0]
}

test "steps that ask for nothing don't keep falling behind away" {
  var heated = Room.new(Settings { ..thermostat, window: 2, sluggish_margin: 1m })
  heated.chase([22.0, 20.0, 22.0, 20.0])
  heated.chase([22.0, 20.0, 20.4, 20.0, 22.0, 20.0, 20.4, 20.0], minutes: 10, speed: 0.0)
  expect heated.changes() == [(131, [falling_behind(:up)])]
  expect heated.watcher.classes(:up)[0].summary.overdue == 2
}
