import stepwatch { Sample, Settings, Watcher }
import ./helpers { minute, reading, room }

const logged_room = Settings { ..room, longest_silence: 5m }

// Returns a watcher that's a minute into the response to a step from 16 to 21.
fn warming_up(settings: Settings) -> Watcher {
  var watcher = Watcher.new(settings)
  watcher.observe(reading(0, 16.0, 16.0))
  watcher.observe(reading(1, 21.0, 16.0))
  watcher.observe(reading(2, 21.0, 17.0))
  watcher
}

test "an outage interrupts a response, as it was measured before the outage" {
  var watcher = warming_up(logged_room)
  response = watcher.observe(reading(602, 21.0, 21.0)) else panic("no response")
  expect response.outcome == :interrupted and response.elapsed == 60s
  expect response.delay == 60s and response.rise_time is none
  expect watcher.up.steps == 1 and watcher.up.interrupted == 1 and watcher.current is none
  expect watcher.up.delay.mean() == 60.0 and watcher.up.rise_time.count == 0
  expect watcher.findings().is_empty()
}

test "with no longest silence, an outage times a response out" {
  var watcher = warming_up(room)
  response = watcher.observe(reading(602, 21.0, 21.0)) else panic("no response")
  expect response.outcome == :timed_out and response.rise_time == 10h
}

test "a jump in the target is a step after the longest silence, but not after a longer one" {
  (at, steps) = each((5, 1), (6, 0))
  var watcher = Watcher.new(logged_room)
  watcher.observe(reading(0, 16.0, 16.0))
  watcher.observe(reading(at, 21.0, 16.0))
  expect watcher.up.steps == steps and watcher.up.in_progress == steps
}

test "a refused sample neither makes a break nor ends a silence" {
  var watcher = warming_up(logged_room)
  expect watcher.observe(reading(602, 21.0, F64.nan())) fails :bad_value
  expect watcher.observe(reading(7, 21.0, 18.0)) is none and watcher.current is not none

  expect watcher.observe(reading(10, F64.nan(), 19.0)) fails :bad_target
  expect watcher.observe(reading(13, 21.0, 19.0))?.outcome == :interrupted
}

test "the least wait beyond the longest silence is a break" {
  var watcher = warming_up(logged_room)
  late = Sample { at: minute(7) + 1us, target: 21.0, value: 18.0 }
  expect watcher.observe(late)?.outcome == :interrupted
}
