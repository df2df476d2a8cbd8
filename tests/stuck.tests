import stepwatch { Settings, Stuck, Watcher }
import ./helpers { at_rest, minute, reading, report, sample, second, thermostat }

const stuck_from_the_start = "stuck: the value has hardly moved since 1970-01-01T00:00:00.000Z"

// Watches a room that stays at one value, while its target goes between 21 and 23 every 20 minutes.
fn dead_room(value: F64, last_minute: Int) -> Watcher {
  var watcher = Watcher.new(thermostat)
  for at in 0..=last_minute {
    watcher.observe(reading(at, if at / 20 % 2 == 0 { 21.0 } else { 23.0 }, value))
  }

  watcher
}

test "a dead value is stuck once its interrupted responses add up to the timeout" {
  expect report(dead_room(5.0, 59)) == []
  expect report(dead_room(5.0, 60)) == [stuck_from_the_start]
}

test "a value is stuck until it moves by more than the tolerance" {
  (value, is_stuck) = each((5.5, true), (5.6, false), (4.5, true), (4.4, false))
  var watcher = dead_room(5.0, 60)
  watcher.observe(reading(61, 23.0, value))
  expect report(watcher) == if is_stuck { [stuck_from_the_start] } else { [] }
}

test "a dead value is stuck even if every other step comes back to it" {
  expect report(dead_room(21.0, each(0..80))) == []
  watcher = dead_room(21.0, 80)
  expect watcher.down.settled == 1 and report(watcher) == [stuck_from_the_start]
}

test "a dead value is only stuck if the tolerance covers the whole range of its noise" {
  (tolerance, can_be_stuck) = each((0.5, false), (0.7, true))
  var watcher = Watcher.new(Settings { ..thermostat, tolerance })
  for at in 0..1440 {
    watcher.observe(reading(at, [20.0, 22.0][at / 20 % 2], [9.7, 10.3][at % 2]))
    expect report(watcher) == if can_be_stuck and at >= 60 { [stuck_from_the_start] } else { [] }
  }
}

test "a value that climbs a staircase one step behind isn't stuck" {
  var watcher = Watcher.new(thermostat)
  watcher.observe(reading(0, 20.0, 20.0))
  for at in 1..=60 {
    watcher.observe(reading(at, F64(20 + at), F64(19 + at)))
    expect report(watcher) == []
  }

  expect watcher.up.steps == 60 and watcher.up.interrupted == 59
}

test "stuck is listed last, and outlasts a response that settles" {
  var watcher = dead_room(5.0, 60)
  for at in 61..=63 { watcher.observe(reading(at, 5.0, 5.0)) }
  expect watcher.down.settled == 1 and report(watcher) == [stuck_from_the_start]

  for at in 64..=94 { watcher.observe(reading(at, 21.0, 5.0)) }
  expect watcher.findings()[..] is [:sluggish(_), :leftover_error(_), :stuck(_)]
}

test "a value that creeps is measured from its spell's first reading" {
  var watcher = dead_room(5.0, 60)
  watcher.observe(reading(61, 23.0, 5.3))
  watcher.observe(reading(62, 23.0, 5.6))
  expect report(watcher) == []

  for at in [63, 78, 93] { watcher.observe(reading(at, F64(at), 5.6)) }
  expect watcher.findings() == [:stuck(Stuck { since: minute(62) })]
}

test "a response that timed out, or was interrupted in its band, doesn't make a value stuck" {
  var watcher = at_rest()
  watcher.observe(sample(0, each(2.0, 100.0), 0.0))
  watcher.observe(sample(60, 50.0, 0.0))
  expect not watcher.findings().any(it => it is :stuck(_))
}

test "a step counts from the spell's first sample on, and not from just before it at the same time" {
  (value_at_step, is_stuck) = each((10.0, true), (0.0, false))
  var watcher = at_rest()
  watcher.observe(sample(0, 100.0, value_at_step))
  watcher.observe(sample(0, 100.0, 10.0))
  watcher.observe(sample(5, 50.0, 10.0))
  watcher.observe(sample(10, 100.0, 10.0))
  expect watcher.findings() == if is_stuck { [:stuck(Stuck { since: second(0) })] } else { [] }
}
