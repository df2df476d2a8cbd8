import stepwatch { Watcher }
import ./helpers { reading, report, room }

const stuck_from_the_start = "stuck: the value has hardly moved since 1970-01-01T00:00:00.000Z"

// Watches a room that stays at one value, while its target goes between 21 and 23 every 20 minutes.
fn dead_room(value: F64, last_minute: Int) -> Watcher {
  var watcher = Watcher.new(room)
  for at in 0..=last_minute {
    watcher.observe(reading(at, if at / 20 % 2 == 0 { 21.0 } else { 23.0 }, value))
  }

  watcher
}

test "a dead value is stuck once its interrupted responses add up to the timeout" {
  expect report(dead_room(5.0, 59)) == []
  expect report(dead_room(5.0, 60)) == [stuck_from_the_start]
}

test "a value is stuck until it moves by more than the tolerance" {
  (value, is_stuck) = each((5.5, true), (5.6, false), (4.5, true), (4.4, false))
  var watcher = dead_room(5.0, 60)
  watcher.observe(reading(61, 23.0, value))
  expect report(watcher) == if is_stuck { [stuck_from_the_start] } else { [] }
}

test "a dead value is stuck even if every other step comes back to it" {
  expect report(dead_room(21.0, each(0..80))) == []
  watcher = dead_room(21.0, 80)
  expect watcher.down.settled == 1 and report(watcher) == [stuck_from_the_start]
}

test "a value that climbs a staircase one step behind isn't stuck" {
  var watcher = Watcher.new(room)
  watcher.observe(reading(0, 20.0, 20.0))
  for at in 1..=60 {
    watcher.observe(reading(at, F64(20 + at), F64(19 + at)))
    expect report(watcher) == []
  }

  expect watcher.up.steps == 60 and watcher.up.interrupted == 59
}
