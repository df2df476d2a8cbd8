import stepwatch { LeftoverError, Settings, Watcher }
import ./helpers { at_rest, feed, report, second, usual }

fn leftover_error(watcher: Watcher) -> LeftoverError? {
  for finding in watcher.findings() {
    if finding is :leftover_error(details) { return details }
  }

  none
}

test "a value that stops short of a step is reported at the timeout, until it arrives" {
  var watcher = at_rest()
  _ = feed(edit watcher, 100.0, [0.0] + List.filled(9, 90.0))
  expect leftover_error(watcher) is none

  _ = feed(edit watcher, 100.0, [91.0])
  expect leftover_error(watcher) == LeftoverError { since: second(0), error: -9.0 }
  _ = feed(edit watcher, 100.0, [98.0])
  expect leftover_error(watcher) is none
}

test "a value that's off target is reported without any step" {
  var watcher = Watcher.new(usual)
  _ = feed(edit watcher, 20.0, [23.1; 11])
  expect report(watcher)
    == ["leftover error: above the target since 1970-01-01T00:00:00.000Z, now by 3.1"]
}

test "a value that's too low is said to be below the target, and since when" {
  var watcher = at_rest()
  _ = feed(edit watcher, 0.0, List.filled(2, 0.0) + List.filled(11, -10.0 / 3.0))
  expect report(watcher)
    == ["leftover error: below the target since 1970-01-01T00:00:02.000Z, now by 3.33"]
}

test "a value that settles in a large step's band can still have left an error" {
  var watcher = at_rest(Settings { ..usual, relative_tolerance: 0.1 })
  expect feed(edit watcher, 100.0, [95.0; 11])[0].outcome == :settled(0s)
  expect leftover_error(watcher) == LeftoverError { since: second(0), error: -5.0 }
}

test "the wait starts again when the value touches the band or changes sides" {
  var watcher = at_rest()
  _ = feed(edit watcher, 0.0, List.filled(10, 5.0) + [each(2.0, -5.0)] + List.filled(10, 5.0))
  expect leftover_error(watcher) is none
}

test "a new step gets its full time" {
  var watcher = at_rest()
  _ = feed(edit watcher, 100.0, [50.0; 20])
  _ = feed(edit watcher, 200.0, [50.0; 10])
  expect leftover_error(watcher) is none
}
