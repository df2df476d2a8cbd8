import stepwatch { Finding, Sample, Settings, Stuck, Watcher }
import ./heated_room { Room }
import ./helpers { at_rest, falling_behind, feed, report, second, thermostat, timing_out, usual }

const short_memory = Settings { ..usual, window: 2 }

// Steps up, with this many seconds in each part of the response, and then promptly back down.
fn cycle(edit watcher: Watcher, delay: Size = 0, rise: Size = 0, tail: Size = 0) {
  approach = List.filled(delay, 0.0) + List.filled(rise, 50.0) + List.filled(tail, 95.0)
  _ = feed(edit watcher, 100.0, approach + List.filled(4, 100.0))
  _ = feed(edit watcher, 0.0, [0.0; 4])
}

test "a longer delay is reported for its own direction, until it recovers" {
  var watcher = at_rest(short_memory)
  for delay in [2, 2, 3, 3] { cycle(edit watcher, delay, tail: 4) }
  expect watcher.findings().is_empty()

  cycle(edit watcher, 4, tail: 4)
  expect report(watcher) == ["sluggish on upward steps: the delay has gone from 2s to 3.5s"]
  cycle(edit watcher, 2, tail: 4)
  expect watcher.findings().is_empty()
}

test "a decay that's too gradual to see from one step to the next is still reported" {
  var watcher = at_rest(short_memory)
  for rise in [4, 4, 5, 5, 6, 6, 7, 7] { cycle(edit watcher, rise: rise) }
  expect report(watcher) == [
    "sluggish on upward steps: the rise time has gone from 4s to 7s",
    "sluggish on upward steps: the settling time has gone from 4s to 7s",
  ]
}

test "the margin keeps one late sample from making a quick system sluggish" {
  margin = each(0s, 1s)
  var watcher = at_rest(Settings { ..short_memory, sluggish_margin: margin })
  for tail in [0, 0, 1, 1] { cycle(edit watcher, tail: tail) }
  expect watcher.findings().is_empty() == (margin == 1s)
}

// Steps up and down once for each lag, which the value follows that long after the target.
fn lag_by(settings: Settings, lags: [Duration]) -> Watcher {
  var watcher = at_rest(settings), at = Moment.epoch()
  for lag in lags {
    for (from, target) in [(0.0, 100.0), (100.0, 0.0)] {
      watcher.observe(Sample { at, target, value: from })
      watcher.observe(Sample { at: at + lag, target, value: target })
      at += lag + settings.hold
      watcher.observe(Sample { at, target, value: target })
    }
  }

  watcher
}

test "a system that's late by just the margin isn't sluggish, at any sample rate" {
  window = each(1..8)
  for ms in 1..=200 {
    period = ms * 1ms
    settings = Settings { ..usual, window, sluggish_margin: period }
    prompt = List.filled(window, 0s)
    expect report(lag_by(settings, prompt + List.filled(window, period))) == []
    expect report(lag_by(settings, prompt + List.filled(window, period + 1us))).size == 4
  }
}

test "the same times in another order aren't sluggish" {
  settings = Settings { ..usual, window: 3, sluggish_factor: 1.0 }
  expect report(lag_by(settings, [300ms, 200ms, 100ms, 100ms, 200ms, 300ms])) == []
}

test "a time of just the factor times its baseline isn't sluggish" {
  expect report(lag_by(Settings { ..usual, window: 1 }, [600ms, 900ms])) == []
}

test "the settings say how many times its baseline a time may be" {
  (sluggish_factor, allowed) = each((1.0, 2), (3.0, 6))
  var watcher = at_rest(Settings { ..usual, window: 1, sluggish_factor })
  for tail in [2, allowed] { cycle(edit watcher, tail: tail) }
  expect watcher.findings().is_empty()
  cycle(edit watcher, tail: allowed + 1)
  expect watcher.findings().size == 1
}

test "the means are rounded in a message" {
  var watcher = at_rest(Settings { ..usual, window: 3 })
  for tail in [1, 1, 2, 2, 2, 3] { cycle(edit watcher, tail: tail) }
  expect report(watcher)
    == ["sluggish on upward steps: the settling time has gone from 1.33s to 2.33s"]
}

test "a timeout is sluggish without a baseline, until its direction settles with a delay" {
  var watcher = at_rest()
  _ = feed(edit watcher, -100.0, [0.0; 11])
  _ = feed(edit watcher, -200.0, [0.0])
  _ = feed(edit watcher, 0.0, [0.0; 4])
  expect report(watcher) == [timing_out(:down)]
  _ = feed(edit watcher, -100.0, [-100.0; 4])
  expect watcher.findings().is_empty()
}

fn with_baseline() -> Watcher {
  var watcher = at_rest(short_memory)
  for _ in 0..2 { cycle(edit watcher, 2) }
  watcher
}

// Steps up for as long as these values last, and then back down.
fn cut_short(edit watcher: Watcher, values: [F64]) {
  _ = feed(edit watcher, 100.0, values)
  _ = feed(edit watcher, 0.0, [0.0; 4])
}

test "a slow value is falling behind, even if the steps come too often for any to time out" {
  var watcher = with_baseline()
  cut_short(edit watcher, [0.0; 4])
  expect watcher.findings().is_empty()

  cut_short(edit watcher, [0.0; 4])
  expect report(watcher) == [falling_behind(:up)]

  cycle(edit watcher, 2)
  expect watcher.findings().is_empty()
}

test "downward steps can fall behind too" {
  var heated = Room.new(Settings { ..thermostat, window: 2 })
  heated.chase([18.0, 20.0, 18.0, 20.0])
  heated.chase([18.0, 20.0, 18.0, 20.0], minutes: 10, speed: 0.0)
  expect heated.changes() == [(111, [falling_behind(:down)])]
}

test "a timeout doesn't excuse the responses that were overdue before it" {
  var watcher = with_baseline()
  for length in [4, 11, 4] { cut_short(edit watcher, List.filled(length, 0.0)) }
  expect report(watcher) == [timing_out(:up), falling_behind(:up)]
}

test "a response that's interrupted early, or during its hold, isn't sluggish" {
  var watcher = with_baseline()
  (values, findings) = each(
    // This value never moves, so it's stuck instead.
    (List.filled(3, 0.0), List.filled(1, Finding.stuck(Stuck { since: second(16) }))),
    ([0.0, 0.0, 100.0, 100.0, 100.0], []),
  )

  for _ in 0..5 { cut_short(edit watcher, values) }
  expect watcher.up.interrupted == 5 and watcher.findings() == findings
}
