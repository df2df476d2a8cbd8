// Hunting is only reported around a target that hasn't moved, and with its real period.
part of proved

// Returns the findings after a stream. Any hunting among them is around a target that hasn't moved.
pub fn find_hunting(edit watcher: Watcher, samples: [Sample]) -> List<Finding> {
  proved require watcher.latest is none

  spec settings = old watcher.settings

  claim if are_acceptable(none, samples) { succeeds }
  claim if succeeds {
    every finding in result {
      if finding is :hunting(hunting) {
        any calm in 0..samples.size {
          any first in calm..samples.size { is_hunting(hunting, samples, calm, first, settings) }
        }
      }
    }
  }

  // Where the count of swings last started again, and where the current run of them began.
  spec var calm = 0
  spec var first = 0
  spec var step: Step? = none
  for at, sample in samples {
    invariant identical(step, latest_step(samples[..at], settings))
    invariant identical(watcher.latest_step, step)
    invariant identical(watcher.latest, samples[..at].last())
    invariant identical(watcher.settings, settings)
    invariant if watcher.swings is some(counter) {
      0 <= calm < at
        and identical(counter.lowest_target, lowest_target(samples[calm..at]))
        and identical(counter.highest_target, highest_target(samples[calm..at]))
        and -1e100 <= counter.lowest_target <= counter.highest_target <= 1e100
        and stays_put(samples, calm, at, settings)
    }

    invariant if watcher.swings is some(counter) {
      counter.last_side == last_side(samples[calm..at], step, settings)
    }

    invariant if watcher.swings?.run is some(run) {
      calm <= first < at
        and run.first_swing == samples[first].at
        and run.swings
          == swing_times(samples[calm..at], step, settings).size
            - swing_times(samples[calm..first], step, settings).size
    }

    invariant if watcher.swings?.run is some(run) {
      is_timed(run, swing_times(samples[calm..at], step, settings))
    }

    spec before = watcher.swings
    observe_exactly(edit watcher, sample)
    spec has_stayed = before is some(counter)
      and not is_break(samples, at, settings)
      and not is_apart(
        max(counter.highest_target, sample.target),
        min(counter.lowest_target, sample.target),
        settings.tolerance,
      )
    spec has_swung = before?.last_side != watcher.swings?.last_side
    spec step = latest_step(samples[..at + 1], settings)
    spec calm = if has_stayed { calm } else { at }
    spec first = if has_swung and watcher.swings?.run?.swings == 1 { at } else { first }
    prove swing_times(samples[calm..at + 1], step, settings).size
      == swing_times(samples[calm..at], step, settings).size
        + if ends_with_swing(samples[calm..at + 1], step, settings) { 1 } else { 0 }
  }

  prove if watcher.swings?.hunting(settings) is some(hunting) {
    is_hunting(hunting, samples, calm, first, settings)
  }

  watcher.findings()
}

// The target has stayed put since the sample at `calm`. The swings that are reported are enough,
// and are just those that the value has made since then, from the sample at `first` on.
spec fn is_hunting(
  hunting: Hunting,
  samples: [Sample],
  calm: Int,
  first: Int,
  settings: Settings,
) -> Bool {
  step = latest_step(samples, settings)
  0 <= calm <= first < samples.size
    and stays_put(samples, calm, samples.size, settings)
    and hunting.since == samples[first].at
    and hunting.swings >= settings.hunting_swings
    and hunting.swings
      == swing_times(samples[calm..], step, settings).size
        - swing_times(samples[calm..first], step, settings).size
    and has_period(hunting, swing_times(samples[calm..], step, settings))
}

// The swings that are reported are the last of these. The period is the time that their whole
// cycles took, divided by how many there were.
spec fn has_period(hunting: Hunting, times: [Moment]) -> Bool {
  first = times.size - hunting.swings
  cycles = (hunting.swings - 1) / 2
  0 <= first < times.size
    and if cycles == 0 {
      hunting.period is none
    } else {
      hunting.period?.micros() == (times[first + 2 * cycles] - times[first]).micros() / cycles
    }
}

spec fn is_timed(run: Run, times: [Moment]) -> Bool {
  1 <= run.swings <= times.size
    and run.first_swing == times[times.size - run.swings]
    and run.last_return == times[times.size - 2 + run.swings % 2]
}

// So if every swing there and back in a run takes the same time, any period is that time.
pub proof fn steady_swings_give_their_period(hunting: Hunting, times: [Moment], cycle: Duration) {
  require has_period(hunting, times)
  require every at in times.size - hunting.swings + 2..times.size {
    times[at] - times[at - 2] == cycle
  }

  claim hunting.period is none or hunting.period == cycle

  cycles_add_up(times, times.size - hunting.swings, (hunting.swings - 1) / 2, cycle)
}

proof fn cycles_add_up(times: [Moment], first: Int, cycles: Int, cycle: Duration) {
  require 0 <= first <= first + 2 * cycles < times.size
  require every at in first + 2..times.size { times[at] - times[at - 2] == cycle }

  claim (times[first + 2 * cycles] - times[first]).micros() == cycles * cycle.micros()

  if cycles > 0 { cycles_add_up(times, first, cycles - 1, cycle) }
}

// None of these samples shows a step, no break comes between them, and their targets are all within
// the tolerance of each other.
spec fn stays_put(samples: [Sample], start: Int, end: Int, settings: Settings) -> Bool {
  0 <= start < end <= samples.size
    and (every at in start..end { not is_step(samples, at, settings) })
    and (every at in start + 1..end { not is_break(samples, at, settings) })
    and not is_apart(
      highest_target(samples[start..end]),
      lowest_target(samples[start..end]),
      settings.tolerance,
    )
}

spec fn lowest_target(samples: [Sample]) -> F64 {
  last = samples.last() else return 0.0
  earlier = samples[..samples.size - 1]
  if earlier.is_empty() { last.target } else { min(lowest_target(earlier), last.target) }
}

spec fn highest_target(samples: [Sample]) -> F64 {
  last = samples.last() else return 0.0
  earlier = samples[..samples.size - 1]
  if earlier.is_empty() { last.target } else { max(highest_target(earlier), last.target) }
}

// The latest step, unless a break has come since.
spec fn latest_step(samples: [Sample], settings: Settings) -> Step? {
  last = try samples.last()
  earlier = samples[..samples.size - 1]
  before = try earlier.last()
  if is_outage(before, last, settings) { return none }
  if jump_direction(before, last, settings) is none { return latest_step(earlier, settings) }
  Step { at: last.at, from: before.target, to: last.target, start_value: before.value }
}

// Each time that the value went from off target on one side to off target on the other, after this
// step.
spec fn swing_times(samples: [Sample], step: Step?, settings: Settings) -> [Moment] {
  last = samples.last() else return []
  earlier = swing_times(samples[..samples.size - 1], step, settings)
  if ends_with_swing(samples, step, settings) { earlier + [last.at] } else { earlier }
}

spec fn ends_with_swing(samples: [Sample], step: Step?, settings: Settings) -> Bool {
  samples.last() is some(last)
    and swing_side(last, step, settings) is some(to)
    and last_side(samples[..samples.size - 1], step, settings) is some(from)
    and from != to
}

// The side that the value was on when it was last off target.
spec fn last_side(samples: [Sample], step: Step?, settings: Settings) -> Side? {
  last = try samples.last()
  swing_side(last, step, settings) else last_side(samples[..samples.size - 1], step, settings)
}

// Until a step's timeout, a value has to leave its band to be off target.
spec fn swing_side(sample: Sample, step: Step?, settings: Settings) -> Side? {
  if step is some(jump) and sample.at - jump.at < settings.timeout {
    return side_of(sample, band_for(jump.to - jump.from, settings))
  }

  side_of(sample, settings.tolerance)
}
