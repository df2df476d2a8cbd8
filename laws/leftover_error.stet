// Leftover error is reported just when the value has been off target for too long.
part of proved

// Returns the findings after a stream. They have a leftover error just when the value has been off
// target on one side for as long as the timeout, with no step or break in that time.
pub fn find_leftover_error(edit watcher: Watcher, samples: [Sample]) -> List<Finding> {
  proved require watcher.latest is none

  spec settings = old watcher.settings

  claim if are_acceptable(none, samples) { succeeds }
  claim if succeeds and (any start in 0..samples.size { is_left_over(samples, start, settings) }) {
    result.any(finding => finding is :leftover_error(_))
  }

  claim if succeeds {
    every finding in result {
      if finding is :leftover_error(leftover) {
        any start in 0..samples.size {
          is_left_over(samples, start, settings)
            and leftover.since == samples[start].at
            and identical(
              leftover.error,
              samples[samples.size - 1].value - samples[samples.size - 1].target,
            )
        }
      }
    }
  }

  // Where the current excursion began.
  spec var began = 0
  for at, sample in samples {
    invariant identical(watcher.latest, samples[..at].last())
    invariant watcher.excursion?.side
      == if at == 0 { none } else { side_of(samples[at - 1], settings.tolerance) }
    invariant if watcher.excursion is some(excursion) {
      stays_off(samples, began, at, settings)
        and excursion.since == samples[began].at
        and (began == 0
          or is_step(samples, began, settings)
          or is_break(samples, began, settings)
          or side_of(samples[began - 1], settings.tolerance) != excursion.side)
        and every later in began..at { excursion.since <= samples[later].at }
    }

    spec goes_on = watcher.excursion is some(excursion)
      and excursion.side == side_of(sample, settings.tolerance)
      and not is_step(samples, at, settings)
      and not is_break(samples, at, settings)
    spec began = if goes_on { began } else { at }
    observe_exactly(edit watcher, sample)
  }

  watcher.findings()
}

spec fn is_left_over(samples: [Sample], start: Int, settings: Settings) -> Bool {
  stays_off(samples, start, samples.size, settings)
    and samples[samples.size - 1].at - samples[start].at >= settings.timeout
}

// These samples are all beyond the tolerance on the same side, with no step or break after the
// first.
spec fn stays_off(samples: [Sample], start: Int, end: Int, settings: Settings) -> Bool {
  0 <= start < end <= samples.size
    and side_of(samples[start], settings.tolerance) is not none
    and every at in start + 1..end {
      side_of(samples[at], settings.tolerance) == side_of(samples[start], settings.tolerance)
        and not is_step(samples, at, settings)
        and not is_break(samples, at, settings)
    }
}
