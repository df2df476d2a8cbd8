// A value is only called stuck if it has stayed still.
part of proved

// Returns the findings after a stream. A value that they call stuck has stayed within the tolerance
// of one reading since the time that they give, which is at least a timeout ago.
pub fn find_stuck(edit watcher: Watcher, samples: [Sample]) -> List<Finding> {
  proved require watcher.latest is none

  spec settings = old watcher.settings

  claim if are_acceptable(none, samples) { succeeds }
  claim if succeeds {
    every finding in result {
      if finding is :stuck(stuck) {
        any start in 0..samples.size {
          stays_still(samples, start, samples.size, settings)
            and stuck.since == samples[start].at
            and samples[samples.size - 1].at - stuck.since >= settings.timeout
        }
      }
    }
  }

  // Where the current spell began.
  spec var began = 0
  for at, sample in samples {
    invariant identical(watcher.latest, samples[..at].last())
    invariant if watcher.spell is some(spell) {
      stays_still(samples, began, at, settings)
        and identical(spell.first, samples[began])
        and spell.unanswered <= samples[at - 1].at - spell.first.at
        and if spell.has_step and watcher.current is some(response) {
          spell.unanswered <= response.step.at - spell.first.at
        }
    }

    spec goes_on = watcher.spell is some(spell)
      and not is_apart(sample.value, spell.first.value, settings.tolerance)
      and not is_break(samples, at, settings)
    spec began = if goes_on { began } else { at }
    observe_exactly(edit watcher, sample)
  }

  watcher.findings()
}

// The values of these samples are all within the tolerance of the first one's, with no break.
spec fn stays_still(samples: [Sample], start: Int, end: Int, settings: Settings) -> Bool {
  0 <= start < end <= samples.size and every at in start + 1..end {
    not is_apart(samples[at].value, samples[start].value, settings.tolerance)
      and not is_break(samples, at, settings)
  }
}
