// When a response settles, times out or is interrupted.
part of proved

// Feeds a watcher samples that begin with a step, and returns the response to that step once it
// has ended, with how many samples that took.
pub fn respond(edit watcher: Watcher, samples: [Sample]) -> (Response, Size)? {
  proved require samples.size > 0
  proved require jump_direction(watcher.latest, samples[0], watcher.settings) is not none

  spec settings = old watcher.settings
  spec band = band_for(samples[0].target - (old watcher.latest?.target else 0.0), settings)

  claim if are_acceptable(old watcher.latest, samples) { succeeds }
  claim if succeeds and result is some((response, used)) {
    2 <= used <= samples.size
      and response.outcome is not :in_progress
      and response.step.at == samples[0].at
      and identical(response.band, band)
      and has_no_step(samples[..used - 1], settings)
  }

  // None of its times spans a break. They're all within `elapsed`, as Response claims.
  claim if succeeds and result is some((response, used)) {
    given = if is_break(samples, used - 1, settings) { used - 1 } else { used }
    has_no_break(samples[..given], settings)
      and response.elapsed == samples[given - 1].at - samples[0].at
  }

  // If it settled, it's dated from its last entry into the band, which came in time, and it had
  // held the band since then for long enough.
  claim if succeeds
      and result is some((response, used))
      and response.settling_time() is some(time) {
    time <= settings.timeout and any entry in 0..used {
      is_last_entry(samples[..used], entry, band)
        and time == samples[entry].at - samples[0].at
        and samples[used - 1].at - samples[entry].at >= settings.hold
    }
  }

  // If the value holds the band in time, the response has settled by the end of that hold.
  claim if succeeds {
    every entry in 0..samples.size {
      every end in entry..samples.size {
        if holds_in_time(samples[..end + 1], entry, band, settings) {
          result is some((response, used))
            and response.settling_time() is not none
            and used <= end + 1
        }
      }
    }
  }

  // It never times out early, and never outlasts the timeout and a hold.
  claim if succeeds and result is some((response, used)) and response.outcome is :timed_out {
    samples[used - 1].at - samples[0].at >= settings.timeout
  }

  claim if succeeds {
    every at in 0..samples.size {
      if samples[at].at - samples[0].at - settings.hold >= settings.timeout {
        result is some((_, used)) and used <= at + 1
      }
    }
  }

  // It's interrupted just when a break comes, or a step finds it in the band or with time left to
  // get there.
  claim if succeeds and result is some((response, used)) {
    (response.outcome is :interrupted)
      == (is_break(samples, used - 1, settings)
        or (is_step(samples, used - 1, settings)
          and (is_in_band(samples[used - 2], band)
            or samples[used - 1].at - samples[0].at < settings.timeout)))
  }

  observe_exactly(edit watcher, samples[0])
  spec var entry = if is_in_band(samples[0], band) { 0 } else { 1 }
  for at in 1..samples.size {
    invariant identical(watcher.latest, some(samples[at - 1]))
    invariant 0 <= entry <= at and is_last_entry(samples[..at], entry, band)
    invariant watcher.current is some(response)
      and response.step.at == samples[0].at
      and identical(response.band, band)
      and response.in_band_since == samples[..at].get(entry)?.at
      and response.elapsed == samples[at - 1].at - samples[0].at

    // The response is still going, so there's been no step, no break and no finished hold.
    invariant has_no_step(samples[..at], settings)
      and has_no_break(samples[..at], settings)
      and every first in 0..at {
        every end in first..at { not holds_in_time(samples[..end + 1], first, band, settings) }
      }

    invariant every earlier in 0..at {
      samples[earlier].at - samples[0].at - settings.hold < settings.timeout
    }

    spec entry = if is_in_band(samples[at], band) { entry } else { at + 1 }

    // There's only one last entry, so no other can have held the band.
    prove every first in 0..=at {
      if is_last_entry(samples[..at + 1], first, band) { first == entry }
    }

    if observe_exactly(edit watcher, samples[at]) is some(ended) {
      prove if not is_step(samples, at, settings) and not is_break(samples, at, settings) {
        ended.in_band_since == samples[..at + 1].get(entry)?.at
      }

      return (ended, at + 1)
    }

    prove watcher.current?.in_band_since == samples[..at + 1].get(entry)?.at

    // The response goes on, so the hold from that entry hasn't passed.
    prove if entry <= at { samples[at].at - samples[entry].at < settings.hold }
  }

  none
}

// With no break or other step, the value makes its last entry into the band by the timeout, and
// stays for the hold. Samples may share a time, so it also mustn't be seen outside at the timeout.
spec fn holds_in_time(samples: [Sample], entry: Int, band: F64, settings: Settings) -> Bool {
  0 <= entry < samples.size
    and has_no_step(samples, settings)
    and has_no_break(samples, settings)
    and is_last_entry(samples, entry, band)
    and samples[entry].at - samples[0].at <= settings.timeout
    and (every at in 0..entry { samples[at].at - samples[0].at < settings.timeout })
    and samples[samples.size - 1].at - samples[entry].at >= settings.hold
}

// The target doesn't jump between any two of these samples.
spec fn has_no_step(samples: [Sample], settings: Settings) -> Bool {
  every at in 1..samples.size { not is_step(samples, at, settings) }
}

spec fn has_no_break(samples: [Sample], settings: Settings) -> Bool {
  every at in 1..samples.size { not is_break(samples, at, settings) }
}

// The samples from `entry` on are all in the band, and the one before, if any, isn't.
spec fn is_last_entry(samples: [Sample], entry: Int, band: F64) -> Bool {
  0 <= entry <= samples.size
    and (every at in entry..samples.size { is_in_band(samples[at], band) })
    and (entry == 0 or not is_in_band(samples[entry - 1], band))
}

spec fn is_in_band(sample: Sample, band: F64) -> Bool {
  not is_apart(sample.value, sample.target, band)
}
