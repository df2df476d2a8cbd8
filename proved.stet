// Laws about whole streams. This file is only here for its proofs, and users can't import it.
import ./excursion { Excursion, Side }
import ./hunting as swinging { Run, SwingCounter }
import ./response as responses { Turn, after_turn, begun, if_ended, if_in_progress }
import ./rounding { is_apart }
import ./sample as samples { is_acceptable, is_outage }
import ./step as steps { jump_direction }
import ./stepwatch {
  BadSample, Direction, Finding, Hunting, Response, Sample, Settings, SizeLimits, Step, Summary,
  Watcher,
}
import ./stuck as stillness { StillSpell }
import ./summary as summaries { trends_of }
import ./watcher as watchers { are_updated }

pub type Event = sample(Sample) | declared_break | restart(Direction)

// After any stream, with any breaks and restarts, each of the target's jumps has been counted once,
// under one of the four outcomes. This also returns the summaries that the direction's restarts
// returned, which leave no step in progress for good.
pub fn watch(
  settings: Settings,
  events: [Event],
  direction: Direction,
) -> (Watcher, List<Summary>) {
  claim if (every at, event in events {
    if event is :sample(sample) { is_acceptable(latest_sample(events[..at]), sample) }
  }) {
    succeeds
  }

  claim if succeeds {
    result.1.sum(summary => count_ended(summary))
        + count_ended(result.0.summary(direction))
        + result.0.summary(direction).in_progress
      == count_jumps(events, settings, direction)
  }

  var watcher = Watcher.new(settings), returned = List<Summary>()
  for at, event in events {
    invariant identical(watcher.latest, latest_sample(events[..at]))
    invariant returned.sum(summary => count_ended(summary)) + watcher.summary(direction).steps
      == count_jumps(events[..at], settings, direction)

    match event {
      :sample(sample) => watcher.observe(sample)
      :declared_break => watcher.declare_break()
      :restart(restarted) => {
        record = watcher.restart(restarted)
        if restarted == direction { returned.push(record.summary) }
      }
    }
  }

  (watcher, returned)
}

spec fn count_ended(summary: Summary) -> Int {
  summary.settled + summary.interrupted + summary.timed_out
}

// The sample that the next one follows. There's none after a declared break.
spec fn latest_sample(events: [Event]) -> Sample? {
  match try events.last() {
    :sample(sample) => sample
    :declared_break => none
    :restart(_) => latest_sample(events[..events.size - 1])
  }
}

spec fn count_jumps(events: [Event], settings: Settings, direction: Direction) -> Int {
  last = events.last() else return 0
  earlier = events[..events.size - 1]
  is_jump = last is :sample(sample)
    and jump_direction(latest_sample(earlier), sample, settings) == direction
  count_jumps(earlier, settings, direction) + if is_jump { 1 } else { 0 }
}

// Feeds a watcher samples that begin with a step, and returns the response to that step once it
// has ended, with how many samples that took.
pub fn respond(edit watcher: Watcher, samples: [Sample]) -> (Response, Size)? {
  proved require samples.size > 0
  proved require jump_direction(watcher.latest, samples[0], watcher.settings) is not none

  spec settings = old watcher.settings
  spec band = band_for(samples[0].target - (old watcher.latest?.target else 0.0), settings)

  claim if are_acceptable(old watcher.latest, samples) { succeeds }
  claim if succeeds and result is some((response, used)) {
    2 <= used <= samples.size
      and response.outcome is not :in_progress
      and response.step.at == samples[0].at
      and identical(response.band, band)
      and has_no_step(samples[..used - 1], settings)
  }

  // None of its times spans a break. They're all within `elapsed`, as Response claims.
  claim if succeeds and result is some((response, used)) {
    given = if is_break(samples, used - 1, settings) { used - 1 } else { used }
    has_no_break(samples[..given], settings)
      and response.elapsed == samples[given - 1].at - samples[0].at
  }

  // If it settled, it's dated from its last entry into the band, which came in time, and it had
  // held the band since then for long enough.
  claim if succeeds
      and result is some((response, used))
      and response.settling_time() is some(time) {
    time <= settings.timeout and any entry in 0..used {
      is_last_entry(samples[..used], entry, band)
        and time == samples[entry].at - samples[0].at
        and samples[used - 1].at - samples[entry].at >= settings.hold
    }
  }

  // If the value holds the band in time, the response has settled by the end of that hold.
  claim if succeeds {
    every entry in 0..samples.size {
      every end in entry..samples.size {
        if holds_in_time(samples[..end + 1], entry, band, settings) {
          result is some((response, used))
            and response.settling_time() is not none
            and used <= end + 1
        }
      }
    }
  }

  // It never times out early, and never outlasts the timeout and a hold.
  claim if succeeds and result is some((response, used)) and response.outcome is :timed_out {
    samples[used - 1].at - samples[0].at >= settings.timeout
  }

  claim if succeeds {
    every at in 0..samples.size {
      if samples[at].at - samples[0].at - settings.hold >= settings.timeout {
        result is some((_, used)) and used <= at + 1
      }
    }
  }

  // It's interrupted just when a break comes, or a step finds it in the band or with time left to
  // get there.
  claim if succeeds and result is some((response, used)) {
    (response.outcome is :interrupted)
      == (is_break(samples, used - 1, settings)
        or (is_step(samples, used - 1, settings)
          and (is_in_band(samples[used - 2], band)
            or samples[used - 1].at - samples[0].at < settings.timeout)))
  }

  observe_exactly(edit watcher, samples[0])
  spec var entry = if is_in_band(samples[0], band) { 0 } else { 1 }
  for at in 1..samples.size {
    invariant identical(watcher.latest, some(samples[at - 1]))
    invariant 0 <= entry <= at and is_last_entry(samples[..at], entry, band)
    invariant watcher.current is some(response)
      and response.step.at == samples[0].at
      and identical(response.band, band)
      and response.in_band_since == samples[..at].get(entry)?.at
      and response.elapsed == samples[at - 1].at - samples[0].at

    // The response is still going, so there's been no step, no break and no finished hold.
    invariant has_no_step(samples[..at], settings)
      and has_no_break(samples[..at], settings)
      and every first in 0..at {
        every end in first..at { not holds_in_time(samples[..end + 1], first, band, settings) }
      }

    invariant every earlier in 0..at {
      samples[earlier].at - samples[0].at - settings.hold < settings.timeout
    }

    spec entry = if is_in_band(samples[at], band) { entry } else { at + 1 }

    // There's only one last entry, so no other can have held the band.
    prove every first in 0..=at {
      if is_last_entry(samples[..at + 1], first, band) { first == entry }
    }

    if observe_exactly(edit watcher, samples[at]) is some(ended) {
      prove if not is_step(samples, at, settings) and not is_break(samples, at, settings) {
        ended.in_band_since == samples[..at + 1].get(entry)?.at
      }

      return (ended, at + 1)
    }

    // The response goes on, so the hold from that entry hasn't passed.
    prove watcher.current?.in_band_since == samples[..at + 1].get(entry)?.at
    prove if entry <= at { samples[at].at - samples[entry].at < settings.hold }
  }

  none
}

// How far from the target the band reaches, after the target has jumped by this much.
spec fn band_for(jump: F64, settings: Settings) -> F64 {
  max(settings.tolerance, settings.relative_tolerance * jump.abs())
}

// With no break or other step, the value makes its last entry into the band by the timeout, and
// stays for the hold. Samples may share a time, so it also mustn't be seen outside at the timeout.
spec fn holds_in_time(samples: [Sample], entry: Int, band: F64, settings: Settings) -> Bool {
  0 <= entry < samples.size
    and has_no_step(samples, settings)
    and has_no_break(samples, settings)
    and is_last_entry(samples, entry, band)
    and samples[entry].at - samples[0].at <= settings.timeout
    and (every at in 0..entry { samples[at].at - samples[0].at < settings.timeout })
    and samples[samples.size - 1].at - samples[entry].at >= settings.hold
}

spec fn are_acceptable(previous: Sample?, samples: [Sample]) -> Bool {
  every at, sample in samples {
    is_acceptable(if at == 0 { previous } else { samples[at - 1] }, sample)
  }
}

spec fn is_step(samples: [Sample], at: Int, settings: Settings) -> Bool {
  1 <= at < samples.size and jump_direction(samples[at - 1], samples[at], settings) is not none
}

// The target doesn't jump between any two of these samples.
spec fn has_no_step(samples: [Sample], settings: Settings) -> Bool {
  every at in 1..samples.size { not is_step(samples, at, settings) }
}

spec fn is_break(samples: [Sample], at: Int, settings: Settings) -> Bool {
  1 <= at < samples.size and is_outage(samples[at - 1], samples[at], settings)
}

spec fn has_no_break(samples: [Sample], settings: Settings) -> Bool {
  every at in 1..samples.size { not is_break(samples, at, settings) }
}

// The samples from `entry` on are all in the band, and the one before, if any, isn't.
spec fn is_last_entry(samples: [Sample], entry: Int, band: F64) -> Bool {
  0 <= entry <= samples.size
    and (every at in entry..samples.size { is_in_band(samples[at], band) })
    and (entry == 0 or not is_in_band(samples[entry - 1], band))
}

spec fn is_in_band(sample: Sample, band: F64) -> Bool {
  not is_apart(sample.value, sample.target, band)
}

// The laws about findings take a watcher with no latest sample, so each covers a new watcher's
// stream, and the stream that follows a declared break.

// Returns the findings after a stream. Any hunting among them is around a target that hasn't moved.
pub fn find_hunting(edit watcher: Watcher, samples: [Sample]) -> List<Finding> {
  proved require watcher.latest is none

  spec settings = old watcher.settings

  claim if are_acceptable(none, samples) { succeeds }
  claim if succeeds {
    every finding in result {
      if finding is :hunting(hunting) {
        any calm in 0..samples.size {
          any first in calm..samples.size { is_hunting(hunting, samples, calm, first, settings) }
        }
      }
    }
  }

  // Where the count of swings last started again, and where the current run of them began.
  spec var calm = 0
  spec var first = 0
  spec var step: Step? = none
  for at, sample in samples {
    invariant identical(step, latest_step(samples[..at], settings))
    invariant identical(watcher.latest_step, step)
    invariant identical(watcher.latest, samples[..at].last())
    invariant identical(watcher.settings, settings)
    invariant if watcher.swings is some(counter) {
      0 <= calm < at
        and identical(counter.lowest_target, lowest_target(samples[calm..at]))
        and identical(counter.highest_target, highest_target(samples[calm..at]))
        and -1e100 <= counter.lowest_target <= counter.highest_target <= 1e100
        and stays_put(samples, calm, at, settings)
    }

    invariant if watcher.swings is some(counter) {
      counter.last_side == last_side(samples[calm..at], step, settings)
    }

    invariant if watcher.swings?.run is some(run) {
      calm <= first < at
        and run.first_swing == samples[first].at
        and run.swings
          == count_swings(samples[calm..at], step, settings)
            - count_swings(samples[calm..first], step, settings)
    }

    invariant if watcher.swings?.run is some(run) {
      is_timed(run, swing_times(samples[calm..at], step, settings))
    }

    spec before = watcher.swings
    observe_exactly(edit watcher, sample)
    spec has_stayed = before is some(counter)
      and not is_break(samples, at, settings)
      and not is_apart(
        max(counter.highest_target, sample.target),
        min(counter.lowest_target, sample.target),
        settings.tolerance,
      )
    spec has_swung = before?.last_side != watcher.swings?.last_side
    spec step = latest_step(samples[..at + 1], settings)
    spec calm = if has_stayed { calm } else { at }
    spec first = if has_swung and watcher.swings?.run?.swings == 1 { at } else { first }
  }

  prove if watcher.swings?.hunting(settings) is some(hunting) {
    is_hunting(hunting, samples, calm, first, settings)
  }

  watcher.findings()
}

// The target has stayed put since the sample at `calm`. The swings that are reported are enough,
// and are just those that the value has made since then, from the sample at `first` on.
spec fn is_hunting(
  hunting: Hunting,
  samples: [Sample],
  calm: Int,
  first: Int,
  settings: Settings,
) -> Bool {
  step = latest_step(samples, settings)
  0 <= calm <= first < samples.size
    and stays_put(samples, calm, samples.size, settings)
    and hunting.since == samples[first].at
    and hunting.swings >= settings.hunting_swings
    and hunting.swings
      == count_swings(samples[calm..], step, settings)
        - count_swings(samples[calm..first], step, settings)
    and has_period(hunting, swing_times(samples[calm..], step, settings))
}

// The swings that are reported are the last of these. The period is the time that their whole
// cycles took, divided by how many there were.
spec fn has_period(hunting: Hunting, times: [Moment]) -> Bool {
  first = times.size - hunting.swings
  cycles = (hunting.swings - 1) / 2
  0 <= first < times.size
    and if cycles == 0 {
      hunting.period is none
    } else {
      hunting.period?.micros() == (times[first + 2 * cycles] - times[first]).micros() / cycles
    }
}

spec fn is_timed(run: Run, times: [Moment]) -> Bool {
  1 <= run.swings <= times.size
    and run.first_swing == times[times.size - run.swings]
    and run.last_return == times[times.size - 2 + run.swings % 2]
}

// So if every swing there and back in a run takes the same time, any period is that time.
pub proof fn steady_swings_give_their_period(hunting: Hunting, times: [Moment], cycle: Duration) {
  require has_period(hunting, times)
  require every at in times.size - hunting.swings + 2..times.size {
    times[at] - times[at - 2] == cycle
  }

  claim hunting.period is none or hunting.period == cycle

  cycles_add_up(times, times.size - hunting.swings, (hunting.swings - 1) / 2, cycle)
}

proof fn cycles_add_up(times: [Moment], first: Int, cycles: Int, cycle: Duration) {
  require 0 <= first <= first + 2 * cycles < times.size
  require every at in first + 2..times.size { times[at] - times[at - 2] == cycle }

  claim (times[first + 2 * cycles] - times[first]).micros() == cycles * cycle.micros()

  if cycles > 0 { cycles_add_up(times, first, cycles - 1, cycle) }
}

// None of these samples shows a step, no break comes between them, and their targets are all within
// the tolerance of each other.
spec fn stays_put(samples: [Sample], start: Int, end: Int, settings: Settings) -> Bool {
  0 <= start < end <= samples.size
    and (every at in start..end { not is_step(samples, at, settings) })
    and (every at in start + 1..end { not is_break(samples, at, settings) })
    and not is_apart(
      highest_target(samples[start..end]),
      lowest_target(samples[start..end]),
      settings.tolerance,
    )
}

spec fn lowest_target(samples: [Sample]) -> F64 {
  last = samples.last() else return 0.0
  earlier = samples[..samples.size - 1]
  if earlier.is_empty() { last.target } else { min(lowest_target(earlier), last.target) }
}

spec fn highest_target(samples: [Sample]) -> F64 {
  last = samples.last() else return 0.0
  earlier = samples[..samples.size - 1]
  if earlier.is_empty() { last.target } else { max(highest_target(earlier), last.target) }
}

// The latest step, unless a break has come since.
spec fn latest_step(samples: [Sample], settings: Settings) -> Step? {
  last = try samples.last()
  earlier = samples[..samples.size - 1]
  before = try earlier.last()
  if is_outage(before, last, settings) { return none }
  if jump_direction(before, last, settings) is none { return latest_step(earlier, settings) }
  Step { at: last.at, from: before.target, to: last.target, start_value: before.value }
}

// How often the value went from off target on one side to off target on the other, after this step.
spec fn count_swings(samples: [Sample], step: Step?, settings: Settings) -> Int {
  if samples.is_empty() { return 0 }
  earlier = count_swings(samples[..samples.size - 1], step, settings)
  if ends_with_swing(samples, step, settings) { earlier + 1 } else { earlier }
}

// When each of those swings came.
spec fn swing_times(samples: [Sample], step: Step?, settings: Settings) -> [Moment] {
  last = samples.last() else return []
  earlier = swing_times(samples[..samples.size - 1], step, settings)
  if ends_with_swing(samples, step, settings) { earlier + [last.at] } else { earlier }
}

spec fn ends_with_swing(samples: [Sample], step: Step?, settings: Settings) -> Bool {
  samples.last() is some(last)
    and swing_side(last, step, settings) is some(to)
    and last_side(samples[..samples.size - 1], step, settings) is some(from)
    and from != to
}

// The side that the value was on when it was last off target.
spec fn last_side(samples: [Sample], step: Step?, settings: Settings) -> Side? {
  last = try samples.last()
  swing_side(last, step, settings) else last_side(samples[..samples.size - 1], step, settings)
}

// Until a step's timeout, a value has to leave its band to be off target.
spec fn swing_side(sample: Sample, step: Step?, settings: Settings) -> Side? {
  if step is some(jump) and sample.at - jump.at < settings.timeout {
    return side_of(sample, band_for(jump.to - jump.from, settings))
  }

  side_of(sample, settings.tolerance)
}

spec fn side_of(sample: Sample, limit: F64) -> Side? {
  if not is_apart(sample.value, sample.target, limit) { return none }
  if sample.value - sample.target > 0.0 { :above } else { :below }
}

// Returns the findings after a stream. They have a leftover error just when the value has been off
// target on one side for as long as the timeout, with no step or break in that time.
pub fn find_leftover_error(edit watcher: Watcher, samples: [Sample]) -> List<Finding> {
  proved require watcher.latest is none

  spec settings = old watcher.settings

  claim if are_acceptable(none, samples) { succeeds }
  claim if succeeds and (any start in 0..samples.size { is_left_over(samples, start, settings) }) {
    result.any(finding => finding is :leftover_error(_))
  }

  claim if succeeds {
    every finding in result {
      if finding is :leftover_error(leftover) {
        any start in 0..samples.size {
          is_left_over(samples, start, settings)
            and leftover.since == samples[start].at
            and identical(
              leftover.error,
              samples[samples.size - 1].value - samples[samples.size - 1].target,
            )
        }
      }
    }
  }

  // Where the current excursion began.
  spec var began = 0
  for at, sample in samples {
    invariant identical(watcher.latest, samples[..at].last())
    invariant watcher.excursion?.side
      == if at == 0 { none } else { side_of(samples[at - 1], settings.tolerance) }
    invariant if watcher.excursion is some(excursion) {
      stays_off(samples, began, at, settings)
        and excursion.since == samples[began].at
        and (began == 0
          or is_step(samples, began, settings)
          or is_break(samples, began, settings)
          or side_of(samples[began - 1], settings.tolerance) != excursion.side)
        and every later in began..at { excursion.since <= samples[later].at }
    }

    spec goes_on = watcher.excursion is some(excursion)
      and excursion.side == side_of(sample, settings.tolerance)
      and not is_step(samples, at, settings)
      and not is_break(samples, at, settings)
    spec began = if goes_on { began } else { at }
    observe_exactly(edit watcher, sample)
  }

  watcher.findings()
}

spec fn is_left_over(samples: [Sample], start: Int, settings: Settings) -> Bool {
  stays_off(samples, start, samples.size, settings)
    and samples[samples.size - 1].at - samples[start].at >= settings.timeout
}

// These samples are all beyond the tolerance on the same side, with no step or break after the
// first.
spec fn stays_off(samples: [Sample], start: Int, end: Int, settings: Settings) -> Bool {
  0 <= start < end <= samples.size
    and side_of(samples[start], settings.tolerance) is not none
    and every at in start + 1..end {
      side_of(samples[at], settings.tolerance) == side_of(samples[start], settings.tolerance)
        and not is_step(samples, at, settings)
        and not is_break(samples, at, settings)
    }
}

// Returns the findings after a stream. A value that they call stuck has stayed within the tolerance
// of one reading since the time that they give, which is at least a timeout ago.
pub fn find_stuck(edit watcher: Watcher, samples: [Sample]) -> List<Finding> {
  proved require watcher.latest is none

  spec settings = old watcher.settings

  claim if are_acceptable(none, samples) { succeeds }
  claim if succeeds {
    every finding in result {
      if finding is :stuck(stuck) {
        any start in 0..samples.size {
          stays_still(samples, start, samples.size, settings)
            and stuck.since == samples[start].at
            and samples[samples.size - 1].at - stuck.since >= settings.timeout
        }
      }
    }
  }

  // Where the current spell began.
  spec var began = 0
  for at, sample in samples {
    invariant identical(watcher.latest, samples[..at].last())
    invariant if watcher.spell is some(spell) {
      stays_still(samples, began, at, settings)
        and identical(spell.first, samples[began])
        and spell.unanswered <= samples[at - 1].at - spell.first.at
        and if spell.has_step and watcher.current is some(response) {
          spell.unanswered <= response.step.at - spell.first.at
        }
    }

    spec goes_on = watcher.spell is some(spell)
      and not is_apart(sample.value, spell.first.value, settings.tolerance)
      and not is_break(samples, at, settings)
    spec began = if goes_on { began } else { at }
    observe_exactly(edit watcher, sample)
  }

  watcher.findings()
}

// The values of these samples are all within the tolerance of the first one's, with no break.
spec fn stays_still(samples: [Sample], start: Int, end: Int, settings: Settings) -> Bool {
  0 <= start < end <= samples.size and every at in start + 1..end {
    not is_apart(samples[at].value, samples[start].value, settings.tolerance)
      and not is_break(samples, at, settings)
  }
}

// Restarts a direction, and returns the findings once the response that was in progress has ended,
// or the events have run out. Whatever became of it, that direction has no measurement and isn't
// sluggish. So all that it has later comes from responses that began after the restart.
pub fn find_after_restart(
  edit watcher: Watcher,
  direction: Direction,
  events: [Event],
) -> List<Finding> {
  claim has_only_counts(watcher, direction)
  claim every finding in result {
    if finding is :sluggish(details) { details.direction != direction }
  }

  watcher.restart(direction)
  for event in events {
    invariant has_only_counts(watcher, direction)
    invariant if watcher.current?.step.direction() == direction {
      watcher.standing == :carried_over
    }

    if watcher.current is none { break }
    spec was = watcher
    match event {
      :sample(sample) => {
        ended = watcher.observe(sample) catch BadSample(_) { continue }
        spec jump = jump_direction(was.latest, sample, was.settings)
        proof adds_only_counts(
          was,
          watcher,
          direction,
          if jump is none { none } else { watcher.current },
          ended,
        )
        if ended is not none { break }
      }
      :declared_break => {
        ended = watcher.declare_break()
        proof adds_only_counts(was, watcher, direction, none, ended)
      }
      :restart(restarted) => watcher.restart(restarted)
    }
  }

  prove every class in watcher.classes(direction) {
    class.summary.delay.baseline is none
      and class.summary.rise_time.baseline is none
      and class.summary.settling_time.baseline is none
  }

  watcher.findings()
}

proof fn adds_only_counts(
  was: Watcher,
  now: Watcher,
  direction: Direction,
  started: Response?,
  ended: Response?,
) {
  require has_only_counts(was, direction), are_updated(was, now, started, ended)
  require if ended?.step.direction() == direction { was.standing == :carried_over }

  claim has_only_counts(now, direction)
}

spec fn has_only_counts(watcher: Watcher, direction: Direction) -> Bool {
  is_unmeasured(watcher.summary(direction))
    and every class in watcher.classes(direction) { is_unmeasured(class.summary) }
}

spec fn is_unmeasured(summary: Summary) -> Bool {
  not summary.is_timing_out
    and summary.overdue == 0
    and every trend in trends_of(summary) { trend.count == 0 }
}

// Gives one stream to two watchers, and returns each with the response that the last event ended.
// Any stream can stop there, so this covers every response. The second watcher may have other size
// limits, and may skip the restarts.
pub fn watch_twice(
  settings: Settings,
  size_limits: SizeLimits,
  skips_restarts: Bool,
  events: [Event],
) -> (Watched, Watched) {
  claim if are_all_acceptable(events) { succeeds }
  claim if succeeds {
    are_alike(result.0.watcher, result.1.watcher)
      and is_same_response(result.0.ended, result.1.ended)
  }

  var one = Watcher.new(settings), other = Watcher.new(Settings { ..settings, size_limits })
  var one_ended: Response? = none, other_ended: Response? = none
  for at, event in events {
    invariant identical(one.latest, latest_sample(events[..at]))
    invariant are_alike(one, other) and is_same_response(one_ended, other_ended)

    (one_ended, other_ended) = match event {
      :sample(sample) => observe_both(edit one, edit other, sample)
      :declared_break => (one.declare_break(), other.declare_break())
      :restart(direction) => {
        one.restart(direction)
        if not skips_restarts { other.restart(direction) }
        (none, none)
      }
    }
  }

  (Watched { watcher: one, ended: one_ended }, Watched { watcher: other, ended: other_ended })
}

pub data Watched { watcher: Watcher, ended: Response? }

fn observe_both(edit one: Watcher, edit other: Watcher, sample: Sample) -> (Response?, Response?) {
  proved require are_alike(one, other)

  claim succeeds == is_acceptable(old one.latest, sample)
  claim if succeeds { identical(one.latest, some(sample)) }
  claim if succeeds { is_same_response(result.0, result.1) }
  claim if succeeds { are_alike(one, other) }

  spec was = one
  spec other_was = other
  ended = (observe_exactly(edit one, sample), observe_exactly(edit other, sample))
  proof turns_alike(
    was.current,
    other_was.current,
    :next_sample(sample),
    was.settings,
    other_was.settings,
  )
  prove identical(one.latest_step, other.latest_step)
  prove if one.latest_step is some(step) {
    is_same_response(begun(step, sample, was.settings), begun(step, sample, other_was.settings))
  }

  prove is_same_response(one.current, other.current) by {
    cases jump_direction(was.latest, sample, was.settings) is none
  }

  prove identical(one.excursion, other.excursion)
  prove identical(one.swings, other.swings)
  prove identical(one.spell, other.spell)
  ended
}

proof fn turns_alike(a: Response?, b: Response?, turn: Turn, settings: Settings, others: Settings) {
  require is_same_response(a, b), (settings.hold, settings.timeout) == (others.hold, others.timeout)

  claim is_same_response(after_turn(a, turn, settings), after_turn(b, turn, others))
}

// Two such watchers report the same leftover error, hunting and stuck value.
pub proof fn limits_only_change_sluggishness(one: Watcher, other: Watcher) {
  require are_alike(one, other)

  claim every finding in one.findings() {
    finding is :sluggish(_) or any twin in other.findings() { identical(twin, finding) }
  }
}

spec fn are_all_acceptable(events: [Event]) -> Bool {
  every at, event in events {
    if event is :sample(sample) { is_acceptable(latest_sample(events[..at]), sample) }
  }
}

// They're the same but for their size limits, their summaries and the class of a response.
spec fn are_alike(one: Watcher, other: Watcher) -> Bool {
  identical(one.settings, Settings { ..other.settings, size_limits: one.settings.size_limits })
    and identical((one.latest, one.latest_step), (other.latest, other.latest_step))
    and identical(
      (one.excursion, one.swings, one.spell),
      (other.excursion, other.swings, other.spell),
    )
    and is_same_response(one.current, other.current)
}

// They have the same step, outcome and measures, or there's neither.
spec fn is_same_response(one: Response?, other: Response?) -> Bool {
  a = one else return other is none
  other is some(b)
    and identical((a.step, a.outcome, a.band), (b.step, b.outcome, b.band))
    and (a.elapsed, a.in_band_since) == (b.elapsed, b.in_band_since)
    and (a.delay, a.rise_time) == (b.delay, b.rise_time)
    and identical((a.overshoot, a.leftover_error), (b.overshoot, b.leftover_error))
}

// Calls `observe`, and says just what becomes of each part of the watcher. These claims aren't
// rules, since they're written in terms of the parts' own code. They only spare the laws from
// reading `observe` again, when they follow a part through a stream or compare two watchers.
fn observe_exactly(edit watcher: Watcher, sample: Sample) -> ignorable Response? fails BadSample {
  spec was = old watcher
  spec settings = was.settings
  spec is_jump = jump_direction(was.latest, sample, settings) is not none
  spec is_break = is_outage(was.latest, sample, settings)
  spec is_afresh = is_break or is_jump
  spec turn = if is_break {
    Turn.stream_break
  } else if is_jump {
    Turn.next_step(sample.at)
  } else {
    Turn.next_sample(sample)
  }

  spec moved = after_turn(was.current, turn, settings)

  claim succeeds == is_acceptable(was.latest, sample)
  claim identical(watcher.settings, settings)
  claim if succeeds { identical(watcher.latest, some(sample)) }
  claim if succeeds { identical(result, if_ended(moved)) }
  claim if succeeds and not is_jump {
    identical(watcher.current, if_in_progress(moved))
      and identical(watcher.latest_step, if is_break { none } else { was.latest_step })
  }

  claim if succeeds and is_jump and was.latest is some(before) {
    step = Step { at: sample.at, from: before.target, to: sample.target, start_value: before.value }
    identical(watcher.latest_step, some(step))
      and identical(watcher.current, begun(step, sample, settings))
  }

  claim if succeeds {
    previous = if is_afresh { none } else { was.excursion }
    identical(watcher.excursion, Excursion.after(previous, sample, settings.tolerance))
  }

  claim if succeeds and watcher.current is none {
    previous = if is_afresh { none } else { was.swings }
    identical(
      watcher.swings,
      some(SwingCounter.after(previous, sample, watcher.latest_step, settings)),
    )
  }

  claim if succeeds {
    still = StillSpell.after(if is_break { none } else { was.spell }, sample, settings.tolerance)
    identical(watcher.spell, some(if is_jump { with_step(still, result) } else { still }))
  }

  watcher.observe(sample)
}

spec fn with_step(spell: StillSpell, ended: Response?) -> StillSpell {
  var counted = spell
  counted.count_step(ended)
  counted
}
