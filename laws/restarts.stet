// After a restart, nothing in that direction rests on an earlier response.
part of proved

// Restarts a direction, and returns the findings once the response that was in progress has ended,
// or the events have run out. Whatever became of it, that direction has no measurement and isn't
// sluggish. So all that it has later comes from responses that began after the restart.
pub fn find_after_restart(
  edit watcher: Watcher,
  direction: Direction,
  events: [Event],
) -> List<Finding> {
  claim has_only_counts(watcher, direction)
  claim every finding in result {
    if finding is :sluggish(details) { details.direction != direction }
  }

  watcher.restart(direction)
  for event in events {
    invariant has_only_counts(watcher, direction)
    invariant if watcher.current?.step.direction() == direction {
      watcher.standing == :carried_over
    }

    if watcher.current is none { break }
    spec was = watcher
    match event {
      :sample(sample) => {
        ended = watcher.observe(sample) catch BadSample(_) { continue }
        spec jump = jump_direction(was.latest, sample, was.settings)
        proof adds_only_counts(
          was,
          watcher,
          direction,
          if jump is none { none } else { watcher.current },
          ended,
        )
        if ended is not none { break }
      }
      :declared_break => {
        ended = watcher.declare_break()
        proof adds_only_counts(was, watcher, direction, none, ended)
      }
      :restart(restarted) => watcher.restart(restarted)
    }
  }

  prove every class in watcher.classes(direction) {
    class.summary.delay.baseline is none
      and class.summary.rise_time.baseline is none
      and class.summary.settling_time.baseline is none
  }

  watcher.findings()
}

proof fn adds_only_counts(
  was: Watcher,
  now: Watcher,
  direction: Direction,
  started: Response?,
  ended: Response?,
) {
  require has_only_counts(was, direction), are_updated(was, now, started, ended)
  require if ended?.step.direction() == direction { was.standing == :carried_over }

  claim has_only_counts(now, direction)
}

spec fn has_only_counts(watcher: Watcher, direction: Direction) -> Bool {
  is_unmeasured(watcher.summary(direction))
    and every class in watcher.classes(direction) { is_unmeasured(class.summary) }
}

spec fn is_unmeasured(summary: Summary) -> Bool {
  not summary.is_timing_out
    and summary.overdue == 0
    and every trend in trends_of(summary) { trend.count == 0 }
}
