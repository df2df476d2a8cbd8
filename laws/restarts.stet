// After a restart, nothing in that direction rests on an earlier response.
part of proved

// Restarts a direction, and returns the findings once the response that was in progress has ended,
// or the events have run out. Whatever became of it, that direction has no measurement and isn't
// sluggish. So all that it has later comes from responses that began after the restart.
pub fn find_after_restart(
  edit watcher: Watcher,
  direction: Direction,
  events: [Event],
) -> List<Finding> {
  spec window = old watcher.settings.window

  claim watcher.record(direction).has_only_counts(window)
  claim every finding in result {
    if finding is :sluggish(details) { details.direction != direction }
  }

  watcher.restart(direction)
  for event in events {
    invariant watcher.settings.window == window
    invariant watcher.record(direction).has_only_counts(window)
    invariant if watcher.current?.step.direction() == direction {
      watcher.standing == :carried_over
    }

    if watcher.current is none { break }
    spec was = watcher
    match event {
      :sample(sample) => {
        ended = watcher.observe(sample) catch BadSample(_) {
          prove identical(watcher.record(direction), was.record(direction))
          continue
        }

        spec jump = jump_direction(was.latest, sample, was.settings)
        proof adds_only_counts(
          was,
          watcher,
          direction,
          if jump is none { none } else { watcher.current },
          ended,
        )
        if ended is not none { break }
      }
      :declared_break => {
        ended = watcher.declare_break()
        proof adds_only_counts(was, watcher, direction, none, ended)
      }
      :restart(restarted) => {
        watcher.restart(restarted)
        prove watcher.record(direction).has_only_counts(window) by { cases restarted, direction }
      }
    }
  }

  proof counts_show_no_symptom(watcher.record(direction), watcher.settings)
  watcher.findings()
}

proof fn adds_only_counts(
  was: Watcher,
  now: Watcher,
  direction: Direction,
  started: Response?,
  ended: Response?,
) {
  spec window = was.settings.window

  require was.record(direction).has_only_counts(window), are_updated(was, now, started, ended)
  require if ended?.step.direction() == direction { was.standing == :carried_over }

  claim now.record(direction).has_only_counts(window)
}

proof fn counts_show_no_symptom(record: Record, settings: Settings) {
  require record.has_only_counts(settings.window)

  claim every symptom: Symptom { not is_founded(symptom, record, settings) }

  prove every class in record.classes {
    class.summary.delay.baseline is none
      and class.summary.rise_time.baseline is none
      and class.summary.settling_time.baseline is none
  }
}
