// After a restart, nothing in that direction rests on an earlier response.
part of proved

// Restarts a direction, and returns the findings once the response that was in progress has ended,
// or the events have run out. Whatever became of it, that direction has no measurement and isn't
// sluggish. So all that it has later comes from responses that began after the restart.
pub fn find_after_restart(
  edit watcher: Watcher,
  direction: Direction,
  events: [Event],
) -> List<Finding> {
  spec window = old watcher.settings.window

  claim watcher.record(direction).has_only_counts(window)
  claim every finding in result {
    if finding is :sluggish(details) { details.direction != direction }
  }

  restart_fresh(edit watcher, direction, direction)
  for event in events {
    // The direction stays fresh for as long as the response from before the restart goes on.
    invariant watcher.settings.window == window and is_fresh(watcher, direction)

    if watcher.current is none { break }
    match event {
      :sample(sample) => {
        ended = observe_fresh(edit watcher, direction, sample) catch BadSample(_) { continue }
        if ended is not none { break }
      }
      :declared_break => break_fresh(edit watcher, direction)
      :restart(restarted) => restart_fresh(edit watcher, direction, restarted)
    }
  }

  proof counts_show_no_symptom(watcher.record(direction), watcher.settings)
  watcher.findings()
}

// The direction has only counts, and any response of its own that's in progress will only add one.
spec fn is_fresh(watcher: Watcher, direction: Direction) -> Bool {
  watcher.record(direction).has_only_counts(watcher.settings.window)
    and if watcher.current?.step.direction() == direction { watcher.standing == :carried_over }
}

// These three make one call each, which keeps the proofs small.
fn observe_fresh(edit watcher: Watcher, direction: Direction, sample: Sample) -> Response?
    fails BadSample {
  proved require is_fresh(watcher, direction), watcher.current is not none

  claim identical(watcher.settings, old watcher.settings)
  claim watcher.record(direction).has_only_counts(watcher.settings.window)
  claim if fails or result is none { is_fresh(watcher, direction) }

  spec was = watcher
  spec is_jump = jump_direction(was.latest, sample, was.settings) is not none
  ended = watcher.observe(sample)
  proof adds_only_counts(
    was,
    watcher,
    direction,
    if is_jump { watcher.current } else { none },
    ended,
  )
  ended
}

fn break_fresh(edit watcher: Watcher, direction: Direction) {
  proved require is_fresh(watcher, direction)

  claim identical(watcher.settings, old watcher.settings) and is_fresh(watcher, direction)

  ended = watcher.declare_break()
  proof adds_only_counts(old watcher, watcher, direction, none, ended)
}

fn restart_fresh(edit watcher: Watcher, direction: Direction, restarted: Direction) {
  proved require restarted == direction or is_fresh(watcher, direction)

  claim identical(watcher.settings, old watcher.settings) and is_fresh(watcher, direction)

  watcher.restart(restarted)
}

proof fn adds_only_counts(
  was: Watcher,
  now: Watcher,
  direction: Direction,
  started: Response?,
  ended: Response?,
) {
  spec window = was.settings.window

  require was.record(direction).has_only_counts(window), are_updated(was, now, started, ended)
  require if ended?.step.direction() == direction { was.standing == :carried_over }

  claim now.record(direction).has_only_counts(window)
}

proof fn counts_show_no_symptom(record: Record, settings: Settings) {
  require record.has_only_counts(settings.window)

  claim every symptom: Symptom { not is_founded(symptom, record, settings) }

  prove every class in record.classes {
    class.summary.delay.baseline is none
      and class.summary.rise_time.baseline is none
      and class.summary.settling_time.baseline is none
  }
}
