// Size limits and restarts only change the summaries and sluggishness.
part of proved

// A watcher, and the response that the last event ended.
pub data Watched { watcher: Watcher, ended: Response? }

pub data Twins { one: Watched, other: Watched }

// Gives one stream to two watchers, each with its own size limits and its own restarts. The first
// makes the stream's restarts, and the other makes those that are listed by their positions in it,
// which may be the same, others or none. Any stream can stop here, so this covers every response.
pub fn watch_twice(
  settings: Settings,
  events: [Event],
  other_limits: SizeLimits,
  other_restarts: Map<Int, Direction>,
) -> Twins {
  claim if are_all_acceptable(events) { succeeds }
  claim if succeeds {
    are_alike(result.one.watcher, result.other.watcher)
      and is_same_response(result.one.ended, result.other.ended)
  }

  var one = Watcher.new(settings)
  var other = Watcher.new(Settings { ..settings, size_limits: other_limits })
  var one_ended: Response? = none, other_ended: Response? = none
  for at, event in events {
    invariant identical(one.latest, latest_sample(events[..at]))
    invariant are_alike(one, other) and is_same_response(one_ended, other_ended)

    if other_restarts.get(at) is some(direction) { other.restart(direction) }
    (one_ended, other_ended) = match event {
      :sample(sample) => observe_both(edit one, edit other, sample)
      :declared_break => (one.declare_break(), other.declare_break())
      :restart(direction) => {
        one.restart(direction)
        (none, none)
      }
    }
  }

  Twins {
    one: Watched { watcher: one, ended: one_ended },
    other: Watched { watcher: other, ended: other_ended },
  }
}

fn observe_both(edit one: Watcher, edit other: Watcher, sample: Sample) -> (Response?, Response?) {
  proved require are_alike(one, other)

  claim succeeds == is_acceptable(old one.latest, sample)
  claim if succeeds { identical(one.latest, some(sample)) }
  claim if succeeds and result is (one_ended, other_ended) {
    is_same_response(one_ended, other_ended)
  }

  claim if succeeds { are_alike(one, other) }

  spec was = one
  spec other_was = other
  ended = (observe_exactly(edit one, sample), observe_exactly(edit other, sample))
  proof turns_alike(
    was.current,
    other_was.current,
    :next_sample(sample),
    was.settings,
    other_was.settings,
  )
  prove identical(one.latest_step, other.latest_step)
  prove if one.latest_step is some(step) {
    is_same_response(begun(step, sample, was.settings), begun(step, sample, other_was.settings))
  }

  prove is_same_response(one.current, other.current) by {
    cases jump_direction(was.latest, sample, was.settings) is none
  }

  prove identical(one.excursion, other.excursion)
  prove identical(one.swings, other.swings)
  prove is_same_response(ended.0, ended.1)
  prove identical(one.spell, other.spell) by {
    cases jump_direction(was.latest, sample, was.settings) is none
  }

  ended
}

proof fn turns_alike(a: Response?, b: Response?, turn: Turn, settings: Settings, others: Settings) {
  require is_same_response(a, b), (settings.hold, settings.timeout) == (others.hold, others.timeout)

  claim is_same_response(after_turn(a, turn, settings), after_turn(b, turn, others))
}

// Two such watchers report the same leftover error, hunting and stuck value.
pub proof fn limits_and_restarts_only_change_sluggishness(one: Watcher, other: Watcher) {
  require are_alike(one, other)

  claim every finding in one.findings() {
    finding is :sluggish(_) or any twin in other.findings() { identical(twin, finding) }
  }
}

// They're the same but for their size limits, their records, and a response's class and
// standing.
spec fn are_alike(one: Watcher, other: Watcher) -> Bool {
  identical(one.settings, Settings { ..other.settings, size_limits: one.settings.size_limits })
    and identical((one.latest, one.latest_step), (other.latest, other.latest_step))
    and identical(
      (one.excursion, one.swings, one.spell),
      (other.excursion, other.swings, other.spell),
    )
    and is_same_response(one.current, other.current)
}

// They have the same step, outcome and measures, or there's neither.
spec fn is_same_response(one: Response?, other: Response?) -> Bool {
  a = one else return other is none
  other is some(b)
    and identical((a.step, a.outcome, a.band), (b.step, b.outcome, b.band))
    and (a.elapsed, a.in_band_since) == (b.elapsed, b.in_band_since)
    and (a.delay, a.rise_time) == (b.delay, b.rise_time)
    and identical((a.overshoot, a.leftover_error), (b.overshoot, b.leftover_error))
}
