// What the laws share: ways to describe a stream, and to follow a watcher through one.
part of proved

pub type Event = sample(Sample) | declared_break | restart(Direction)

// The sample that the next one follows. There's none after a declared break.
spec fn latest_sample(events: [Event]) -> Sample? {
  match try events.last() {
    :sample(sample) => sample
    :declared_break => none
    :restart(_) => latest_sample(events[..events.size - 1])
  }
}

spec fn are_all_acceptable(events: [Event]) -> Bool {
  every at, event in events {
    if event is :sample(sample) { is_acceptable(latest_sample(events[..at]), sample) }
  }
}

spec fn are_acceptable(previous: Sample?, samples: [Sample]) -> Bool {
  every at, sample in samples {
    is_acceptable(if at == 0 { previous } else { samples[at - 1] }, sample)
  }
}

spec fn is_step(samples: [Sample], at: Int, settings: Settings) -> Bool {
  1 <= at < samples.size and jump_direction(samples[at - 1], samples[at], settings) is not none
}

spec fn is_break(samples: [Sample], at: Int, settings: Settings) -> Bool {
  1 <= at < samples.size and is_outage(samples[at - 1], samples[at], settings)
}

// How far from the target the band reaches, after the target has jumped by this much.
spec fn band_for(jump: F64, settings: Settings) -> F64 {
  max(settings.tolerance, settings.relative_tolerance * jump.abs())
}

spec fn side_of(sample: Sample, limit: F64) -> Side? {
  if not is_apart(sample.value, sample.target, limit) { return none }
  if sample.value - sample.target > 0.0 { :above } else { :below }
}

// Calls `observe`, and says just what becomes of each part of the watcher. These claims aren't
// rules, since they're written in terms of the parts' own code. They only spare the laws from
// reading `observe` again, when they follow a part through a stream or compare two watchers.
fn observe_exactly(edit watcher: Watcher, sample: Sample) -> ignorable Response? fails BadSample {
  spec was = old watcher
  spec settings = was.settings
  spec is_jump = jump_direction(was.latest, sample, settings) is not none
  spec is_break = is_outage(was.latest, sample, settings)
  spec is_afresh = is_break or is_jump
  spec turn = if is_break {
    Turn.stream_break
  } else if is_jump {
    Turn.next_step(sample.at)
  } else {
    Turn.next_sample(sample)
  }

  spec moved = after_turn(was.current, turn, settings)

  claim succeeds == is_acceptable(was.latest, sample)
  claim identical(watcher.settings, settings)
  claim if succeeds { identical(watcher.latest, some(sample)) }
  claim if succeeds { identical(result, if_ended(moved)) }
  claim if succeeds and not is_jump {
    identical(watcher.current, if_in_progress(moved))
      and identical(watcher.latest_step, if is_break { none } else { was.latest_step })
  }

  claim if succeeds and is_jump and was.latest is some(before) {
    step = Step { at: sample.at, from: before.target, to: sample.target, start_value: before.value }
    identical(watcher.latest_step, some(step))
      and identical(watcher.current, begun(step, sample, settings))
  }

  claim if succeeds {
    previous = if is_afresh { none } else { was.excursion }
    identical(watcher.excursion, Excursion.after(previous, sample, settings.tolerance))
  }

  claim if succeeds and watcher.current is none {
    previous = if is_afresh { none } else { was.swings }
    identical(
      watcher.swings,
      some(SwingCounter.after(previous, sample, watcher.latest_step, settings)),
    )
  }

  claim if succeeds {
    still = StillSpell.after(if is_break { none } else { was.spell }, sample, settings.tolerance)
    identical(watcher.spell, some(if is_jump { with_step(still, result) } else { still }))
  }

  watcher.observe(sample)
}

spec fn with_step(spell: StillSpell, ended: Response?) -> StillSpell {
  var counted = spell
  counted.count_step(ended)
  counted
}
