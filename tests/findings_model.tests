// Compares the findings, after every sample, with a slow model that rereads the whole stream.
import random
import stepwatch {
  Direction, Finding, Hunting, LeftoverError, Sample, Settings, SizeClass, Slowdown, Sluggishness,
  Stuck, Symptom, Watcher,
}
import ./generators {
  Restart, ailing_stream, random_breaks, random_limits, random_restarts, random_settings,
}
import ./helpers { kind_of }
import ./model {
  Grade, answered_times, in_record, mean, model_classes, model_grades, outage_positions,
  step_positions, trusted_delays,
}

fn model_findings(
  stream: [Sample],
  breaks: [Int],
  restarts: [Restart],
  settings: Settings,
) -> List<Finding> {
  grades = model_grades(stream, breaks, settings)
  var found = List<Finding>()
  for direction in Direction.all {
    ended = in_record(grades, direction, restarts).filter(it => it.ended_by is not none)
    for symptom in model_symptoms(ended.filter(it => not it.is_carried_over), settings) {
      found.push(:sluggish(Sluggishness { direction, symptom }))
    }
  }

  found + model_stretch_findings(stream[(breaks.max() else 0)..], settings)
}

// Judges the samples since the last break, as if they were the whole stream.
fn model_stretch_findings(stream: [Sample], settings: Settings) -> List<Finding> {
  grades = model_grades(stream, [], settings)
  var found = List<Finding>()
  last_step = step_positions(stream, [], settings).last() else 0
  if model_leftover_error(stream[last_step..], settings) is some(details) {
    found.push(:leftover_error(details))
  }

  // Swings count from the sample that ends the last response.
  calm = if grades.last() is some(grade) { grade.ended_by else stream.size } else { 0 }
  if model_hunting(stream[calm..], grades.last(), settings) is some(details) {
    found.push(:hunting(details))
  }

  if model_stuck(stream, grades, settings) is some(details) { found.push(:stuck(details)) }
  found
}

// Judges one direction by its responses that have ended.
fn model_symptoms(grades: [Grade], settings: Settings) -> List<Symptom> {
  var found = List<Symptom>()
  for class in model_classes(settings) {
    own = grades.filter(it => it.size_class == class)
    delays = trusted_delays(own)
    rises = own.filter_map(it => it.rise_time)
    settlings = answered_times(own)
    if model_slowdown(delays, class, settings) is some(by) { found.push(:longer_delay(by)) }
    if model_slowdown(rises, class, settings) is some(by) { found.push(:slower_rise(by)) }
    if model_slowdown(settlings, class, settings) is some(by) { found.push(:slower_settling(by)) }
  }

  last_answered = grades.find_last_where(it => it.outcome is :settled(_) and it.delay is not none)
  unanswered = grades[(last_answered else -1) + 1..]
  if unanswered.any(it => it.outcome == :timed_out) { found.push(:timing_out) }

  // No settling time has entered a trend since these ended, so the baselines are those that they
  // met.
  overdue = unanswered.count(it => {
    in_class = answered_times(grades.filter(other => other.size_class == it.size_class))
    history = if in_class.size >= settings.window { in_class } else { answered_times(grades) }
    soonest = it.in_band_since.map(entry => entry - it.step.at) else it.elapsed
    it.outcome == :interrupted and is_too_slow([soonest], history, settings)
  })

  if overdue >= settings.window { found.push(:falling_behind) }
  found
}

fn model_slowdown(times: [Duration], size_class: SizeClass, settings: Settings) -> Slowdown? {
  recent = times.last_items(settings.window)
  if not is_too_slow(recent, times, settings) { return none }
  Slowdown {
    baseline: try mean(times[..settings.window].map(time => time.float_seconds())),
    recent: try mean(recent.map(time => time.float_seconds())),
    size_class,
  }
}

// Whether the mean of `times` is over the limit that the first window of `history` sets. Nothing is
// divided, and the factors here are whole quarters, so nothing rounds.
fn is_too_slow(times: [Duration], history: [Duration], settings: Settings) -> Bool {
  window = settings.window
  if history.size < window { return false }
  allowed = settings.sluggish_factor * total_micros(history[..window])
    + F64(window * settings.sluggish_margin.micros())
  total_micros(times) * F64(window) > allowed * F64(times.size)
}

fn total_micros(times: [Duration]) -> F64 { F64(times.sum(time => time.micros())) }

// Judges the samples since the last step.
fn model_leftover_error(samples: [Sample], settings: Settings) -> LeftoverError? {
  latest = try samples.last()
  sign = if latest.value > latest.target { 1.0 } else { -1.0 }
  last_elsewhere =
    samples.find_last_where(it => { sign * (it.value - it.target) <= settings.tolerance })

  since = try samples.get((last_elsewhere else -1) + 1)?.at
  if latest.at < since + settings.timeout { return none }
  LeftoverError { since, error: latest.value - latest.target }
}

// Judges the samples since the last response, if there was one.
fn model_hunting(samples: [Sample], last: Grade?, settings: Settings) -> Hunting? {
  var moved = 0
  for i, sample in samples {
    if samples[moved..i].any(it => (sample.target - it.target).abs() > settings.tolerance) {
      moved = i
    }
  }

  strays = samples[moved..].filter(it => {
    error = (it.value - it.target).abs()
    is_ringing =
      last is some(grade) and it.at < grade.step.at + settings.timeout and error <= grade.band
    error > settings.tolerance and not is_ringing
  })

  var swings = List<Int>()
  for i in 1..strays.size {
    if is_above(strays[i]) != is_above(strays[i - 1]) { swings.push(i) }
  }

  // The run is found by going back from now, as far as the first wait that's too long.
  var run = List<Int>(), later = try samples.last()?.at
  for i in reverse swings {
    if later > strays[i].at + (settings.swing_gap else settings.timeout) { break }
    run.insert(0, i)
    later = strays[i].at
  }

  if run.size < settings.hunting_swings { return none }
  since = strays[run[0]].at
  returns = run[1..].filter(i => is_above(strays[i]) == is_above(strays[run[0]]))
  Hunting {
    swings: run.size,
    since,
    amplitude: try strays[run[0]..].map(it => (it.value - it.target).abs()).max_by(size => size),
    period: returns.last().map(i => (strays[i].at - since) / returns.size),
  }
}

fn is_above(sample: Sample) -> Bool { sample.value > sample.target }

fn model_stuck(stream: [Sample], grades: [Grade], settings: Settings) -> Stuck? {
  var first = 0
  for i, sample in stream {
    if (sample.value - stream[first].value).abs() > settings.tolerance { first = i }
  }

  steps_in_spell = step_positions(stream, [], settings).count(position => position >= first)
  unanswered = grades.last_items(steps_in_spell)
    .filter(it => { it.outcome == :interrupted and it.in_band_since is none })

  if unanswered.sum(it => it.elapsed.micros()) < settings.timeout.micros() { return none }
  Stuck { since: stream[first].at }
}

// Returns all that was found along the way, once it has checked that the model found the same.
fn expect_same_findings(seed: Int, has_limits: Bool, has_restarts: Bool) -> List<Finding> {
  var rng = random.new(seed), found = List<Finding>()
  var settings = random_settings(edit rng)
  if has_limits { settings.size_limits = random_limits(edit rng) }
  var stream = ailing_stream(edit rng)
  declared = random_breaks(edit rng, edit stream)
  restarts = if has_restarts { random_restarts(edit rng, stream) } else { [] }
  var watcher = Watcher.new(settings), made = List<Restart>()
  expect watcher.findings().is_empty()
  for i, sample in stream {
    watcher.observe(sample)
    seen = stream[..i + 1]
    breaks = declared.filter(position => position <= i) + outage_positions(seen, settings)
    expect watcher.findings() == model_findings(seen, breaks, made, settings)
    found.append(watcher.findings())
    for restart in restarts.filter(it => it.position == i + 1) {
      watcher.restart(restart.direction)
      made.push(restart)
      expect watcher.findings() == model_findings(seen, breaks, made, settings)
    }

    if declared.has(i + 1) {
      watcher.declare_break()
      expect watcher.findings() == model_findings(seen, breaks + [i + 1], made, settings)
    }
  }

  found
}

test "the findings agree with the model on streams that reach every kind" {
  has_limits = each(false, true)
  has_restarts = each(false, true)
  var streams_with = Map<Text, Int>()

  // A record that's restarted has less time to learn a baseline, so it takes more streams.
  for seed in 0..(if has_restarts { 2000 } else { 1000 }) {
    for kind in Set.of(expect_same_findings(seed, has_limits, has_restarts).map(kind_of)) {
      streams_with.increment(kind)
    }
  }

  expect streams_with.size == 14
  for _, streams in streams_with { expect streams >= 20 }
}

test "the findings agree with the model on any ailing stream" (seed: Int) {
  _ = expect_same_findings(seed, has_limits: each(false, true), has_restarts: each(false, true))
}
