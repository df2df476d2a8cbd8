// Compares the watcher with a slow model, which keeps the whole stream and grades it afterward.
import random
import stepwatch {
  Direction, Outcome, Record, Response, Sample, Settings, SizeClass, Step, Summary, Trend, Watcher,
}
import ./generators { Restart, random_breaks, random_limits, random_restarts, random_silence, tick }

pub data Grade {
  step: Step,
  direction: Direction,
  size_class: SizeClass,
  outcome: Outcome,
  // The positions in the stream of the samples that showed the step, and ended the response.
  begun_by: Int,
  ended_by: Int?,
  elapsed: Duration,
  band: F64,
  in_band_since: Moment?,
  delay: Duration?,
  rise_time: Duration?,
  overshoot: F64?,
  leftover_error: F64,
  // A response doesn't show these, so they're left for `in_record` to work out.
  has_head_start: Bool = false,
  is_carried_over: Bool = false,
}

pub fn Grade.settling_time(self) -> Duration? {
  if @outcome is :settled(time) { time } else { none }
}

// The delays that belong in a trend.
pub fn trusted_delays(grades: [Grade]) -> List<Duration> {
  grades.filter(it => not it.has_head_start).filter_map(it => it.delay)
}

// The settling times that belong in a trend.
pub fn answered_times(grades: [Grade]) -> List<Duration> {
  grades.filter(it => it.delay is not none).filter_map(it => it.settling_time())
}

// The grades in a direction's record after these restarts: those that hadn't ended before any.
pub fn in_record(grades: [Grade], direction: Direction, restarts: [Restart]) -> List<Grade> {
  own = restarts.filter(it => it.direction == direction)
  var kept = List<Grade>()
  for i, grade in grades {
    has_gone = grade.ended_by is some(end) and own.any(restart => end < restart.position)
    if grade.direction != direction or has_gone { continue }
    has_head_start = grades.get(i - 1) is some(last)
      and (last.direction, last.outcome) == (direction, :interrupted)
      and last.ended_by == grade.begun_by
    is_carried_over = own.any(restart => grade.begun_by < restart.position)
    kept.push(Grade { ..grade, has_head_start, is_carried_over })
  }

  kept
}

fn grade_of(response: Response, begun_by: Int, ended_by: Int?) -> Grade {
  Grade {
    step: response.step,
    direction: response.step.direction(),
    size_class: response.size_class,
    outcome: response.outcome,
    begun_by,
    ended_by,
    elapsed: response.elapsed,
    band: response.band,
    in_band_since: response.in_band_since,
    delay: response.delay,
    rise_time: response.rise_time,
    overshoot: response.overshoot,
    leftover_error: response.leftover_error,
  }
}

// Cuts the stream at each step and each break, and grades the pieces that begin with a step. A
// break is given as the position of the sample after it.
pub fn model_grades(stream: [Sample], breaks: [Int], settings: Settings) -> List<Grade> {
  starts = step_positions(stream, breaks, settings)
  cuts = (starts + breaks).sorted()
  starts.map(first => {
    next = cuts.first_where(cut => cut > first) else stream.size
    model_grade(stream, first, next, breaks.has(next), settings)
  })
}

pub fn outage_positions(stream: [Sample], settings: Settings) -> List<Int> {
  longest = settings.longest_silence else return []
  var ends = List<Int>()
  for i in 1..stream.size {
    if stream[i].at > stream[i - 1].at + longest { ends.push(i) }
  }

  ends
}

pub fn step_positions(stream: [Sample], breaks: [Int], settings: Settings) -> List<Int> {
  var starts = List<Int>()
  for i in 1..stream.size {
    if breaks.has(i) { continue }
    if (stream[i].target - stream[i - 1].target).abs() > settings.step_threshold { starts.push(i) }
  }

  starts
}

fn model_grade(
  stream: [Sample],
  first: Int,
  next: Int,
  is_broken: Bool,
  settings: Settings,
) -> Grade {
  before = stream[first - 1]
  piece = stream[first..next]
  size = (piece[0].target - before.target).abs()
  band = max(settings.tolerance, settings.relative_tolerance * size)
  next_step = if is_broken { none } else { stream.get(next)?.at }
  (outcome, last) = model_outcome(piece, band, next_step, settings)
  is_broken_off = is_broken and outcome == :in_progress
  samples = piece.first_items(last + 1)

  sign = if piece[0].target > before.target { 1.0 } else { -1.0 }
  way = sign * (piece[0].target - before.value)
  approach = if way > band { samples } else { samples[..0] }
  gone = approach.map(it => sign * (it.value - before.value))
  risen = gone.find_where(it => it >= 0.9 * way) else gone.size
  last_short = gone[..risen].find_last_where(it => it < 0.1 * way) else -1
  left = approach.get(last_short + 1)?.at
  arrived = approach.get(risen)?.at
  peak = approach.map(it => sign * (it.value - it.target)).max_by(excess => excess)
  Grade {
    step: Step {
      at: piece[0].at,
      from: before.target,
      to: piece[0].target,
      start_value: before.value,
    },
    direction: if sign > 0.0 { :up } else { :down },
    size_class: model_class(way, settings),
    outcome: if is_broken_off { :interrupted } else { outcome },
    begun_by: first,
    ended_by: if is_broken_off {
      next
    } else if outcome == :in_progress {
      none
    } else {
      first + last
    },
    elapsed: stream[first + last].at - piece[0].at,
    band,
    in_band_since: last_entry(samples, band),
    delay: left.map(at => at - piece[0].at),
    rise_time: if left is some(start) and arrived is some(end) { end - start } else { none },
    overshoot: peak.map(excess => max(excess, 0.0) / max(size, way)),
    leftover_error: samples[samples.size - 1].value - samples[samples.size - 1].target,
  }
}

// Smallest first.
pub fn model_classes(settings: Settings) -> List<SizeClass> {
  var classes: List<SizeClass> = [SizeClass { index: 0, over: none, up_to: none }]
  for limit in settings.size_limits {
    classes[classes.size - 1].up_to = limit
    classes.push(SizeClass { index: classes.size, over: limit, up_to: none })
  }

  classes
}

fn model_class(way: F64, settings: Settings) -> SizeClass {
  fitting = model_classes(settings).filter(it => {
    (it.over else -F64.infinity()) < way <= (it.up_to else F64.infinity())
  })

  expect fitting.size == 1
  fitting[0]
}

// Returns the outcome, and the position of the sample that showed it. That's one past the piece's
// end if it was the next step's.
fn model_outcome(
  piece: [Sample],
  band: F64,
  next_step: Moment?,
  settings: Settings,
) -> (Outcome, Int) {
  deadline = piece[0].at + settings.timeout
  for i, sample in piece {
    now = sample.at
    match last_entry(piece[..i + 1], band) {
      some(entry) if entry > deadline => return (:timed_out, i)
      some(entry) if now >= entry + settings.hold => return (:settled(entry - piece[0].at), i)
      none if now >= deadline => return (:timed_out, i)
      else => {}
    }
  }

  end = next_step else return (:in_progress, piece.size - 1)
  was_too_late = end >= deadline and last_entry(piece, band) is none
  (if was_too_late { :timed_out } else { :interrupted }, piece.size)
}

// The time of the sample after the last one that's outside the band.
fn last_entry(samples: [Sample], band: F64) -> Moment? {
  outside = samples.find_last_where(it => (it.value - it.target).abs() > band) else -1
  samples.get(outside + 1)?.at
}

fn expect_trend(trend: Trend, measurements: [F64], window: Int) {
  expect trend.count == measurements.size
  expect trend.latest == Deque.of(measurements.last_items(window))
  expect trend.mean() == mean(measurements)
  expect trend.recent() == mean(measurements.last_items(window))
  expect trend.baseline
    == if measurements.size < window { none } else { mean(measurements[..window]) }
}

pub fn mean(numbers: [F64]) -> F64? {
  var total = 0.0
  for number in numbers { total += number }
  if numbers.is_empty() { none } else { total / F64(numbers.size) }
}

fn seconds(time: Duration?) -> F64? { time?.float_seconds() }

fn expect_summary(summary: Summary, all: [Grade], window: Int) {
  ended = all.filter(it => it.outcome != :in_progress)
  finished = ended.filter(it => it.outcome != :interrupted)
  settled = all.count(it => it.outcome is :settled(_))
  expect summary.steps == all.size and summary.in_progress == all.size - ended.size
  expect summary.interrupted == ended.size - finished.size and summary.settled == settled
  expect summary.timed_out == finished.size - settled

  fresh = ended.filter(it => not it.is_carried_over)
  whole = finished.filter(it => not it.is_carried_over)
  expect_trend(summary.delay, trusted_delays(fresh).filter_map(it => seconds(it)), window)
  expect_trend(summary.rise_time, fresh.filter_map(it => seconds(it.rise_time)), window)
  expect_trend(summary.settling_time, answered_times(fresh).filter_map(it => seconds(it)), window)
  expect_trend(summary.overshoot, whole.filter_map(it => it.overshoot), window)
  expect_trend(summary.leftover_error, whole.map(it => it.leftover_error), window)
}

fn expect_record(record: Record, own: [Grade], settings: Settings) {
  expect_summary(record.summary, own, settings.window)
  expect record.classes.map(it => it.size_class) == model_classes(settings)
  for class in record.classes {
    in_class = own.filter(it => it.size_class == class.size_class)
    expect_summary(class.summary, in_class, settings.window)
  }
}

// Returns the grades, once it has checked that the watcher agrees with the model.
fn expect_agreement(
  stream: [Sample],
  declared: [Int],
  restarts: [Restart],
  settings: Settings,
) -> List<Grade> {
  breaks = declared + outage_positions(stream, settings)
  starts = step_positions(stream, breaks, settings)
  var watcher = Watcher.new(settings), grades = List<Grade>(), returned = List<Record>()
  for i, sample in stream {
    if watcher.observe(sample) is some(response) {
      grades.push(grade_of(response, starts[grades.size], i))
    }

    for restart in restarts {
      if restart.position == i + 1 { returned.push(watcher.restart(restart.direction)) }
    }

    if declared.has(i + 1) and watcher.declare_break() is some(response) {
      grades.push(grade_of(response, starts[grades.size], i + 1))
    }
  }

  if watcher.current is some(response) {
    grades.push(grade_of(response, starts[grades.size], none))
  }

  expect grades == model_grades(stream, breaks, settings)

  for direction in Direction.all {
    record = Record { summary: watcher.summary(direction), classes: watcher.classes(direction) }
    expect_record(record, in_record(grades, direction, restarts), settings)
  }

  // These are only read now, so that any later change to one is noticed.
  for at, restart in restarts {
    ended = grades.filter(it => it.ended_by is some(end) and end < restart.position)
    expect_record(returned[at], in_record(ended, restart.direction, restarts[..at]), settings)
  }

  kept = returned.map(it => it.summary) + [watcher.up, watcher.down]
  expect kept.sum(it => it.steps) == grades.size

  grades
}

fn random_run(
  seed: Int,
  has_limits: Bool,
  has_restarts: Bool,
) -> (List<Sample>, List<Int>, List<Restart>, Settings) {
  var rng = random.new(seed), stream = List<Sample>(), now = 0, target = 0, value = 0
  for _ in 0..200 {
    now += if rng.chance(0.02) { 12 } else { rng.below(3) }
    if rng.chance(0.15) { target += rng.below(41) - 20 }
    value += (target - value) * rng.below(4) / 2 + rng.below(3) - 1
    stream.push(Sample { at: Moment.epoch() + now * tick, target: F64(target), value: F64(value) })
  }

  settings = Settings {
    step_threshold: F64(1 + rng.below(4)),
    tolerance: F64(rng.below(3)),
    relative_tolerance: F64(rng.below(2)) / 4.0,
    hold: (1 + rng.below(5)) * tick,
    timeout: (1 + rng.below(10)) * tick,
    window: 1 + rng.below(4),
    longest_silence: random_silence(edit rng),
  }

  declared = random_breaks(edit rng, edit stream)
  size_limits = if has_limits { random_limits(edit rng) } else { [] }
  restarts = if has_restarts { random_restarts(edit rng, stream) } else { [] }
  (stream, declared, restarts, Settings { ..settings, size_limits })
}

test "the watcher agrees with the model on streams that reach every outcome" {
  has_limits = each(false, true)
  has_restarts = each(false, true)
  var outcomes = List<Outcome>()
  for seed in 0..500 {
    (stream, declared, restarts, settings) = random_run(seed, has_limits, has_restarts)
    outcomes.append(expect_agreement(stream, declared, restarts, settings).map(it => it.outcome))
  }

  expect outcomes.count(it => it is :settled(_)) > 1000
  expect outcomes.count(it => it is :interrupted) > 1000
  expect outcomes.count(it => it is :timed_out) > 1000
  expect outcomes.count(it => it is :in_progress) > 100
}

test "any samples and settings give finite results" (stream: List<Sample>, settings: Settings) {
  var watcher = Watcher.new(settings)
  for sample in stream.sorted_by(it => it.at) {
    _ = watcher.observe(sample) catch :bad_target | :bad_value { continue }
    expect watcher.findings().all(finding => not "{finding}".is_empty())
  }

  classes = watcher.classes(:up) + watcher.classes(:down)
  for summary in classes.map(it => it.summary) + [watcher.up, watcher.down] {
    for trend in [
      summary.delay,
      summary.rise_time,
      summary.settling_time,
      summary.overshoot,
      summary.leftover_error,
    ] {
      expect trend.mean()?.is_finite() != false and trend.recent()?.is_finite() != false
    }
  }
}
