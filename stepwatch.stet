// Watches a target and the value that chases it, and grades the response to each step in the
// target.

pub module

import ./excursion as excursions { Excursion }
import ./hunting { SwingCounter }
import ./response as responses
import ./sample as samples
import ./settings as setup
import ./size_class as size_classes
import ./sluggishness
import ./step as steps
import ./stuck { StillSpell }
import ./summary as summaries
import ./trend as trends

pub type Settings = setup.Settings
pub type Threshold = setup.Threshold
pub type Tolerance = setup.Tolerance
pub type Fraction = setup.Fraction
pub type Span = setup.Span
pub type Window = setup.Window
pub type Margin = setup.Margin
pub type Factor = setup.Factor
pub type SwingCount = setup.SwingCount
pub type SizeLimits = setup.SizeLimits
pub type Sample = samples.Sample
pub type BadSample = samples.BadSample
pub type Step = steps.Step
pub type Direction = steps.Direction
pub type SizeClass = size_classes.SizeClass
pub type Response = responses.Response
pub type Outcome = responses.Outcome
pub type Summary = summaries.Summary
pub type ClassSummary = summaries.ClassSummary
pub type Trend = trends.Trend
pub type Sluggishness = sluggishness.Sluggishness
pub type Symptom = sluggishness.Symptom
pub type Slowdown = sluggishness.Slowdown
pub type LeftoverError = excursions.LeftoverError
pub type Hunting = hunting.Hunting
pub type Stuck = stuck.Stuck

// Something that's wrong with how the value follows the target.
pub type Finding =
  | sluggish(Sluggishness)
  | leftover_error(LeftoverError)
  | hunting(Hunting)
  | stuck(Stuck)

Finding is Shown {
  fn text(self) -> Text {
    match self {
      :sluggish(details) => "{details}"
      :leftover_error(details) => "{details}"
      :hunting(details) => "{details}"
      :stuck(details) => "{details}"
    }
  }
}

// Watches one target and one value.
pub type Watcher {
  pub readonly settings: Settings,
  // The last sample that was accepted, unless a break has come since.
  pub readonly latest: Sample? = none,
  // The response that's in progress, as measured so far.
  pub readonly current: Response? = none,
  pub readonly up: Summary,
  pub readonly down: Summary,
  up_classes: List<ClassSummary>,
  down_classes: List<ClassSummary>,
  // The laws in proved.stet read these.
  internal readonly latest_step: Step? = none,
  internal readonly excursion: Excursion? = none,
  internal readonly swings: SwingCounter? = none,
  internal readonly spell: StillSpell? = none,
}
  // The only step that's counted as in progress is the current one.
  claim @up.in_progress == if @current?.step.direction() == :up { 1 } else { 0 }
  claim @down.in_progress == if @current?.step.direction() == :down { 1 } else { 0 }
  claim if @current is some(response) { response.outcome is :in_progress }
  claim if @current is some(response) and response.in_band_since is some(entry) {
    entry - response.step.at <= @settings.timeout
  }

  claim if @current is some(response) {
    @latest is some(sample) and response.elapsed <= sample.at - response.step.at
  }

  // Nothing counts swings during a response.
  claim @current is none or @swings is none

  // Only the summaries outlast a break.
  claim if @latest is none {
    @current is none
      and @latest_step is none
      and @excursion is none
      and @swings is none
      and @spell is none
  }

pub fn Watcher.new(settings: Settings) -> Watcher {
  claim identical(result.settings, settings) and result.latest is none
  claim every direction: Direction { is_blank(result.summary(direction), settings.window) }

  Watcher {
    settings,
    up: Summary.new(settings.window),
    down: Summary.new(settings.window),
    up_classes: ClassSummary.all_new(settings),
    down_classes: ClassSummary.all_new(settings),
  }
}

// Returns `up` or `down`.
pub fn Watcher.summary(self, direction: Direction) -> read Summary {
  match direction {
    :up => @up
    :down => @down
  }
}

// Returns a direction's size classes with their summaries, smallest first, even those with no
// steps.
pub fn Watcher.classes(self, direction: Direction) -> [ClassSummary] {
  match direction {
    :up => @up_classes
    :down => @down_classes
  }
}

// Returns all that's wrong as of the latest sample. A finding is listed for as long as it holds.
pub fn Watcher.findings(self) -> List<Finding> {
  claim if @current is not none { result.all(finding => finding is not :hunting(_)) }
  claim every finding in result {
    if finding is :hunting(details) { identical(@swings?.hunting(@settings), some(details)) }
  }

  claim every at, finding in result {
    if finding is :stuck(details) {
      at == result.size - 1 and identical(@spell?.stuck(@settings), some(details))
    }
  }

  spec leftover = if @latest is some(sample) {
    @excursion?.leftover_error(sample, @settings)
  } else {
    none
  }

  claim result.any(finding => finding is :leftover_error(_)) == (leftover is not none)
  claim every finding in result {
    if finding is :leftover_error(details) { identical(leftover, some(details)) }
  }

  var found = List<Finding>()
  for direction in Direction.all {
    for symptom in sluggishness.symptoms(@summary(direction), @classes(direction), @settings) {
      found.push(:sluggish(Sluggishness { direction, symptom }))
    }
  }

  latest = @latest else return found
  if @excursion?.leftover_error(latest, @settings) is some(details) {
    found.push(:leftover_error(details))
  }

  if @swings?.hunting(@settings) is some(details) { found.push(:hunting(details)) }
  if @spell?.stuck(@settings) is some(details) { found.push(:stuck(details)) }
  found
}

// Takes the next sample, and returns the response that it ended, if any.
pub fn Watcher.observe(edit self, sample: Sample) -> ignorable Response? fails BadSample {
  claim succeeds == is_acceptable(old @latest, sample)
  claim if succeeds { identical(@latest, some(sample)) } else { identical(self, old self) }
  claim identical(@settings, old @settings)

  spec jump = jump_direction(old @latest, sample, old @settings)
  spec is_break = is_outage(old @latest, sample, old @settings)

  claim if succeeds {
    every direction: Direction {
      is_updated((old self).summary(direction), @summary(direction), direction, jump, result)
    }
  }

  // No response outlives the next step or settles on it. One that's in the band got there in time,
  // so it's interrupted however late the step comes.
  claim if succeeds and jump is not none and old @current is some(response) {
    result is some(ended)
      and identical(ended.step, response.step)
      and ended.settling_time() is none
      and if response.in_band_since is not none
          or sample.at - response.step.at < @settings.timeout {
            ended.outcome is :interrupted and ended.is_unfinished()
          } else {
            ended.outcome is :timed_out
          }
  }

  // The only other thing that interrupts a response is a break.
  claim if succeeds and is_break { @current is none and is_broken_off(old @current, result) }
  claim if succeeds and result?.outcome == :interrupted { jump is not none or is_break }

  // A response that has finished its hold is never left in progress.
  claim if succeeds and @current?.in_band_since is some(entry) {
    sample.at - entry < @settings.hold
  }

  if sample.refusal(@latest) is some(reason) { fail reason }
  broken_off = if @is_after_outage(sample) { @declare_break() } else { none }
  step = @step_to(sample)
  @latest = sample
  ended = if step is some(new_step) {
    @switch_to(new_step, sample)
  } else {
    @advance(:next_sample(sample))
  }

  @excursion = Excursion.after(@excursion, sample, @settings.tolerance)

  var spell = StillSpell.after(@spell, sample, @settings.tolerance)
  if step is not none { spell.count_step(ended) }
  @spell = spell

  // Swings during a response are its ringing, and not hunting, since the target has just moved.
  if @current is none {
    @swings = SwingCounter.after(@swings, sample, @latest_step, @settings)
  }

  broken_off else ended
}

// Breaks the stream, and returns the response that this interrupted, if any. The next sample is
// like a stream's first, and may have any time. The summaries are kept.
pub fn Watcher.declare_break(edit self) -> ignorable Response? {
  claim @latest is none and identical(@settings, old @settings)
  claim is_broken_off(old @current, result)
  claim every direction: Direction {
    is_updated((old self).summary(direction), @summary(direction), direction, none, result)
  }

  ended = @advance(:stream_break)
  @latest = none
  @latest_step = none
  @excursion = none
  @swings = none
  @spell = none
  ended
}

fn Watcher.is_after_outage(self, sample: Sample) -> Bool {
  @settings.longest_silence is some(longest)
    and @latest is some(latest)
    and sample.at - latest.at > longest
}

fn Watcher.step_to(self, sample: Sample) -> Step? {
  Step.between(try @latest, sample, @settings.step_threshold)
}

// Starts on the response to a new step, and returns the one that it cut off, if any.
fn Watcher.switch_to(edit self, step: Step, sample: Sample) -> Response? {
  proved require @latest?.at == sample.at, sample.at == step.at

  ended = @advance(:next_step(sample.at))
  @begin(step, sample)
  ended
}

// What can happen to the response in progress. The last two always end it.
type Turn = next_sample(Sample) | next_step(Moment) | stream_break

// Moves the response in progress on, if there is one. If it has now ended, this folds it into its
// summaries and returns it. It's inline, and edits in place, because it runs for every sample.
inline fn Watcher.advance(edit self, turn: Turn) -> Response? {
  proved require if turn is :next_sample(sample) { @latest?.at == sample.at }
  proved require if turn is :next_step(now) { @latest?.at == now }

  edit response = try @current
  match turn {
    :next_sample(sample) => response.follow(sample, @settings)
    :next_step(now) => response.cut_off(now, @settings.timeout)
    :stream_break => response.break_off()
  }

  if response.outcome is :in_progress { return none }
  ended = copy response
  @current = none
  match ended.step.direction() {
    :up => summaries.fold_into(edit @up, edit @up_classes, ended, @settings)
    :down => summaries.fold_into(edit @down, edit @down_classes, ended, @settings)
  }

  ended
}

fn Watcher.begin(edit self, step: Step, sample: Sample) {
  proved require @current is none, @latest?.at == sample.at, sample.at == step.at

  // Neither the hold nor the timeout is zero, so a response can't end on its first sample.
  var response = Response.new(step, @settings)
  response.follow(sample, @settings)
  @current = response
  @latest_step = step
  match step.direction() {
    :up => summaries.count_in(edit @up, edit @up_classes, response.size_class)
    :down => summaries.count_in(edit @down, edit @down_classes, response.size_class)
  }

  // These were measured from the old target.
  @excursion = none
  @swings = none
}

// The claims above are written in terms of these definitions, which are never compiled.

internal spec fn is_acceptable(previous: Sample?, sample: Sample) -> Bool {
  -1e100 <= sample.target <= 1e100
    and -1e100 <= sample.value <= 1e100
    and if previous is some(latest) { latest.at <= sample.at }
}

// The wait between two samples in a row was long enough to break the stream.
internal spec fn is_outage(previous: Sample?, sample: Sample, settings: Settings) -> Bool {
  previous is some(before)
    and settings.longest_silence is some(longest)
    and sample.at - before.at > longest
}

// Which way the target stepped between two samples, or none if it didn't or they span a break.
internal spec fn jump_direction(
  previous: Sample?,
  sample: Sample,
  settings: Settings,
) -> Direction? {
  before = try previous
  if is_outage(previous, sample, settings) { return none }
  if not is_apart(sample.target, before.target, settings.step_threshold) { return none }
  if sample.target > before.target { :up } else { :down }
}

// Two readings differ by more than the limit, and by more than rounding could have added to it.
internal spec fn is_apart(a: F64, b: F64, limit: F64) -> Bool {
  (a - b).abs() > limit + 1e-15 * (a.abs() + b.abs())
}

// The response that was in progress, if any, has been interrupted with its measures as they were.
spec fn is_broken_off(current: Response?, ended: Response?) -> Bool {
  was = current else return ended is none
  ended is some(now)
    and now.outcome is :interrupted
    and now.is_unfinished()
    and identical((now.step, now.band), (was.step, was.band))
    and (now.elapsed, now.in_band_since) == (was.elapsed, was.in_band_since)
    and (now.delay, now.rise_time) == (was.delay, was.rise_time)
    and identical((now.overshoot, now.leftover_error), (was.overshoot, was.leftover_error))
}

// A summary has no steps and no measurements yet, and its trends have this window.
spec fn is_blank(summary: Summary, window: Int) -> Bool {
  all = [
    summary.delay,
    summary.rise_time,
    summary.settling_time,
    summary.overshoot,
    summary.leftover_error,
  ]
  summary.steps == 0 and every trend in all { trend.count == 0 and trend.window == window }
}

// What a sample or a break does to a direction's summary, given the step that it showed and the
// response that it ended.
spec fn is_updated(
  was: Summary,
  now: Summary,
  direction: Direction,
  jump: Direction?,
  ended: Response?,
) -> Bool {
  own = if ended?.step.direction() == direction { ended } else { none }
  outcome = own?.outcome
  finished = if outcome == :interrupted { none } else { own }
  settling_time = if outcome is some(:settled(time)) { time.float_seconds() } else { none }
  is_answered = own?.delay is not none

  now.steps == was.steps + one_if(jump == direction)
    and now.settled == was.settled + one_if(settling_time is not none)
    and now.interrupted == was.interrupted + one_if(outcome == :interrupted)
    and now.timed_out == was.timed_out + one_if(outcome == :timed_out)
    and gains(was.settling_time, now.settling_time, if is_answered { settling_time } else { none })
    and gains(was.overshoot, now.overshoot, finished?.overshoot)
    and gains(was.leftover_error, now.leftover_error, finished?.leftover_error)
    and gains(was.delay, now.delay, own?.delay?.float_seconds())
    and gains(was.rise_time, now.rise_time, own?.rise_time?.float_seconds())
    and (own is not none or (now.is_timing_out, now.overdue) == (was.is_timing_out, was.overdue))
}

// A trend takes in just this measurement, or stays as it was if there's none.
spec fn gains(was: Trend, now: Trend, measurement: F64?) -> Bool {
  number = measurement else return identical(now, was)
  identical(now.measurements, was.measurements + [number]) and now.window == was.window
}

spec fn one_if(condition: Bool) -> Int {
  if condition { 1 } else { 0 }
}
