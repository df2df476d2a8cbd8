// Follows the value's response to one step, a sample at a time.
import ./rounding { differ_by_over, slack }
import ./sample { Sample }
import ./settings { Settings }
import ./size_class { SizeClass, has_bounds_of, is_longer }
import ./step { Direction, Step }

// The rise is the part of the value's way between these two fractions.
const rise_start = 0.1
const rise_end = 0.9

// `settled` holds the settling time, from the step to the last entry into the tolerance band.
pub type Outcome = in_progress | settled(Duration) | interrupted | timed_out

// If the value began in the band or past it, there's no approach to measure, and `delay`,
// `rise_time` and `overshoot` stay none.
pub type Response {
  pub readonly step: Step,
  pub readonly size_class: SizeClass,
  pub readonly outcome: Outcome = :in_progress,
  // The time from the step to the sample that ended the response, or else to the latest one.
  pub readonly elapsed: Duration = 0s,
  // How far the value may be from the target, on either side, and be in the tolerance band.
  pub readonly band: F64,
  // When the value last entered the band, or none while it's outside.
  pub readonly in_band_since: Moment? = none,
  // The time from the step until the value last reached 10% of its way, or none while it's short.
  pub readonly delay: Duration? = none,
  // The time from then until it had gone 90% of its way. After that, both times are fixed.
  pub readonly rise_time: Duration? = none,
  // The furthest that the value has been past the target, as a fraction of the step, or of the
  // value's way if that's longer.
  pub readonly overshoot: F64? = none,
  // The value minus the target, in the last sample that belonged to this response.
  pub readonly leftover_error: F64,
}
  // All of its times are within `elapsed`.
  claim 0s <= (@delay else 0s) <= @elapsed
  claim if @rise_time is some(time) { @delay is some(delay) and 0s <= time <= @elapsed - delay }
  claim if @in_band_since is some(entry) { 0s <= entry - @step.at <= @elapsed }
  claim if @outcome is :settled(time) { 0s <= time <= @elapsed }

internal fn Response.new(step: Step, settings: Settings) -> Response {
  Response {
    step,
    size_class: SizeClass.of_step(step, settings.size_limits),
    band: step.band(settings),
    leftover_error: step.start_value - step.to,
  }
}

// Only a response that has settled has a settling time.
pub fn Response.settling_time(self) -> Duration? {
  claim if @outcome is :settled(time) { result == time } else { result is none }

  if @outcome is :settled(time) { time } else { none }
}

// Whether the response hasn't run its course, because it was interrupted or is still going on.
pub fn Response.is_unfinished(self) -> Bool { @outcome is :interrupted | :in_progress }

// The shortest settling time that the response could have had, if it had been left to finish.
internal fn Response.best_settling_time(self) -> Duration {
  if @in_band_since is some(entry) { entry - @step.at } else { @elapsed }
}

// Takes a sample that belongs to this response, beginning with the one that showed its step.
internal fn Response.follow(edit self, sample: Sample, settings: Settings) {
  proved require sample.at - @step.at >= @elapsed

  @elapsed = sample.at - @step.at
  if @step.distance() > @band + slack(@step.to, @step.start_value) { @measure_approach(sample) }
  @leftover_error = sample.error()

  is_in_band = not differ_by_over(sample.value, sample.target, @band)
  @in_band_since = if is_in_band { @in_band_since else sample.at } else { none }

  if @is_out_of_time(settings.timeout) {
    @outcome = :timed_out
  } else if @in_band_since is some(entry) and sample.at - entry >= settings.hold {
    @outcome = :settled(entry - @step.at)
  }
}

fn Response.measure_approach(edit self, sample: Sample) {
  direction = @step.direction()
  distance = @step.distance()
  traveled =
    direction.distance(@step.start_value, sample.value) + slack(@step.start_value, sample.value)
  if @rise_time is none {
    @delay = if traveled >= rise_start * distance { @delay else @elapsed } else { none }
    if @delay is some(delay) and traveled >= rise_end * distance { @rise_time = @elapsed - delay }
  }

  // A small step can interrupt a large one, and mustn't be blamed for the speed that it inherits.
  scale = max(@step.size(), distance)
  @overshoot = max(@overshoot else 0.0, direction.distance(sample.target, sample.value) / scale)
}

// Ends the response because the next step has come. That step's sample is about another target, so
// it can't show that this response settled.
internal fn Response.cut_off(edit self, now: Moment, timeout: Duration) {
  proved require now - @step.at >= @elapsed

  @elapsed = now - @step.at
  @outcome = if @is_out_of_time(timeout) { :timed_out } else { :interrupted }
}

// Ends the response as it stood at its last sample, because the stream broke off there.
internal fn Response.break_off(edit self) { @outcome = :interrupted }

// A value that entered the band in time may finish its hold after the timeout.
fn Response.is_out_of_time(self, timeout: Duration) -> Bool {
  if @in_band_since is some(entry) { entry - @step.at > timeout } else { @elapsed >= timeout }
}

// What can happen to the response in progress. The last two always end it.
internal type Turn = next_sample(Sample) | next_step(Moment) | stream_break

// The rest is for claims, and is never compiled. Keep it apart from the code that it checks.

// What a turn makes of a response. A turn that's earlier than the response's last has no answer.
internal spec fn after_turn(current: Response?, turn: Turn, settings: Settings) -> Response? {
  var response = try current
  match turn {
    :next_sample(sample) => {
      if sample.at - response.step.at < response.elapsed { return none }
      response.follow(sample, settings)
    }
    :next_step(now) => {
      if now - response.step.at < response.elapsed { return none }
      response.cut_off(now, settings.timeout)
    }
    :stream_break => response.break_off()
  }

  response
}

internal spec fn begun(step: Step, sample: Sample, settings: Settings) -> Response? {
  after_turn(Response.new(step, settings), :next_sample(sample), settings)
}

internal spec fn if_in_progress(response: Response?) -> Response? {
  if response?.outcome == :in_progress { response } else { none }
}

internal spec fn if_ended(response: Response?) -> Response? {
  if response?.outcome == :in_progress { none } else { response }
}

// The response that was in progress, if any, has been interrupted with its measures as they were.
internal spec fn is_broken_off(current: Response?, ended: Response?) -> Bool {
  was = current else return ended is none
  ended is some(now)
    and now.outcome is :interrupted
    and now.is_unfinished()
    and identical((now.step, now.size_class, now.band), (was.step, was.size_class, was.band))
    and (now.elapsed, now.in_band_since) == (was.elapsed, was.in_band_since)
    and (now.delay, now.rise_time) == (was.delay, was.rise_time)
    and identical((now.overshoot, now.leftover_error), (was.overshoot, was.leftover_error))
}

// The response that was in progress, if any, hasn't outlived the next step or settled on it. One
// that's in the band got there in time, so it's interrupted however late the step comes.
internal spec fn is_cut_off(
  current: Response?,
  ended: Response?,
  at: Moment,
  settings: Settings,
) -> Bool {
  was = current else return ended is none
  ended is some(now)
    and identical(now.step, was.step)
    and now.settling_time() is none
    and if was.in_band_since is not none or at - was.step.at < settings.timeout {
      now.outcome is :interrupted and now.is_unfinished()
    } else {
      now.outcome is :timed_out
    }
}

// The value's way is over the lower bound of the response's class, and not over the upper one.
internal spec fn is_in_its_class(response: Response, limits: [F64]) -> Bool {
  class = response.size_class
  has_bounds_of(class, class.index, limits)
    and (if class.over is some(limit) { is_longer(response.step, limit) })
    and (if class.up_to is some(limit) { not is_longer(response.step, limit) })
}

// The response, if it's in the class at this position.
internal spec fn in_class(response: Response?, at: Int) -> Response? {
  if response?.size_class.index == at { response } else { none }
}

// The response, if its step is in this direction.
internal spec fn in_direction(response: Response?, direction: Direction) -> Response? {
  if response?.step.direction() == direction { response } else { none }
}
