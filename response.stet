// Follows the value's response to one step, a sample at a time.
import ./sample { Sample }
import ./settings { Settings }
import ./step { Step }

// `settled` holds the settling time, from the step to the last entry into the tolerance band.
pub type Outcome = in_progress | settled(Duration) | interrupted | timed_out

pub type Response {
  pub readonly step: Step,
  pub readonly outcome: Outcome = :in_progress,
  // How far the value may be from the target, on either side, and be in the tolerance band.
  pub readonly band: F64,
  // When the value last entered the band, or none while it's outside.
  pub readonly in_band_since: Moment? = none,
}

internal fn Response.new(step: Step, settings: Settings) -> Response {
  Response { step, band: max(settings.tolerance, settings.relative_tolerance * step.size()) }
}

// Only a response that has settled has a settling time.
pub fn Response.settling_time(self) -> Duration? {
  if @outcome is :settled(time) { time } else { none }
}

// Whether the response hasn't run its course, because it was interrupted or is still going on.
pub fn Response.is_unfinished(self) -> Bool { @outcome is :interrupted | :in_progress }

// Takes a sample that belongs to this response, beginning with the one that showed its step.
internal fn Response.follow(edit self, sample: Sample, settings: Settings) {
  is_in_band = sample.error().abs() <= @band
  @in_band_since = if is_in_band { @in_band_since else sample.at } else { none }

  if @is_out_of_time(sample.at, settings.timeout) {
    @outcome = :timed_out
  } else if @in_band_since is some(entry) and sample.at - entry >= settings.hold {
    @outcome = :settled(entry - @step.at)
  }
}

// Ends the response because the next step has come. That step's sample is about another target, so
// it can't show that this response settled.
internal fn Response.cut_off(edit self, now: Moment, timeout: Duration) {
  @outcome = if @is_out_of_time(now, timeout) { :timed_out } else { :interrupted }
}

// A value that entered the band in time may finish its hold after the timeout.
fn Response.is_out_of_time(self, now: Moment, timeout: Duration) -> Bool {
  if @in_band_since is some(entry) { entry - @step.at > timeout } else { now - @step.at >= timeout }
}
