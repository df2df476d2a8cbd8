// Watches a target and the value that chases it, and grades the response to each step in the
// target.

pub module

import ./response as responses
import ./sample as samples
import ./settings as setup
import ./step as steps

pub type Settings = setup.Settings
pub type Threshold = setup.Threshold
pub type Tolerance = setup.Tolerance
pub type Fraction = setup.Fraction
pub type Span = setup.Span
pub type Sample = samples.Sample
pub type BadSample = samples.BadSample
pub type Step = steps.Step
pub type Direction = steps.Direction
pub type Response = responses.Response
pub type Outcome = responses.Outcome

// Watches one target and one value.
pub type Watcher {
  pub readonly settings: Settings,
  // The last sample that was accepted.
  pub readonly latest: Sample? = none,
  // The response that's in progress, as measured so far.
  pub readonly current: Response? = none,
}

pub fn Watcher.new(settings: Settings) -> Watcher { Watcher { settings } }

// Takes the next sample, and returns the response that it ended, if any.
pub fn Watcher.observe(edit self, sample: Sample) -> ignorable Response? fails BadSample {
  claim if fails { identical(self, old self) }

  if sample.refusal(@latest) is some(reason) { fail reason }
  previous = try replace(edit @latest, sample)
  match Step.between(previous, sample, @settings.step_threshold) {
    some(step) => @begin(step, sample)
    none => @follow(sample)
  }
}

// Starts the response to a step, and returns the one that it cut off, if any.
fn Watcher.begin(edit self, step: Step, sample: Sample) -> Response? {
  // Neither the hold nor the timeout is zero, so a response can't end on its first sample.
  var next = Response.new(step, @settings)
  next.follow(sample, @settings)

  var ended = try replace(edit @current, next)
  ended.cut_off(sample.at, @settings.timeout)
  ended
}

// Gives a sample to the response in progress, and returns that response if it has now ended.
fn Watcher.follow(edit self, sample: Sample) -> Response? {
  edit response = try @current
  response.follow(sample, @settings)
  if response.outcome is :in_progress { none } else { @current.take() }
}
