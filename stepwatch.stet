// Watches a target and the value that chases it, and grades the response to each step in the
// target.

pub module

import ./sample as samples
import ./settings as setup
import ./step as steps

pub type Settings = setup.Settings
pub type Threshold = setup.Threshold
pub type Sample = samples.Sample
pub type BadSample = samples.BadSample
pub type Step = steps.Step
pub type Direction = steps.Direction

// Watches one target and one value.
pub type Watcher {
  pub readonly settings: Settings,
  // The last sample that was accepted.
  pub readonly latest: Sample? = none,
}

pub fn Watcher.new(settings: Settings) -> Watcher { Watcher { settings } }

// Takes the next sample, and returns the step that it shows, if any.
pub fn Watcher.observe(edit self, sample: Sample) -> ignorable Step? fails BadSample {
  claim if fails { identical(self, old self) }

  if sample.refusal(@latest) is some(reason) { fail reason }
  previous = try replace(edit @latest, sample)
  Step.between(previous, sample, @settings.step_threshold)
}
