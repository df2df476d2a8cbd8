// Recognizes the steps in a target.
import ./rounding { differ_by_over, is_apart }
import ./sample { Sample, is_outage }
import ./settings { Settings }

pub type Direction = up | down

// A jump in the target. It's dated by the first sample that has the new target, and `start_value`
// is what was measured in the sample before that.
pub data Step { at: Moment, from: F64, to: F64, start_value: F64 }

// Returns the step between two samples in a row, if the target jumped.
internal fn Step.between(previous: Sample, sample: Sample, threshold: F64) -> Step? {
  step = Step {
    at: sample.at,
    from: previous.target,
    to: sample.target,
    start_value: previous.value,
  }

  if differ_by_over(step.to, step.from, threshold) { step } else { none }
}

pub fn Step.direction(self) -> Direction {
  if @to > @from { :up } else { :down }
}

// How far the target moved, in either direction.
pub fn Step.size(self) -> F64 { (@to - @from).abs() }

// How far the value may be from the target, on either side, and be in this step's tolerance band.
internal fn Step.band(self, settings: Settings) -> F64 {
  max(settings.tolerance, settings.relative_tolerance * @size())
}

// How far `to` lies beyond `from` in this direction. It's negative if it lies behind.
internal fn Direction.distance(self, from: F64, to: F64) -> F64 {
  match self {
    :up => to - from
    :down => from - to
  }
}

// How far the value had to go in the step's direction. This differs from the step's size if the
// value wasn't on the old target, and is negative if it was already past the new one.
pub fn Step.distance(self) -> F64 { @direction().distance(@start_value, @to) }

// The rest is for claims, and is never compiled. Keep it apart from the code that it checks.

// Which way the target stepped between two samples, or none if it didn't or they span a break.
internal spec fn jump_direction(
  previous: Sample?,
  sample: Sample,
  settings: Settings,
) -> Direction? {
  before = try previous
  if is_outage(previous, sample, settings) { return none }
  if not is_apart(sample.target, before.target, settings.step_threshold) { return none }
  if sample.target > before.target { :up } else { :down }
}
