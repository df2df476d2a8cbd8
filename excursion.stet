// Finds leftover error, whether a step left it or a disturbance brought it later.
import ./rounding { differ_by_over, rounded }
import ./sample { Sample }
import ./settings { Settings }

internal type Side = above | below

// Returns the side of the target that the value is on, or none if it's within the tolerance.
internal fn Side.of(sample: Sample, tolerance: F64) -> Side? {
  if not differ_by_over(sample.value, sample.target, tolerance) { return none }
  if sample.error() > 0.0 { :above } else { :below }
}

// The value has stayed off target on one side. `error` is the latest value minus the target.
pub data LeftoverError { since: Moment, error: F64 }

// An unbroken run of samples that are off target on the same side.
internal data Excursion { side: Side, since: Moment }

// Returns the excursion that a sample starts or continues, or none if it's on target.
internal fn Excursion.after(previous: Excursion?, sample: Sample, tolerance: F64) -> Excursion? {
  side = try Side.of(sample, tolerance)
  if previous?.side == side { previous } else { Excursion { side, since: sample.at } }
}

// An error is left over once it has lasted as long as a response is given to remove one.
internal fn Excursion.leftover_error(self, latest: Sample, settings: Settings) -> LeftoverError? {
  if latest.at - @since < settings.timeout { return none }
  LeftoverError { since: @since, error: latest.error() }
}

LeftoverError is Shown {
  fn text(self) -> Text {
    side = if @error > 0.0 { "above" } else { "below" }
    "leftover error: {side} the target since {@since}, now by {rounded(@error.abs())}"
  }
}
