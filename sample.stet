// The stream's samples, and the reasons to refuse one.
import ./settings { Settings, largest_number }

// The target and the measured value at one time.
pub data Sample { at: Moment, target: F64, value: F64 }

// `out_of_order` holds the time of the latest sample that was accepted.
pub type BadSample = bad_target | bad_value | out_of_order(Moment)

BadSample is Shown {
  fn text(self) -> Text {
    match self {
      :bad_target => "the target isn't a number from -{largest_number} to {largest_number}"
      :bad_value => "the value isn't a number from -{largest_number} to {largest_number}"
      :out_of_order(latest) => "the sample is older than the latest one, at {latest}"
    }
  }
}

// How far the value is above the target. It's negative if the value is below.
pub fn Sample.error(self) -> F64 { @value - @target }

// Returns why this sample can't follow the previous one, or none if it can.
internal fn Sample.refusal(self, previous: Sample?) -> BadSample? {
  if not is_usable(@target) { return :bad_target }
  if not is_usable(@value) { return :bad_value }
  if previous is some(latest) and @at < latest.at { return :out_of_order(latest.at) }
  none
}

// This is false for a NaN too.
fn is_usable(number: F64) -> Bool { number.abs() <= largest_number }

// The rest is for claims, and is never compiled. Keep it apart from the code that it checks.

internal spec fn is_acceptable(previous: Sample?, sample: Sample) -> Bool {
  -1e100 <= sample.target <= 1e100
    and -1e100 <= sample.value <= 1e100
    and if previous is some(latest) { latest.at <= sample.at }
}

// The wait between two samples in a row was long enough to break the stream.
internal spec fn is_outage(previous: Sample?, sample: Sample, settings: Settings) -> Bool {
  previous is some(before)
    and settings.longest_silence is some(longest)
    and sample.at - before.at > longest
}
