// What a user tells the package about the system that it watches.

// Differences, ratios and totals of numbers within these limits can't overflow an F64.
pub const largest_number = 1e100
pub const smallest_threshold = 1e-100

pub type Threshold = F64 where smallest_threshold <= it <= largest_number
pub type Tolerance = F64 where 0.0 <= it <= largest_number
pub type Fraction = F64 where 0.0 <= it <= 1.0
pub type Span = Duration where it > 0s
pub type Margin = Duration where it >= 0s
pub type Window = Int where it >= 1
pub type SwingCount = Int where it >= 2
pub type Factor = F64 where 1.0 <= it <= largest_number
pub type SizeLimits = List<F64> where are_rising_limits(it)

fn are_rising_limits(limits: [F64]) -> Bool {
  every at, limit in limits {
    0.0 < limit <= largest_number and (at == 0 or limits[at - 1] < limit)
  }
}

pub data Settings {
  // A step is a change of more than this in the target, from one sample to the next.
  step_threshold: Threshold,
  // A value is on target if it's no further away than this. Set it above the whole range of the
  // sensor's noise, or a dead value may never be called stuck, and above that of the target's
  // jitter. Noise of ±0.3 needs more than 0.6.
  tolerance: Tolerance,
  // Widens a step's tolerance band to this fraction of the step's size, such as 0.05.
  relative_tolerance: Fraction = 0.0,
  // How long the value has to stay in the band for a response to count as settled.
  hold: Span,
  // How long after a step the value may make its last entry into the band.
  timeout: Span,
  // How many measurements make up a trend's baseline, and how many its recent mean.
  window: Window = 5,
  // A time is sluggish if it's more than this many times its baseline, plus the margin.
  sluggish_factor: Factor = 1.5,
  // Times are only as fine as the samples, so set this to the time between two samples.
  sluggish_margin: Margin = 0s,
  // How many swings in a row, from one side of the target to the other, are hunting.
  hunting_swings: SwingCount = 4,
  // A longer wait than this for the next swing ends a run of them. It defaults to the timeout.
  swing_gap: Span? = none,
  // A longer wait than this for the next sample is a break in the stream. If it's none, no wait is.
  longest_silence: Span? = none,
  // The limits between size classes, by how far the value has to go. With none, there's one class.
  size_limits: SizeLimits = [],
}

// Sampled times often land exactly on the limit, and rounding mustn't push them over it. The mean
// of three times of 0.1s comes out as 0.10000000000000002.
const rounding_allowance = 1.0 + 1e-10

internal fn Settings.is_sluggish(self, seconds: F64, baseline: F64) -> Bool {
  limit = @sluggish_factor * baseline + @sluggish_margin.float_seconds()
  seconds > limit * rounding_allowance
}
