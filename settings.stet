// What a user tells the package about the system that it watches.

// Differences, ratios and totals of numbers within these limits can't overflow an F64.
pub const largest_number = 1e100
pub const smallest_threshold = 1e-100

pub type Threshold = F64 where smallest_threshold <= it <= largest_number

pub data Settings {
  // A step is a change of more than this in the target, from one sample to the next.
  step_threshold: Threshold,
}
