import stepwatch {
  Factor, Fraction, Margin, Settings, SizeLimits, Span, SwingCount, Threshold, Tolerance, Window,
}
import ./helpers { usual }

test "the defaults are those in the README" {
  expect usual == Settings {
    ..usual,
    relative_tolerance: 0.0,
    window: 5,
    sluggish_factor: 1.5,
    sluggish_margin: 0s,
    hunting_swings: 4,
    swing_gap: none,
    longest_silence: none,
    size_limits: [],
  }
}

test "each setting's range includes its ends" {
  expect Threshold.of(each(1e-100, 1e100)) is not none
  expect Tolerance.of(each(0.0, 1e100)) is not none
  expect Fraction.of(each(0.0, 1.0)) is not none
  expect Factor.of(each(1.0, 1e100)) is not none
  expect Span.of(1us) is not none and Margin.of(0s) is not none
  expect Window.of(1) is not none and SwingCount.of(2) is not none
}

test "a setting can't be outside its range" {
  expect Threshold.of(0.0) is none and Tolerance.of(-0.1) is none
  expect Fraction.of(-0.1) is none and Fraction.of(1.1) is none and Factor.of(0.9) is none
  expect Span.of(0s) is none and Margin.of(-1us) is none
  expect Window.of(0) is none and SwingCount.of(1) is none

  bad = each(F64.nan(), F64.infinity(), 1.1e100)
  expect Threshold.of(bad) is none and Tolerance.of(bad) is none
  expect Fraction.of(bad) is none and Factor.of(bad) is none
}

test "size limits have to be in range, and each larger than the one before" {
  accepted: List<List<F64>> = [[], [2.0, 5.0], [5e-324, 1e100]]
  for limits in accepted { expect SizeLimits.of(limits) is not none }

  refused: List<List<F64>> = [[5.0, 2.0], [2.0, 2.0], [1.0, 3.0, 2.0], [1.0, F64.nan(), 2.0]]
  for limits in refused { expect SizeLimits.of(limits) is none }
  for limit in [0.0, -1.0, 2e100, F64.nan(), F64.infinity()] {
    expect SizeLimits.of([limit]) is none
  }
}
