// The record of one measure over a series of steps.
import ./settings { Window }

// Keeps the mean of all the measurements, the mean of the first few, and the latest few themselves.
pub type Trend {
  window: Window,
  pub readonly count: Size = 0,
  total: F64 = 0.0,
  // The mean of the first full window. It never moves, so that slow decay can't become the norm.
  pub readonly baseline: F64? = none,
  // The last window of measurements, oldest first.
  pub readonly latest: Deque<F64> = Deque(),
}

internal fn Trend.new(window: Window) -> Trend { Trend { window } }

internal fn Trend.add(edit self, measurement: F64) {
  @count += 1
  @total += measurement
  if @latest.size == @window { @latest.pop_front() }
  @latest.push_back(measurement)
  if @count == @window { @baseline = @mean() }
}

// The mean of every measurement, or none if there are none.
pub fn Trend.mean(self) -> F64? {
  if @count == 0 { none } else { @total / F64(@count) }
}

// The mean of the last window of measurements, or of as many as there are.
pub fn Trend.recent(self) -> F64? {
  if @latest.is_empty() { return none }
  var total = 0.0
  for measurement in @latest { total += measurement }
  total / F64(@latest.size)
}
