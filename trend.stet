// The record of one measure over a series of steps.
import ./settings { Window }

// Keeps the mean of all the measurements, the mean of the first few, and the latest few themselves.
pub type Trend {
  internal readonly window: Window,
  pub readonly count: Size = 0,
  total: F64 = 0.0,
  // The mean of the first full window. It never moves, so that slow decay can't become the norm.
  pub readonly baseline: F64? = none,
  // The last window of measurements, oldest first.
  pub readonly latest: Deque<F64> = Deque(),
  // Every measurement, oldest first. Only claims read it, and it takes no memory.
  internal readonly measurements: ProofOnly<List<F64>> = proof_only([]),
}
  claim @count == @measurements.size
  claim identical(@total, total_of(@measurements))
  claim identical(@latest.items(), @measurements[max(@count - @window, 0)..])
  claim identical(
    @baseline,
    if @count < @window { none } else { mean_of(@measurements[..@window]) },
  )

internal fn Trend.new(window: Window) -> Trend { Trend { window } }

internal fn Trend.add(edit self, measurement: F64) {
  claim identical(@measurements, old @measurements + [measurement])

  @measurements = proof_only(@measurements + [measurement])
  @count += 1
  @total += measurement
  if @latest.size == @window { @latest.pop_front() }
  @latest.push_back(measurement)
  if @count == @window { @baseline = @total / F64(@count) }
}

// The mean of every measurement, or none if there are none.
pub fn Trend.mean(self) -> F64? {
  claim identical(result, mean_of(@measurements))

  if @count == 0 { none } else { @total / F64(@count) }
}

// The mean of the last window of measurements, or of as many as there are.
pub fn Trend.recent(self) -> F64? {
  claim identical(result, mean_of(@measurements[max(@count - @window, 0)..]))

  if @latest.is_empty() { return none }
  var total = 0.0
  for at, measurement in @latest {
    invariant identical(total, total_of(@latest.items()[..at]))

    total += measurement
  }

  total / F64(@latest.size)
}

// The rest is for claims, and is never compiled. Keep it apart from the code that it checks.

spec fn mean_of(numbers: [F64]) -> F64? {
  if numbers.size == 0 { none } else { total_of(numbers) / F64(numbers.size) }
}

// Floats round, so the order matters. This adds the oldest first.
spec fn total_of(numbers: [F64]) -> F64 {
  last = numbers.last() else return 0.0
  total_of(numbers[..numbers.size - 1]) + last
}
