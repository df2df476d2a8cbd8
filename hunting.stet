// Finds hunting, which is swinging around a target that hasn't moved.
import ./excursion { Side }
import ./rounding { differ_by_over, rounded }
import ./sample { Sample }
import ./settings { Settings }
import ./step { Step }

// A run of swings. In each, the value went from off target on one side to off target on the other.
pub data Hunting {
  swings: Int,
  // The time of the first swing.
  since: Moment,
  // The furthest that the value has been from the target since then.
  amplitude: F64,
  // The mean time for a swing there and back. With only two swings, none has been timed.
  period: Duration?,
}

Hunting is Shown {
  fn text(self) -> Text {
    timing = if @period is some(period) { ", with a period of {period}" } else { "" }
    "hunting: {@swings} swings of up to {rounded(@amplitude)}{timing}"
  }
}

// Counts the swings around a target, for as long as its whole range is within the tolerance. A
// target that could cross the band would make swings by itself, past a value that hardly moved.
internal type SwingCounter {
  internal readonly lowest_target: F64,
  internal readonly highest_target: F64,
  internal readonly last_side: Side? = none,
  internal readonly run: Run? = none,
}
  claim if @run is some(run) { run.swings >= 1 and @last_side is not none }

internal data Run {
  swings: Size,
  first_swing: Moment,
  last_swing: Moment,
  // The latest swing to the same side as the first. Sides alternate, so that's every other one.
  last_return: Moment,
  amplitude: F64,
}

// Returns the counter with one more sample, or a new one if that sample's target has moved.
internal fn SwingCounter.after(
  previous: SwingCounter?,
  sample: Sample,
  latest_step: Step?,
  settings: Settings,
) -> SwingCounter {
  fresh = SwingCounter { lowest_target: sample.target, highest_target: sample.target }
  var counter = previous else fresh
  counter.lowest_target = min(counter.lowest_target, sample.target)
  counter.highest_target = max(counter.highest_target, sample.target)
  if differ_by_over(counter.highest_target, counter.lowest_target, settings.tolerance) {
    counter = fresh
  }

  counter.follow(sample, latest_step, settings)
  counter
}

// How far from the target the value may be and still be on it. A response that has settled may go
// on ringing inside its band, so it has until its timeout for that to die away.
fn leeway(now: Moment, latest_step: Step?, settings: Settings) -> F64 {
  if latest_step is some(step) and now - step.at < settings.timeout { return step.band(settings) }
  settings.tolerance
}

fn SwingCounter.follow(edit self, sample: Sample, latest_step: Step?, settings: Settings) {
  longest_gap = settings.swing_gap else settings.timeout
  if @run is some(run) and sample.at - run.last_swing > longest_gap { @run = none }

  side = Side.of(sample, leeway(sample.at, latest_step, settings)) else return
  if @last_side is some(last_side) and last_side != side {
    @run = Run {
      swings: (@run?.swings else 0) + 1,
      first_swing: @run?.first_swing else sample.at,
      last_swing: sample.at,
      last_return: if @run is some(run) and run.swings % 2 == 1 {
        run.last_return
      } else {
        sample.at
      },
      amplitude: @run?.amplitude else 0.0,
    }
  }

  @last_side = side
  if edit @run is some(run) { run.amplitude = max(run.amplitude, sample.error().abs()) }
}

// Returns the current run of swings, if it's long enough to be hunting.
internal fn SwingCounter.hunting(self, settings: Settings) -> Hunting? {
  run = try @run
  if run.swings < settings.hunting_swings { return none }
  cycles = (run.swings - 1) / 2
  period = if cycles == 0 { none } else { (run.last_return - run.first_swing) / cycles }
  Hunting { swings: run.swings, since: run.first_swing, amplitude: run.amplitude, period }
}
