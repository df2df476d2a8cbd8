// Decides whether the responses in one direction have become sluggish.
import ./rounding { rounded }
import ./settings { Settings }
import ./step { Direction }
import ./summary { Summary }
import ./trend { Trend }

pub data Sluggishness { direction: Direction, symptom: Symptom }

pub type Symptom =
  | longer_delay(Slowdown)
  | slower_rise(Slowdown)
  | slower_settling(Slowdown)
  // Of the responses that ran their course, the last one timed out.
  | timing_out
  // Since the last response that settled, a window's worth were overdue when the next step came.
  | falling_behind

// Two means of the same measure, in seconds.
pub data Slowdown { baseline: F64, recent: F64 }

internal fn symptoms(summary: Summary, settings: Settings) -> List<Symptom> {
  var found = List<Symptom>()
  if slowdown(summary.delay, settings) is some(by) { found.push(:longer_delay(by)) }
  if slowdown(summary.rise_time, settings) is some(by) { found.push(:slower_rise(by)) }
  if slowdown(summary.settling_time, settings) is some(by) { found.push(:slower_settling(by)) }

  // The slowest responses of all never reach the settling averages.
  if summary.is_timing_out { found.push(:timing_out) }
  if summary.overdue >= settings.window { found.push(:falling_behind) }
  found
}

fn slowdown(trend: Trend, settings: Settings) -> Slowdown? {
  baseline = try trend.baseline
  recent = try trend.recent()
  if settings.is_sluggish(recent, baseline) { Slowdown { baseline, recent } } else { none }
}

Sluggishness is Shown {
  fn text(self) -> Text {
    detail = match @symptom {
      :longer_delay(by) => "the delay {by}"
      :slower_rise(by) => "the rise time {by}"
      :slower_settling(by) => "the settling time {by}"
      :timing_out => "the last one to run its course timed out"
      :falling_behind => "they keep being interrupted after they should have settled"
    }

    "sluggish on {@direction}ward steps: {detail}"
  }
}

Slowdown is Shown {
  fn text(self) -> Text { "has gone from {rounded(@baseline)}s to {rounded(@recent)}s" }
}
