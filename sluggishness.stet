// Decides whether the responses in one direction have become sluggish.
import ./record { ClassSummary, Record }
import ./rounding { rounded }
import ./settings { Settings }
import ./size_class { SizeClass }
import ./step { Direction }
import ./summary { Summary }
import ./trend { Trend }

pub data Sluggishness { direction: Direction, symptom: Symptom }

pub type Symptom =
  | longer_delay(Slowdown)
  | slower_rise(Slowdown)
  | slower_settling(Slowdown)
  // Since the last response that settled with a delay, one has timed out.
  | timing_out
  // Since that same response, a window's worth were overdue when the next step came.
  | falling_behind

// Two means of the same measure, in seconds, over the steps of one size class.
pub data Slowdown { baseline: F64, recent: F64, size_class: SizeClass = SizeClass {} }

// The class whose time has grown, or none if the symptom is the whole direction's.
pub fn Sluggishness.size_class(self) -> SizeClass? {
  match @symptom {
    :longer_delay(by) | :slower_rise(by) | :slower_settling(by) => by.size_class
    :timing_out | :falling_behind => none
  }
}

// Returns the times that have grown, judging each class by its own baselines.
internal fn slowdowns(classes: [ClassSummary], settings: Settings) -> List<Symptom> {
  claim every symptom in result { has_slowed(symptom, classes, settings) }

  var found = List<Symptom>()
  for ClassSummary { size_class, summary } in classes {
    invariant every symptom in found { has_slowed(symptom, classes, settings) }

    if slowdown(summary.delay, size_class, settings) is some(by) { found.push(:longer_delay(by)) }
    if slowdown(summary.rise_time, size_class, settings) is some(by) {
      found.push(:slower_rise(by))
    }

    if slowdown(summary.settling_time, size_class, settings) is some(by) {
      found.push(:slower_settling(by))
    }
  }

  found
}

// Adds a whole direction's symptoms, since its slowest responses never reach the settling averages.
internal fn add_failures(edit found: List<Symptom>, summary: Summary, settings: Settings) {
  if summary.is_timing_out { found.push(:timing_out) }
  if summary.overdue >= settings.window { found.push(:falling_behind) }
}

fn slowdown(trend: Trend, size_class: SizeClass, settings: Settings) -> Slowdown? {
  baseline = try trend.baseline
  recent = try trend.recent()
  if settings.is_sluggish(recent, baseline) {
    Slowdown { baseline, recent, size_class }
  } else {
    none
  }
}

Sluggishness is Shown {
  fn text(self) -> Text {
    detail = match @symptom {
      :longer_delay(by) => "the delay {by}"
      :slower_rise(by) => "the rise time {by}"
      :slower_settling(by) => "the settling time {by}"
      :timing_out => "the last one to run its course timed out"
      :falling_behind => "they keep being interrupted after they should have settled"
    }

    bounds = if @size_class() is some(class) and class.has_bounds() { " of {class}" } else { "" }
    "sluggish on {@direction}ward steps{bounds}: {detail}"
  }
}

Slowdown is Shown {
  fn text(self) -> Text { "has gone from {rounded(@baseline)}s to {rounded(@recent)}s" }
}

// The rest is for claims, and is never compiled. Keep it apart from the code that it checks.

// The direction's record bears the symptom out.
internal spec fn is_founded(symptom: Symptom, record: Record, settings: Settings) -> Bool {
  match symptom {
    :longer_delay(_) | :slower_rise(_) | :slower_settling(_) =>
      has_slowed(symptom, record.classes, settings)
    :timing_out => record.summary.is_timing_out
    :falling_behind => record.summary.overdue >= settings.window
  }
}

// The symptom is of a time that has grown, in the class that it names.
spec fn has_slowed(symptom: Symptom, classes: [ClassSummary], settings: Settings) -> Bool {
  any class in classes {
    match symptom {
      :longer_delay(by) => has_grown(by, class.size_class, class.summary.delay, settings)
      :slower_rise(by) => has_grown(by, class.size_class, class.summary.rise_time, settings)
      :slower_settling(by) => has_grown(by, class.size_class, class.summary.settling_time, settings)
      :timing_out | :falling_behind => false
    }
  }
}

// The slowdown gives this class and this trend's two means, and the recent one is over its limit.
spec fn has_grown(by: Slowdown, size_class: SizeClass, trend: Trend, settings: Settings) -> Bool {
  limit = settings.sluggish_factor * by.baseline + settings.sluggish_margin.float_seconds()
  identical(by.size_class, size_class)
    and identical(some(by.baseline), trend.baseline)
    and identical(some(by.recent), trend.recent())
    and by.recent > limit * (1.0 + 1e-10)
}
