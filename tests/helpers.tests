// Settings, samples and readers that many tests share.
import stepwatch {
  ClassSummary, Direction, Finding, Record, Response, Sample, Settings, SizeClass, Summary, Watcher,
}

pub const usual = Settings { step_threshold: 1.0, tolerance: 2.0, hold: 3s, timeout: 10s }

pub fn second(n: Int) -> Moment { Moment.epoch() + n * 1s }

pub fn sample(at: Int, target: F64, value: F64) -> Sample {
  Sample { at: second(at), target, value }
}

// Returns a watcher that has seen the target and the value at 0, one second before the epoch.
pub fn at_rest(settings: Settings = usual) -> Watcher {
  var watcher = Watcher.new(settings)
  watcher.observe(sample(-1, 0.0, 0.0))
  watcher
}

// Gives the watcher these values, a second apart, and returns the responses that they ended.
pub fn feed(edit watcher: Watcher, target: F64, values: [F64]) -> List<Response> {
  var ended = List<Response>()
  for value in values {
    at = (watcher.latest?.at else second(-1)) + 1s
    if watcher.observe(Sample { at, target, value }) is some(response) { ended.push(response) }
  }

  ended
}

// Returns the response to a step from 0 to the target. The last of the values has to end it.
pub fn response_to(target: F64, values: [F64], settings: Settings = usual) -> Response {
  var watcher = at_rest(settings)
  expect feed(edit watcher, target, values[..values.size - 1]).is_empty()
  feed(edit watcher, target, values.last_items(1)).first() else panic("the response hasn't ended")
}

// A room's thermostat, which is sampled by the minute.
pub const thermostat = Settings { step_threshold: 0.25, tolerance: 0.5, hold: 2m, timeout: 30m }

pub fn minute(n: Int) -> Moment { second(n * 60) }

pub fn reading(at: Int, target: F64, value: F64) -> Sample { sample(at * 60, target, value) }

pub fn report(watcher: Watcher) -> List<Text> { watcher.findings().map(finding => "{finding}") }

pub fn timing_out(direction: Direction) -> Text {
  "sluggish on {direction}ward steps: the last one to run its course timed out"
}

pub fn falling_behind(direction: Direction) -> Text {
  "sluggish on {direction}ward steps: they keep being interrupted after they should have settled"
}

// Tells the findings apart by kind, direction and side, and leaves out their numbers.
pub fn kind_of(finding: Finding) -> Text {
  match finding {
    :sluggish(details) => match details.symptom {
      :longer_delay(_) => "{details.direction}: delay"
      :slower_rise(_) => "{details.direction}: rise"
      :slower_settling(_) => "{details.direction}: settling"
      :timing_out => "{details.direction}: timing out"
      :falling_behind => "{details.direction}: falling behind"
    }
    :leftover_error(details) => if details.error > 0.0 { "above" } else { "below" }
    :hunting(_) => "hunting"
    :stuck(_) => "stuck"
  }
}

pub fn counts(summary: Summary) -> [Int; 5] {
  [summary.steps, summary.settled, summary.interrupted, summary.timed_out, summary.in_progress]
}

pub fn class_counts(classes: [ClassSummary]) -> List<[Int; 5]> {
  classes.map(it => counts(it.summary))
}

// All that a user can read in a summary, which has no `==` outside the package.
pub data Contents {
  size_class: SizeClass?,
  counts: [Int; 5],
  is_timing_out: Bool,
  overdue: Int,
  trends: List<(Int, F64?, F64?, Deque<F64>)>,
}

fn contents_of(summary: Summary, size_class: SizeClass?) -> Contents {
  trends = [
    summary.delay,
    summary.rise_time,
    summary.settling_time,
    summary.overshoot,
    summary.leftover_error,
  ]
  Contents {
    size_class,
    counts: counts(summary),
    is_timing_out: summary.is_timing_out,
    overdue: summary.overdue,
    trends: trends.map(it => (it.count, it.mean(), it.baseline, it.latest)),
  }
}

// The direction's summary comes first, and then its classes'.
pub fn contents(record: Record) -> List<Contents> {
  [contents_of(record.summary, none)]
    + record.classes.map(it => contents_of(it.summary, it.size_class))
}

pub fn record_of(watcher: Watcher, direction: Direction) -> List<Contents> {
  contents(Record { summary: watcher.summary(direction), classes: watcher.classes(direction) })
}
