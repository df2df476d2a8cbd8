import stepwatch { Sample, Settings, Watcher }

pub const usual = Settings { step_threshold: 1.0 }

pub fn second(n: Int) -> Moment { Moment.epoch() + n * 1s }

pub fn sample(at: Int, target: F64, value: F64) -> Sample {
  Sample { at: second(at), target, value }
}

// Returns a watcher that has seen the target and the value at 0, one second before the epoch.
pub fn at_rest(settings: Settings = usual) -> Watcher {
  var watcher = Watcher.new(settings)
  watcher.observe(sample(-1, 0.0, 0.0))
  watcher
}
