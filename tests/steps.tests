import stepwatch { BadSample, Step, Watcher }
import ./helpers { at_rest, sample, second, usual }

test "the first sample isn't a step, however far the value is from the target" {
  var watcher = Watcher.new(usual)
  watcher.observe(sample(0, 100.0, 0.0))
  expect watcher.current is none
}

test "a jump in the target is a step" {
  var watcher = at_rest()
  to = each(-5.0, 5.0)
  watcher.observe(sample(0, to, 0.5))
  step = watcher.current?.step else panic("no step")
  expect step == Step { at: second(0), from: 0.0, to, start_value: 0.0 }
  expect step.size() == 5.0
  expect step.direction() == if to > 0.0 { :up } else { :down }
}

test "a ramp that moves by no more than the threshold at a time has no steps" {
  var watcher = at_rest()
  for n in 1..50 {
    watcher.observe(sample(n, F64(n), 0.0))
    expect watcher.current is none
  }
}

test "a number that can't be used is refused" {
  var watcher = at_rest()
  bad = each(F64.nan(), F64.infinity(), -F64.infinity(), 1.1e100, -1.1e100)
  expect watcher.observe(sample(0, bad, 0.0)) fails :bad_target
  expect watcher.observe(sample(0, 0.0, bad)) fails :bad_value
  expect watcher.latest == sample(-1, 0.0, 0.0)
}

test "time may stand still, but not go back" {
  var watcher = at_rest()
  watcher.observe(sample(5, 0.0, 0.0))
  watcher.observe(sample(5, 0.0, 1.0))
  expect watcher.observe(sample(4, 9.0, 0.0)) fails :out_of_order(second(5))
  expect watcher.latest == sample(5, 0.0, 1.0)
}

test "a refusal says what was wrong" {
  expect "{BadSample.bad_target}" == "the target isn't a number from -1e+100 to 1e+100"
  expect "{BadSample.bad_value}" == "the value isn't a number from -1e+100 to 1e+100"
  expect "{BadSample.out_of_order(second(5))}"
    == "the sample is older than the latest one, at 1970-01-01T00:00:05.000Z"
}
