import stepwatch { Direction, Settings, SizeClass, Watcher }
import ./helpers { class_counts, counts, reading, thermostat }

const three_classes = Settings { ..thermostat, size_limits: [2.0, 5.0] }
const small = SizeClass { index: 0, up_to: 2.0 }
const medium = SizeClass { index: 1, over: 2.0, up_to: 5.0 }
const large = SizeClass { index: 2, over: 5.0 }

// Each sample is a target and a value.
fn class_after(before: (F64, F64), after: (F64, F64), settings: Settings) -> SizeClass? {
  var watcher = Watcher.new(settings)
  watcher.observe(reading(0, before.0, before.1))
  watcher.observe(reading(1, after.0, after.1))
  watcher.current?.size_class
}

test "a step's class goes by the value's way from just before the step" {
  (before, after, size_class) = each(
    ((20.0, 20.0), (22.0, 20.0), small),
    ((14.1, 14.1), (16.1, 14.1), small),
    ((20.0, 25.0), (21.0, 25.0), small),
    ((20.0, 21.0), (21.0, 21.0), small),
    ((20.0, 40.0), (30.0, 40.0), small),
    ((20.0, 20.0), (22.1, 20.0), medium),
    ((20.0, 20.0), (22.000000000001, 20.0), medium),
    ((12.0, 18.0), (21.0, 18.0), medium),
    ((20.0, 20.0), (24.0, 23.0), medium),
    ((21.0, 21.0), (16.0, 21.0), medium),
    ((20.0, 14.0), (21.0, 14.0), large),
    ((1e100, 1e100), (-1e100, 1e100), large),
  )

  expect class_after(before, after, three_classes) == size_class
}

test "with no limits, every step is in one class that has no bounds" {
  expect class_after((20.0, 20.0), (each(21.0, -1e100), 20.0), thermostat)
    == SizeClass { index: 0, over: none, up_to: none }
}

test "a class prints as its bounds" {
  expect [small, medium, large, SizeClass {}].map(it => "{it}")
    == ["up to 2", "over 2 and up to 5", "over 5", "any size"]
}

test "a response keeps its class when the target drifts past a limit" {
  var watcher = Watcher.new(three_classes)
  watcher.observe(reading(0, 20.0, 20.0))
  watcher.observe(reading(1, 22.0, 20.0))
  watcher.observe(reading(2, 22.25, 20.0))
  expect watcher.current?.size_class == small
  expect watcher.observe(reading(3, 28.0, 21.0))?.size_class == small
  expect watcher.declare_break()?.size_class == large
}

test "each class has its own summary, which a break keeps" {
  var watcher = Watcher.new(three_classes)
  samples = [(20.0, 20.0), (22.0, 20.0), (22.25, 20.0), (28.0, 21.0), (28.0, 22.0)]
  for at, (target, value) in samples { watcher.observe(reading(at, target, value)) }
  expect class_counts(watcher.classes(:up)) == [[1, 0, 1, 0, 0], [0, 0, 0, 0, 0], [1, 0, 0, 0, 1]]

  ended = watcher.declare_break()
  expect ended?.size_class == large and ended?.delay == 0s
  expect class_counts(watcher.classes(:up)) == [[1, 0, 1, 0, 0], [0, 0, 0, 0, 0], [1, 0, 1, 0, 0]]
  expect watcher.classes(:up)[2].summary.delay.count == 0  // It had a head start.
  expect counts(watcher.up) == [2, 0, 2, 0, 0]

  expect watcher.classes(each(Direction.all)).map(it => it.size_class) == [small, medium, large]
  expect class_counts(watcher.classes(:down)) == List.filled(3, [0; 5])
}
