// Sluggishness where there are size limits.
import stepwatch { Direction, Settings, SizeClass, Slowdown, Sluggishness }
import ./heated_room { Room, after_small_and_large_steps, two_classes }
import ./helpers { class_counts, falling_behind, minute, report, thermostat, timing_out }

test "large steps aren't sluggish beside small ones" {
  heated = after_small_and_large_steps()
  expect heated.changes() == []

  direction = each(Direction.all)
  classes = heated.watcher.classes(direction)
  expect class_counts(classes) == [[2, 2, 0, 0, 0], [2, 2, 0, 0, 0]]
  expect classes.filter_map(it => it.summary.settling_time.baseline) == [120.0, 480.0]

  overall = heated.watcher.summary(direction)
  expect overall.steps == 4
  expect overall.settling_time.baseline == 120.0 and overall.settling_time.recent() == 480.0
}

test "with no limits, large steps share the small ones' baseline" {
  heated = after_small_and_large_steps(Settings { ..two_classes, size_limits: [] })
  expect heated.changes()[0].0 == 91
  expect heated.reports[91][0]
    == "sluggish on upward steps: the rise time has gone from 60s to 240s"
}

test "a class is sluggish until its own recent mean recovers" {
  var heated = after_small_and_large_steps()
  heated.chase([22.0, 20.0], speed: 0.25)
  expect heated.watcher.findings()[0] == :sluggish(Sluggishness {
    direction: :up,
    symptom: :slower_rise(Slowdown {
      baseline: 60.0,
      recent: 240.0,
      size_class: SizeClass { index: 0, up_to: 3.0 },
    }),
  })

  heated.chase([28.0, 20.0, 28.0, 20.0, 22.0, 20.0, 22.0, 20.0])
  up: List<Text> = [
    "sluggish on upward steps of up to 3: the rise time has gone from 60s to 240s",
    "sluggish on upward steps of up to 3: the settling time has gone from 120s to 240s",
  ]
  down = up.map(text => text.replace("upward", "downward"))
  expect heated.changes() == [(169, up), (189, up + down), (325, down), (345, [])]
}

test "findings give their classes' bounds in full, and come in order" {
  var heated =
    Room.new(Settings { ..thermostat, window: 1, timeout: 20m, size_limits: [2.0, 5.0625] })
  targets = [28.0, 20.0, 24.0, 20.0, 22.0, 20.0]
  heated.chase(targets, speed: 2.0)
  heated.chase(targets, speed: 0.5)
  heated.chase([40.0], minutes: 21, speed: 0.25)

  upward = report(heated.watcher).filter(text => text.starts_with("sluggish on upward"))
  expect report(heated.watcher)[..upward.size] == upward
  expect upward.last() == timing_out(:up)
  expect upward[..upward.size - 1].map(text => text.trim_prefix("sluggish on upward steps")) == [
    " of up to 2: the rise time has gone from 0s to 180s",
    " of up to 2: the settling time has gone from 60s to 180s",
    " of over 2 and up to 5.0625: the rise time has gone from 60s to 420s",
    " of over 2 and up to 5.0625: the settling time has gone from 120s to 420s",
    " of over 5.0625: the delay has gone from 60s to 480s",
    " of over 5.0625: the rise time has gone from 180s to 780s",
    " of over 5.0625: the settling time has gone from 240s to 900s",
  ]
}

test "a timeout is the whole direction's, and settling with a delay in another class clears it" {
  var heated = Room.new(Settings { ..thermostat, size_limits: [3.0] })
  heated.chase([28.0], minutes: 31, speed: 0.125)
  heated.chase([20.0, 22.0])
  for at in 32..=55 { expect heated.reports[at] == [timing_out(:up)] }

  expect heated.reports[56..].all(found => found.is_empty())
}

test "a class stays marked as timing out after its direction has recovered, and makes no finding" {
  var heated = Room.new(Settings { ..thermostat, size_limits: [3.0] })
  heated.chase([28.0], minutes: 31, speed: 0.125)
  heated.chase([20.0])
  expect heated.watcher.latest?.at == minute(51)
  [:sluggish(details)] = heated.watcher.findings() else panic("it should only be sluggish")
  expect details == Sluggishness { direction: :up, symptom: :timing_out }
  expect details.size_class() is none and heated.watcher.up.is_timing_out
  expect heated.watcher.classes(:up).map(it => it.summary.is_timing_out) == [false, true]

  heated.chase([22.0], minutes: 4)
  for _ in 56..=71 {
    heated.chase([22.0], minutes: 1)
    expect report(heated.watcher) == [] and not heated.watcher.up.is_timing_out
    expect heated.watcher.classes(:up).map(it => it.summary.is_timing_out) == [false, true]
  }
}

test "an interrupted response is judged by its own class's baseline" {
  var heated = after_small_and_large_steps()
  heated.chase([28.0, 20.0, 28.0, 20.0], minutes: 6)
  watcher = heated.watcher
  expect watcher.up.interrupted + watcher.down.interrupted == 3
  expect watcher.up.overdue == 0 and watcher.down.overdue == 0
  expect heated.changes() == []
}

test "while its class has no baseline, an interrupted response is judged by its direction's" {
  var heated = Room.new(two_classes)
  heated.chase([22.0, 20.0, 22.0, 20.0])
  heated.chase([28.0, 20.0, 28.0, 20.0], minutes: 6)
  expect heated.changes()[0].0 == 99
  expect heated.reports[99] == [falling_behind(:up)]
  expect heated.watcher.classes(:up).map(it => it.summary.overdue) == [0, 2]
}

test "overdue responses of different classes add up, until one of any class settles with a delay" {
  var heated = Room.new(Settings { ..two_classes, size_limits: [3.0, 10.0] })
  heated.chase([22.0, 20.0, 22.0, 20.0])
  for target in [22.0, 28.0] {
    heated.chase([target], minutes: 6, speed: 0.125)
    heated.chase([20.0])
  }

  expect report(heated.watcher) == [falling_behind(:up)]

  heated.chase([32.0])
  expect report(heated.watcher) == []
  expect heated.watcher.classes(:up).map(it => it.summary.overdue) == [1, 1, 0]
}
