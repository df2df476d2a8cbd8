// Starting one direction's record afresh.
import stepwatch { Direction, Settings, SizeClass, Stuck, Watcher }
import ./heated_room { Room, after_small_and_large_steps, two_classes }
import ./helpers {
  Contents, class_counts, contents, counts, falling_behind, minute, reading, record_of, report,
  thermostat, timing_out,
}

fn empty_record(settings: Settings) -> List<Contents> { record_of(Watcher.new(settings), :up) }

// The smaller class of each direction has two findings.
fn worn_room() -> Room {
  var heated = after_small_and_large_steps()
  heated.chase([22.0, 20.0], speed: 0.25)
  heated
}

test "a restart returns one direction's record, empties it and clears its sluggishness" {
  (direction, other) = each((Direction.up, Direction.down), (Direction.down, Direction.up))
  var watcher = worn_room().watcher
  before = watcher
  expect watcher.latest?.at == minute(200) and report(watcher).size == 4

  record = watcher.restart(direction)
  expect contents(record) == record_of(before, direction)
  expect counts(record.summary) == [5, 5, 0, 0, 0]
  expect record.classes.map(it => it.summary.steps) == [3, 2]
  expect record.classes.filter_map(it => it.summary.settling_time.baseline) == [120.0, 480.0]

  expect record_of(watcher, direction) == empty_record(two_classes)
  expect watcher.settings == two_classes
  expect report(watcher) == [
    "sluggish on {other}ward steps of up to 3: the rise time has gone from 60s to 240s",
    "sluggish on {other}ward steps of up to 3: the settling time has gone from 120s to 240s",
  ]
  expect record_of(watcher, other) == record_of(before, other) and watcher.summary(other).steps == 5

  expect contents(watcher.restart(direction)) == empty_record(two_classes)
}

// The new heater is twice as quick as the old one was, and then wears down to that speed.
fn use_new_heater(edit heated: Room) {
  for speed in [2.0, 1.0] { heated.chase([22.0, 20.0, 22.0, 20.0], speed: speed) }
}

test "a restarted direction learns new baselines, and the returned record stays as it was" {
  var heated = worn_room()
  record = heated.watcher.restart(:up)
  use_new_heater(edit heated)

  small = heated.watcher.classes(:up)[0].summary
  expect small.rise_time.baseline == 0.0 and small.settling_time.baseline == 60.0
  rise: Text = "sluggish on upward steps of up to 3: the rise time has gone from 0s to 30s"
  expect heated.changes().last_items(2) == [
    (285, [rise]),
    (
      325,
      [
        rise.replace("30s", "60s"),
        "sluggish on upward steps of up to 3: the settling time has gone from 60s to 120s",
      ],
    ),
  ]

  expect heated.watcher.up.steps == 4 and heated.watcher.down.steps == 9
  expect record.summary.steps == 5 and contents(record) == record_of(worn_room().watcher, :up)
}

test "with no restart, the old baselines hide a quicker heater's wear" {
  var heated = worn_room()
  use_new_heater(edit heated)
  expect heated.changes().last() == (264, [])
}

test "a restart ends its own direction's timing out, and leaves the leftover error" {
  var heated = Room.new(thermostat)
  heated.chase([28.0], minutes: 31, speed: 0.125)
  leftover: Text = "leftover error: below the target since {minute(1)}, now by 4.25"
  expect report(heated.watcher) == [timing_out(:up), leftover]

  expect contents(heated.watcher.restart(:down)) == empty_record(thermostat)
  expect report(heated.watcher) == [timing_out(:up), leftover]

  expect counts(heated.watcher.restart(:up).summary) == [1, 0, 0, 1, 0]
  expect report(heated.watcher) == [leftover]
}

test "a restart ends falling behind, and the other direction's response goes on" {
  var heated = Room.new(two_classes)
  heated.chase([22.0, 20.0, 22.0, 20.0])
  heated.chase([28.0, 20.0, 28.0], minutes: 6)
  heated.chase([20.0], minutes: 1)
  expect heated.watcher.latest?.at == minute(99) and report(heated.watcher) == [falling_behind(:up)]

  expect counts(heated.watcher.restart(:up).summary) == [4, 2, 2, 0, 0]
  expect report(heated.watcher) == []
    and record_of(heated.watcher, :up) == empty_record(two_classes)

  heated.chase([20.0], minutes: 7)
  expect heated.watcher.observe(reading(107, 20.0, heated.value))?.outcome == :settled(360s)
  expect counts(heated.watcher.down) == [4, 3, 1, 0, 0]
  expect heated.watcher.down.settling_time.latest.last() == 360.0
}

test "the sample after a restart can show a step" {
  var watcher = Watcher.new(thermostat)
  watcher.observe(reading(0, 20.0, 20.0))
  watcher.restart(:up)
  watcher.observe(reading(1, 22.0, 20.0))
  expect watcher.up.steps == 1
}

test "the sample after a restart is refused if it's older than the last" {
  var watcher = Watcher.new(thermostat)
  watcher.observe(reading(5, 20.0, 20.0))
  watcher.restart(:up)
  expect watcher.observe(reading(4, 22.0, 20.0)) fails :out_of_order(minute(5))
}

test "the sample after a restart can end a silence" {
  var watcher = Watcher.new(Settings { ..thermostat, longest_silence: 10m })
  watcher.observe(reading(0, 20.0, 20.0))
  watcher.restart(:up)
  watcher.observe(reading(11, 22.0, 20.0))
  expect watcher.up.steps == 0 and watcher.current is none
}

test "swings are counted across a restart" {
  var watcher = Watcher.new(thermostat)
  for at, value in [21.0, 19.0, 21.0] { watcher.observe(reading(at, 20.0, value)) }
  for direction in Direction.all { watcher.restart(direction) }
  watcher.observe(reading(3, 20.0, 19.0))
  watcher.observe(reading(4, 20.0, 21.0))
  [:hunting(hunting)] = watcher.findings() else panic("it should only be hunting")
  expect hunting.swings == 4 and hunting.since == minute(1)
}

test "a dead value is stuck just as soon after a restart" {
  var watcher = Watcher.new(thermostat)
  is_restarted = each(true, false)
  for at in 0..=41 {
    expect report(watcher) == []
    watcher.observe(reading(at, if (at + 19) / 20 % 2 == 0 { 20.0 } else { 22.0 }, 10.0))
    if is_restarted and at == 25 {
      expect counts(watcher.restart(:up).summary) == [1, 0, 1, 0, 0]
    }
  }

  expect watcher.findings() == [:stuck(Stuck { since: minute(0) })]
}

test "a record lists every class with its bounds, and has the response that a break interrupted" {
  var watcher = Watcher.new(Settings { ..thermostat, size_limits: [2.0, 5.0] })
  empty = watcher.restart(:down)
  expect class_counts(empty.classes) == List.filled(3, [0; 5])
  expect empty.classes.map(it => it.size_class) == [
    SizeClass { index: 0, up_to: 2.0 },
    SizeClass { index: 1, over: 2.0, up_to: 5.0 },
    SizeClass { index: 2, over: 5.0 },
  ]

  watcher.observe(reading(0, 20.0, 20.0))
  watcher.observe(reading(1, 28.0, 20.0))
  watcher.observe(reading(2, 28.0, 21.0))
  watcher.declare_break()
  large = watcher.restart(:up).classes[2].summary
  expect counts(large) == [1, 0, 1, 0, 0] and large.delay.latest == Deque.of([60.0])
}

test "a step that's in progress moves to the new record, and is counted there when it ends" {
  var heated = after_small_and_large_steps()
  so_far = record_of(heated.watcher, :up)
  heated.chase([28.0], minutes: 4)
  response = heated.watcher.current

  expect contents(heated.watcher.restart(:up)) == so_far
  expect contents(heated.watcher.restart(:up)) == empty_record(two_classes)
  expect heated.watcher.current == response and counts(heated.watcher.up) == [1, 0, 0, 0, 1]
  expect class_counts(heated.watcher.classes(:up)) == [[0, 0, 0, 0, 0], [1, 0, 0, 0, 1]]

  heated.chase([28.0])
  expect counts(heated.watcher.up) == [1, 1, 0, 0, 0]
  expect class_counts(heated.watcher.classes(:up)) == [[0, 0, 0, 0, 0], [1, 1, 0, 0, 0]]
  expect heated.watcher.up.settling_time.count == 0
}

test "a response that's in progress at a restart can still time out" {
  var heated = Room.new(thermostat)
  heated.chase([28.0], minutes: 30, speed: 0.125)
  expect contents(heated.watcher.restart(:up)) == empty_record(thermostat)
  heated.chase([28.0], minutes: 1)
  expect counts(heated.watcher.up) == [1, 0, 0, 1, 0]
    and not report(heated.watcher).has(timing_out(:up))
}

test "a response that was late before a restart isn't overdue by the old baseline" {
  var heated = Room.new(Settings { ..thermostat, window: 1 })
  heated.chase([22.0, 20.0])
  heated.chase([28.0], minutes: 6)
  is_restarted = each(true, false)
  if is_restarted { heated.watcher.restart(:up) }
  heated.chase([20.0], minutes: 1)
  expect heated.watcher.up.interrupted == 1
  expect report(heated.watcher).has(falling_behind(:up)) == not is_restarted
}

test "a response that a silence interrupts is in the new record, if the restart came first" {
  var watcher = Watcher.new(Settings { ..thermostat, longest_silence: 10m })
  watcher.observe(reading(0, 20.0, 20.0))
  watcher.observe(reading(1, 22.0, 20.0))
  expect watcher.restart(:up).summary.steps == 0
  expect watcher.observe(reading(60, 22.0, 22.0))?.outcome == :interrupted
  expect counts(watcher.up) == [1, 0, 1, 0, 0]
}

const short_memory_and_margin = Settings { ..thermostat, window: 2, sluggish_margin: 1m }

// Every trend of the upward direction and its classes has this many measurements.
fn has_measurements(watcher: Watcher, count: Int) -> Bool {
  record_of(watcher, :up).all(summary => summary.trends.all(trend => trend.0 == count))
}

// The heater was dead for this much of a response, and has just been repaired.
fn repaired_after(minutes: Int) -> Room {
  var heated = Room.new(short_memory_and_margin)
  heated.chase([22.0], minutes, speed: 0.0)
  heated.watcher.restart(:up)
  heated
}

test "a response that began before a repair doesn't enter the new baselines" {
  var heated = repaired_after(minutes: 25)
  heated.chase([22.0], minutes: 4)
  var ahead = copy heated.watcher
  ended = ahead.observe(reading(30, 22.0, heated.value))
  expect ended?.delay == 1560s and ended?.settling_time() == 1620s

  heated.chase([22.0], minutes: 6)
  heated.chase([20.0, 22.0, 20.0, 22.0])
  up = heated.watcher.up
  expect up.delay.baseline == 60.0 and up.settling_time.baseline == 120.0
  expect counts(up) == [3, 3, 0, 0, 0] and has_measurements(heated.watcher, 2)
}

test "a response that began before a repair doesn't get the new heater called timing out" {
  var heated = repaired_after(minutes: 29)
  heated.chase([22.0], minutes: 2)
  expect heated.changes()
    == [(31, ["leftover error: below the target since {minute(1)}, now by 1"])]
  expect counts(heated.watcher.up) == [1, 0, 0, 1, 0] and has_measurements(heated.watcher, 0)
}

test "a response from before an outage adds nothing to a record that was restarted during it" {
  var heated = Room.new(Settings { ..short_memory_and_margin, longest_silence: 10m })
  heated.chase([28.0], minutes: 26, speed: 0.3)
  heated.watcher.restart(:up)
  heated.watcher.observe(reading(2906, 20.0, 20.0))
  expect counts(heated.watcher.up) == [1, 0, 1, 0, 0] and has_measurements(heated.watcher, 0)
}

test "a step has a head start on a response that a restart carried over" {
  var heated = Room.new(thermostat)
  heated.chase([24.0], minutes: 2)
  heated.watcher.restart(:up)
  heated.chase([28.0], minutes: 8)
  ended = heated.watcher.observe(reading(11, 28.0, heated.value))
  expect ended?.delay == 0s and ended?.rise_time == 360s and ended?.settling_time() == 360s

  up = heated.watcher.up
  expect counts(up) == [2, 1, 1, 0, 0] and up.delay.count == 0
  expect up.rise_time.latest == Deque.of([360.0]) and up.settling_time.latest == Deque.of([360.0])
}
