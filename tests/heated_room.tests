// The simulated room that several files of tests watch.
import stepwatch { Settings, Watcher }
import ./helpers { reading, report, thermostat }

pub const two_classes = Settings { ..thermostat, window: 2, size_limits: [3.0] }

// A room with a top speed, and what was reported about it at each minute so far.
pub data Room { watcher: Watcher, value: F64 = 20.0, reports: List<List<Text>> = [] }

pub fn Room.new(settings: Settings) -> Room {
  var heated = Room { watcher: Watcher.new(settings) }
  heated.chase([20.0], minutes: 1)
  heated
}

pub fn Room.chase(edit self, targets: [F64], minutes: Int = 20, speed: F64 = 1.0) {
  for target in targets {
    for _ in 0..minutes {
      @watcher.observe(reading(@reports.size, target, @value))
      @reports.push(report(@watcher))
      @value += (target - @value).clamp(-speed, speed)
    }
  }
}

// Each minute at which the findings changed, with what they became.
pub fn Room.changes(self) -> List<(Int, List<Text>)> {
  var changes = List<(Int, List<Text>)>()
  for at, found in @reports {
    if found != (@reports.get(at - 1) else []) { changes.push((at, found)) }
  }

  changes
}

pub fn after_small_and_large_steps(settings: Settings = two_classes) -> Room {
  var heated = Room.new(settings)
  heated.chase([22.0, 20.0, 22.0, 20.0, 28.0, 20.0, 28.0, 20.0])
  heated
}
