// Watches a simulated room for ten days. Its thermostat goes up each morning and down each evening,
// while the heater wears out and then the thermostat's relay starts to stick.
import stepwatch { Finding, Response, Sample, Settings, Summary, Trend, Watcher }

const minutes_per_day = 24 * 60

type Room { temperature: F64 = 16.0, is_heating: Bool = false }

// Moves the room on by a minute.
fn Room.advance(edit self, target: F64, day: Int) {
  power = 0.15 - 0.015 * F64((day - 3).clamp(0, 4))
  relay_slack = if day >= 9 { 0.9 } else { 0.1 }
  if (@temperature - target).abs() > relay_slack { @is_heating = @temperature < target }
  @temperature += (if @is_heating { power } else { 0.0 }) - 0.004 * (@temperature - 5.0)
}

fn describe(response: Response) -> Text {
  outcome = match response.outcome {
    :settled(time) => "settled in {time / 1m} min"
    :interrupted => "was interrupted"
    :timed_out => "timed out"
    :in_progress => "is in progress"
  }

  "{response.step.from} to {response.step.to} {outcome}"
}

fn in_minutes(seconds: F64?) -> Text {
  seconds.map(known => "{(known / 60.0).round()} min") else "unknown"
}

fn print_summary(name: Str, summary: Summary) {
  Console.print(
    "{name}: {summary.steps} steps, {summary.settled} settled, {summary.timed_out} timed out"
  )
  trend = summary.settling_time
  Console.print(
    "  settling time: {in_minutes(trend.baseline)} at first, {in_minutes(trend.recent())} lately"
  )
}

fn main() {
  var room = Room {}
  var watcher = Watcher.new(Settings {
    step_threshold: 0.25,
    tolerance: 0.5,
    hold: 45m,
    timeout: 4h,
    window: 3,
    sluggish_margin: 1m,
  })

  for day in 1..=10 {
    Console.print("Day {day}")
    for minute in 0..minutes_per_day {
      target = if 6 * 60 <= minute < 16 * 60 { 21.0 } else { 16.0 }
      at = Moment.epoch() + (day * minutes_per_day + minute) * 1m
      ended = watcher.observe(Sample { at, target, value: room.temperature })
      if ended is some(response) { Console.print("  {describe(response)}") }
      room.advance(target, day)
    }

    for finding in watcher.findings() { Console.print("  ! {finding}") }
  }

  print_summary("Up", watcher.up)
  print_summary("Down", watcher.down)
}
