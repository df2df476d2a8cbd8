// What a watcher reports.
import ./excursion { LeftoverError }
import ./hunting { Hunting }
import ./settings { Settings }
import ./sluggishness { Sluggishness, Symptom }
import ./step { Direction }
import ./stuck { Stuck }
import ./summary { Summary }

// Something that's wrong with how the value follows the target.
pub type Finding =
  | sluggish(Sluggishness)
  | leftover_error(LeftoverError)
  | hunting(Hunting)
  | stuck(Stuck)

Finding is Shown {
  fn text(self) -> Text {
    match self {
      :sluggish(details) => "{details}"
      :leftover_error(details) => "{details}"
      :hunting(details) => "{details}"
      :stuck(details) => "{details}"
    }
  }
}

// The rest is for claims, and is never compiled. Keep it apart from the code that it checks.

// The findings have the direction's timing out and falling behind, if its summary does.
internal spec fn lists_failures(
  found: [Finding],
  direction: Direction,
  summary: Summary,
  settings: Settings,
) -> Bool {
  (if summary.is_timing_out { lists(found, direction, :timing_out) })
    and (if summary.overdue >= settings.window { lists(found, direction, :falling_behind) })
}

spec fn lists(found: [Finding], direction: Direction, symptom: Symptom) -> Bool {
  any finding in found {
    identical(finding, :sluggish(Sluggishness { direction, symptom }))
  }
}
