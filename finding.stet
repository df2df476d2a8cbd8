// What a watcher reports.
import ./excursion { LeftoverError }
import ./hunting { Hunting }
import ./sluggishness { Sluggishness }
import ./stuck { Stuck }

// Something that's wrong with how the value follows the target.
pub type Finding =
  | sluggish(Sluggishness)
  | leftover_error(LeftoverError)
  | hunting(Hunting)
  | stuck(Stuck)

Finding is Shown {
  fn text(self) -> Text {
    match self {
      :sluggish(details) => "{details}"
      :leftover_error(details) => "{details}"
      :hunting(details) => "{details}"
      :stuck(details) => "{details}"
    }
  }
}
