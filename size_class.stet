// Sorts steps into classes by how far the value had to go.
import ./rounding { slack }
import ./settings { SizeLimits }
import ./step { Step }

// The steps whose way is more than `over`, and at most `up_to`. The first class has no lower bound
// and the last no upper one, so the defaults are the only class that there is with no limits.
pub data SizeClass {
  // Its position among the classes, from 0 for the smallest.
  index: Size = 0,
  over: F64? = none,
  up_to: F64? = none,
}

internal fn SizeClass.at(index: Size, limits: SizeLimits) -> SizeClass {
  SizeClass { index, over: limits.get(index - 1), up_to: limits.get(index) }
}

internal fn SizeClass.of_step(step: Step, limits: SizeLimits) -> SizeClass {
  allowance = slack(step.to, step.start_value)
  SizeClass.at(limits.partition_point(limit => step.distance() > limit + allowance), limits)
}

internal fn SizeClass.has_bounds(self) -> Bool { @over is not none or @up_to is not none }

// The bounds aren't rounded, since two limits may be close together.
SizeClass is Shown {
  fn text(self) -> Text {
    match (@over, @up_to) {
      (none, none) => "any size"
      (none, some(high)) => "up to {high}"
      (some(low), some(high)) => "over {low} and up to {high}"
      (some(low), none) => "over {low}"
    }
  }
}

// The rest is for claims, and is never compiled. Keep it apart from the code that it checks.

// The class is the one at this position, between these limits.
internal spec fn has_bounds_of(class: SizeClass, at: Int, limits: [F64]) -> Bool {
  class.index == at
    and 0 <= at <= limits.size
    and identical(class.over, if at == 0 { none } else { limits[at - 1] })
    and identical(class.up_to, if at == limits.size { none } else { limits[at] })
}

// The value had further to go than the limit, and by more than rounding could have added to it.
internal spec fn is_longer(step: Step, limit: F64) -> Bool {
  way = if step.to > step.from { step.to - step.start_value } else { step.start_value - step.to }
  way > limit + 1e-15 * (step.to.abs() + step.start_value.abs())
}
