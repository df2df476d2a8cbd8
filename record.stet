// A direction's record: all that's been added up about its steps since it was last restarted.
import ./response { Response, in_class }
import ./settings { Settings }
import ./size_class { SizeClass, has_bounds_of }
import ./summary { Standing, Summary, is_split, is_unmeasured, is_updated }

// A direction's summary, and its classes' summaries with their bounds, smallest first.
pub data Record { summary: Summary, classes: List<ClassSummary> }

// The summary of a direction's steps in one size class.
pub data ClassSummary { size_class: SizeClass, summary: Summary }

// Returns an empty summary for each class, smallest first.
internal fn ClassSummary.all_new(settings: Settings) -> List<ClassSummary> {
  List.filled_by(settings.size_limits.size + 1, index => ClassSummary {
    size_class: SizeClass.at(index, settings.size_limits),
    summary: Summary.new(settings.window),
  })
}

// The rest is for claims, and is never compiled. Keep it apart from the code that it checks.

// The record has a class for each span between the limits, and their counts add up to its own,
// outcome by outcome.
internal spec fn Record.adds_up(self, settings: Settings) -> Bool {
  @classes.size == settings.size_limits.size + 1
    and (every at, class in @classes { has_bounds_of(class.size_class, at, settings.size_limits) })
    and @classes.sum(class => class.summary.steps) == @summary.steps
    and @classes.sum(class => class.summary.settled) == @summary.settled
    and @classes.sum(class => class.summary.interrupted) == @summary.interrupted
    and @classes.sum(class => class.summary.timed_out) == @summary.timed_out
    and @classes.sum(class => class.summary.in_progress) == @summary.in_progress
}

// The only step that it counts as in progress is this response's, and that's in its own class.
internal spec fn Record.awaits(self, current: Response?, standing: Standing?) -> Bool {
  @summary.awaits(if current is none { none } else { standing }) and every at, class in @classes {
    class.summary.awaits(if in_class(current, at) is none { none } else { standing })
  }
}

// It has at most counts of steps, and its trends have this window.
internal spec fn Record.has_only_counts(self, window: Int) -> Bool {
  opaque
  is_unmeasured(@summary, window)
    and every class in @classes { is_unmeasured(class.summary, window) }
}

internal spec fn Record.is_blank(self, window: Int) -> Bool {
  @has_only_counts(window)
    and @summary.steps == 0
    and every class in @classes { class.summary.steps == 0 }
}

// The direction's summary has taken in the response that began and the one that ended, and each
// class's summary just its own.
internal spec fn is_record_updated(
  was: Record,
  now: Record,
  begun: Response?,
  ended: Response?,
  standing: Standing?,
) -> Bool {
  opaque
  is_updated(was.summary, now.summary, begun, ended, standing)
    and now.classes.size == was.classes.size
    and every at, class in now.classes {
      is_updated(
        was.classes[at].summary,
        class.summary,
        in_class(begun, at),
        in_class(ended, at),
        standing,
      )
    }
}

// A restart has split the direction's summary in two, and each class's too, and left no
// measurement.
internal spec fn is_record_split(
  was: Record,
  returned: Record,
  now: Record,
  carried: Response?,
  settings: Settings,
) -> Bool {
  is_split(was.summary, returned.summary, now.summary, carried)
    and now.has_only_counts(settings.window)
    and was.classes.size == returned.classes.size == now.classes.size
    and every at, class in returned.classes {
      is_split(
        was.classes[at].summary,
        class.summary,
        now.classes[at].summary,
        in_class(carried, at),
      )
    }
}
