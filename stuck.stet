// Finds a value that has stopped answering, when the steps come too quickly for any to time out.
import ./response { Response }
import ./rounding { differ_by_over }
import ./sample { Sample }
import ./settings { Settings }

// The value has stayed within the tolerance of the reading that it had at `since`, through steps
// that it should have answered.
pub data Stuck { since: Moment }

Stuck is Shown {
  fn text(self) -> Text { "stuck: the value has hardly moved since {@since}" }
}

// An unbroken run of samples whose values are within the tolerance of the first one's.
internal data StillSpell {
  first: Sample,
  // Whether the latest step came during this spell. Its time can't tell, as samples may share one.
  has_step: Bool = false,
  // The total time of the responses to this spell's steps that were interrupted outside their band.
  unanswered: Duration = 0s,
}

// Returns the spell that a sample continues or begins.
internal fn StillSpell.after(previous: StillSpell?, sample: Sample, tolerance: F64) -> StillSpell {
  if previous is some(spell) and not differ_by_over(sample.value, spell.first.value, tolerance) {
    return spell
  }

  StillSpell { first: sample }
}

// Takes a step that came during this spell, with the response that it cut off, if any.
internal fn StillSpell.count_step(edit self, ended: Response?) {
  if @has_step
      and ended is some(response)
      and response.outcome is :interrupted
      and response.in_band_since is none {
    @unanswered += response.elapsed
  }

  @has_step = true
}

// A value is stuck once it has had as long to move as a single response is given.
internal fn StillSpell.stuck(self, settings: Settings) -> Stuck? {
  if @unanswered >= settings.timeout { Stuck { since: @first.at } } else { none }
}
