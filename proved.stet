// Laws about whole streams, one in each file of laws/. They're only here for their proofs, and
// users can't import them. Those about hunting, leftover error and stuck take a watcher with no
// latest sample, so each covers a new watcher's stream, and the one after a declared break.

// The definitions that they share.
part laws/streams

part laws/counts, laws/responses, laws/restarts, laws/twins
part laws/hunting, laws/leftover_error, laws/stuck

import ./excursion { Excursion, Side }
import ./hunting as swinging { Run, SwingCounter }
import ./response as responses { Turn, after_turn, begun, if_ended, if_in_progress }
import ./rounding { is_apart }
import ./sample as samples { is_acceptable, is_outage }
import ./sluggishness { is_founded }
import ./step as steps { jump_direction }
import ./stepwatch {
  BadSample, Direction, Finding, Hunting, Record, Response, Sample, Settings, SizeLimits, Step,
  Summary, Symptom, Watcher,
}
import ./stuck as stillness { StillSpell }
import ./watcher as watchers { are_updated }
