// Every step is counted exactly once.
part of proved

// A watcher, and the summaries that one direction's restarts have returned.
pub data Tally { watcher: Watcher, returned: List<Summary> }

// After any stream, with any breaks and restarts, each of the target's jumps has been counted once,
// under one of the four outcomes. The returned summaries leave no step in progress for good.
pub fn watch(settings: Settings, events: [Event], direction: Direction) -> Tally {
  claim if are_all_acceptable(events) { succeeds }
  claim if succeeds {
    kept = result.watcher.summary(direction)
    result.returned.sum(summary => count_ended(summary)) + count_ended(kept) + kept.in_progress
      == count_jumps(events, settings, direction)
  }

  var watcher = Watcher.new(settings), returned = List<Summary>()
  for at, event in events {
    invariant identical(watcher.latest, latest_sample(events[..at]))
    invariant returned.sum(summary => count_ended(summary)) + watcher.summary(direction).steps
      == count_jumps(events[..at], settings, direction)

    match event {
      :sample(sample) => watcher.observe(sample)
      :declared_break => watcher.declare_break()
      :restart(restarted) => {
        record = watcher.restart(restarted)
        if restarted == direction { returned.push(record.summary) }
      }
    }
  }

  Tally { watcher, returned }
}

spec fn count_ended(summary: Summary) -> Int {
  summary.settled + summary.interrupted + summary.timed_out
}

spec fn count_jumps(events: [Event], settings: Settings, direction: Direction) -> Int {
  last = events.last() else return 0
  earlier = events[..events.size - 1]
  is_jump = last is :sample(sample)
    and jump_direction(latest_sample(earlier), sample, settings) == direction
  count_jumps(earlier, settings, direction) + if is_jump { 1 } else { 0 }
}
