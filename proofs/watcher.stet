// Lemmas for the watcher's proofs. Nothing else relies on them.
part of watcher

// Folding in a response and then counting a step is the same as doing both at once.
proof fn updates_join(
  was: Watcher,
  between: Watcher,
  now: Watcher,
  begun: Response?,
  ended: Response?,
) {
  require are_updated(was, between, none, ended), are_updated(between, now, begun, none)

  claim are_updated(was, now, begun, ended)

  prove every direction: Direction {
    is_record_updated(
      was.record(direction),
      now.record(direction),
      in_direction(begun, direction),
      in_direction(ended, direction),
      was.standing,
    )
  } by {
    record_updates_join(
      was.record(direction),
      between.record(direction),
      now.record(direction),
      in_direction(begun, direction),
      in_direction(ended, direction),
      was.standing,
      between.standing,
    )
  }
}

proof fn record_updates_join(
  was: Record,
  between: Record,
  now: Record,
  begun: Response?,
  ended: Response?,
  standing: Standing?,
  later_standing: Standing?,
) {
  require is_record_updated(was, between, none, ended, standing)
  require is_record_updated(between, now, begun, none, later_standing)

  claim is_record_updated(was, now, begun, ended, standing)
}
