# Notes

## Rules that must always hold
1. Every recognized step is counted exactly once, across any breaks and restarts: as settled,
   interrupted, timed out or in progress, in the watcher's record or in one that a restart returned.
2. A response that another step or a break interrupts is marked as unfinished, and never enters the
   settling averages.
3. Settling is dated from the last entry into the tolerance band.
4. A response only enters the summaries of its own step's direction and size class.
5. Hunting is only reported around a target that hasn't moved.
6. A sample that's refused changes nothing, so it neither makes a break nor ends a silence.
7. A value is only called stuck if it has stayed within the tolerance of one reading since the time
   that the finding gives.
8. No response's times span a break.
9. Every recognized step is counted in exactly one size class, so the classes' counts always add up
   to their direction's, outcome by outcome.
10. A time is only reported as having grown against a baseline of its own direction and class.
11. Size limits never change a response's measures or outcome, or leftover error, hunting or stuck.
    With no limits, a direction's one class has just the direction's summary, and is judged by it.
12. After a direction is restarted, no baseline, mean or sluggishness in it rests on a response that
    had begun before the restart.
13. A restart never changes the other direction's record or sluggishness, any response's measures or
    outcome, or leftover error, hunting or stuck.
14. Nothing that happens later changes the record that a restart returned.
15. Only a restart, or a response that settles with a delay, clears timing out or falling behind.
16. If every swing there and back in a run takes the same time, any period that's reported is that time.

## Other rules
- The settling averages are settling time, overshoot and leftover error. A delay or rise time that an
  interrupted response ends with still counts.
- A response has no head start if the one before it timed out, even at the sample that shows its step,
  or if a break interrupted that one. A restart doesn't prevent one.
- A ramp isn't a step. Only a jump between two samples in a row is one. So a target that steps away
  and then ramps back to a dead value counts as settled.
- A step's size class goes by the value's way, and is fixed when the step is recognized. A way at a
  limit is in the smaller class, and one of zero or less is in the first.
- Delay, rise time and settling time are judged within each class. Such a finding lasts until that
  class's own recent mean recovers or its direction is restarted, however long the class gets no steps.
- Timing out and falling behind are judged for the whole direction. An interrupted response is overdue
  by its class's baseline for settling time, or by its direction's while the class has none.
- A class's summary has its own `is_timing_out` and `overdue`, which go by that class's responses
  alone. They make no finding.
- With no limits, a response and a time that has grown still tell their class, which has no bounds.
- A message gives a class's bounds in full, though it rounds the times.
- Every time is that of a sample. Nothing is interpolated, and nothing happens between samples, so a
  response stays in progress if the stream stops. A silence is only a break once a sample ends it.
- The band includes its edges, and follows the target through moves that are too small to be steps.
- A reading that's exactly at a limit in decimal is at that limit, be it the band, the tolerance, the
  step threshold, a size limit, or 10% or 90% of the way. To allow for rounding, a difference between
  two readings is only trusted to 1e-15 of their sizes added together.
- The value is taken to have stayed in the band between two samples that are both in it, however far
  apart they are, unless there's a break between them.
- It takes a sample to end a hold. If a value enters the band and the next sample shows a step, hours
  later, the response is interrupted, so a source that only sends changes may never settle.
- The sample that shows a step can't settle the response before it. That response is interrupted,
  unless its time had already run out, in which case it has timed out.
- A sample outside the band at exactly the timeout times the response out, even if the next sample
  has the same time and is inside.
- Samples may share a time.
- After a declared break, `latest` is none until the next sample, as in a new watcher. Leftover error,
  hunting and stuck are gone at once.
- A restart isn't a break. The next sample can show a step, can end a silence, and is refused if it's
  older than the last.
- A response belongs to the record in which it ends. So one that a silence interrupts is in the new
  record if the restart came during that silence.
- A watcher can't be saved, so its baselines are lost when the program ends.
- The value's way is measured from where it was just before the step, and not from the old target.
- In a wide band, a value can settle before it has gone 90% of its way. It then has no rise time.
- A time that's exactly at its limit isn't sluggish. To allow for rounding, it has to be over by more
  than one part in ten billion.
- A direction is sluggish from a response that times out until the next one in it that settles with a
  delay, or until it's restarted, whatever kept the value out of the band. A response that was in
  progress at that direction's restart does neither.
- Interrupted responses are only sluggish against a baseline. Until a direction has one, the only
  finding that they can make is stuck.
- Leftover error and the still spell use `tolerance` alone, and not the wider band of a large step.
- Swings count once the response has settled or timed out. A sample inside the latest step's band is on
  target for them while less than the timeout has passed since that step. From exactly the timeout on,
  or after a break, `tolerance` alone applies.
- The count of swings starts again when the highest and lowest targets since it began are more than
  `tolerance` apart, even with no step.
- `swing_gap` limits the wait between swings, and not how long the first one takes. A value that was
  last off target above, however long ago, has swung when it goes off target below. So an old stray
  can supply one of the `hunting_swings`.
- A still spell begins at the first sample, and lasts while each value is within `tolerance` of that
  sample's. The first sample that's further off begins the next. "Stuck" is about the current spell.
- Where samples share a time, their order says whether a step is in a still spell. One that came just
  before the spell's first sample isn't, even at the same time.
