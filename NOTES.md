# Notes

## Rules that must always hold
1. Every recognized step is counted exactly once, across any breaks and restarts: as settled,
   interrupted, timed out or in progress, in the watcher's record or in one that a restart returned.
2. A step and its response only enter the summaries of their own direction and of one size class. So
   the classes' counts add up to their direction's, outcome by outcome. With no limits, the one class
   has just the direction's summary, and is judged by it.
3. A response that another step or a break interrupts is marked as unfinished, and never enters the
   settling averages, which are those of settling time, overshoot and leftover error.
4. Settling is dated from the last entry into the tolerance band.
5. No response's times span a break.
6. A sample that's refused changes nothing, so it neither makes a break nor ends a silence.
7. A time is only reported as having grown against a baseline of its own direction and class.
8. Only a restart, or a response that settles with a delay, clears timing out or falling behind.
9. Hunting is only reported around a target that hasn't moved. If every swing there and back in a run
   takes the same time, any period that's reported is that time.
10. A value is only called stuck if it has stayed within the tolerance of one reading since the time
    that the finding gives.
11. Size limits and restarts never change a response's measures or outcome, or leftover error, hunting
    or stuck. Nor does a restart change the other direction's record or sluggishness.
12. After a direction is restarted, no baseline, mean or sluggishness in it rests on a response that
    had begun before the restart. Nothing that happens later changes the record that was returned.

## Other rules
- Every time is that of a sample, and nothing is interpolated. So a response stays in progress if the
  stream stops, and a silence is only a break once a sample ends it. Short of a break, the value is
  taken to have stayed in the band between two samples that are both in it, however far apart they are.
- Samples may share a time, and then their order decides. One that's outside the band at exactly the
  timeout times the response out, even if the next is inside. A step that came just before a still
  spell's first sample isn't in that spell.
- A reading that's exactly at a limit in decimal is at that limit, be it the band, the tolerance, the
  step threshold, a size limit, or 10% or 90% of the way. To allow for rounding, a difference between
  two readings is only trusted to 1e-15 of their sizes added together. Likewise, a time is only
  sluggish if it's over its limit by more than one part in ten billion.
- The band includes its edges, and follows the target through moves that are too small to be steps. In
  a wide band, a value can settle before it has gone 90% of its way, and then has no rise time.
- The sample that shows a step can't settle the response before it.
- A response has no head start if the one before it timed out, even at the sample that shows its step,
  or if a break interrupted that one. A restart doesn't prevent one.
- A way of zero or less is in the first size class. With no limits, a response and a time that has
  grown still tell their class, which has no bounds. A message gives a class's bounds in full, though
  it rounds the times.
- A class's summary has its own `is_timing_out` and `overdue`, which go by that class's responses
  alone. They make no finding.
- The count of swings starts again when the highest and lowest targets since it began are more than
  `tolerance` apart, even with no step.
- `swing_gap` limits the wait between swings, and not how long the first one takes. A value that was
  last off target above, however long ago, has swung when it goes off target below. So an old stray
  can supply one of the `hunting_swings`.
- A still spell begins at the first sample, and lasts while each value is within `tolerance` of that
  sample's. The first sample that's further off begins the next. "Stuck" is about the current spell.
