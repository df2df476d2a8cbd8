# Reviews

## 2027-01-09, at 549713d
**No bug found.** Every answer followed README.md and NOTES.md, but some of their rules could hurt a
user. Those are listed below.

### What I tried
- An outside program that adds the package, against a new model in exact fractions. They agreed on
  every response, summary, record and finding in 1,227 random streams of 200 events. These had ties at
  the limits, shared times, refused samples, breaks, restarts and size classes.
- Rooms that were sound, worn, dead, noisy and repaired; the earliest and latest times; readings from
  5e-324 to 1e100; settings out of range; README's first example; and the demo.
- 50 million samples, with `findings()` after each: 3 s and 13 MB, the same memory as for 1 million.

### For the owner to decide, worst first
The settings and "the room" are those of the restart ticket: a threshold of 0.25, a tolerance of 0.5,
a hold of 2m, a timeout of 30m, and a sample each minute, beginning with a target and value of 20.

1. **Noise well inside the tolerance gets a sound system called sluggish,** and nothing warns of it.
   With a window of 2 and a margin of 1m, the target is 21 and 20 by turns, for 20 minutes each, and
   the value always follows 10 minutes later. If it reads 20.1 at minutes 2 and 42, the watcher ends
   up saying "the delay has gone from 60s to 600s". An unchanging room with such a lag, 60 steps of 1
   and random noise of ±0.1 got a false finding in 83 of 100 runs, and in none without noise. It's
   not listed as a bug because the delay does follow README's 10% rule, and the ticket's first case
   relies on a move inside the tolerance ending a delay. Should the rule change, or should README say
   that noise has to be well under 10% of a step?
2. **The old boiler can enter the new baselines** (NOTES.md's open question). A repair is a likely
   time for a response to be in progress. With a window of 2:
   - The target is 22 and the heater is dead for 25 minutes. Restart upward, and go on at a speed of
     1. The new baselines for delay and settling are 810s and 870s, and not 60s and 120s, so a later
     drop to a speed of 0.25 gets no finding for settling. After 29 dead minutes, the new heater is
     "timing out" two samples after the restart.
   - With a longest silence of 10m, the target is 28 for 26 minutes at a speed of 0.3. The system is
     off for two days, and is restarted upward before its next sample. The two-day-old rise of 1260s
     makes the new baseline 840s, and not 420s. After two sound steps at a speed of 1, and three at
     half that, only the upward settling time is sluggish. With `declare_break()` before the restart,
     the delay and rise time are too.
3. **A dead value can go unreported.** With targets of 20 and 22 by turns, for 20 minutes each, a
   value that reads 9.7 and 10.3 by turns has no finding in a whole day. The tolerance is above its
   noise of ±0.3, as README advises, but "stuck" needs it above the noise's whole range. And if the
   target steps to 22 for 10 minutes and ramps back to a dead 20, all 20 such steps count as settled.
4. **So can a value that never settles between quick steps,** as README says. One that swings by ±3
   around a target that steps every 25 minutes has no finding after the first step. Nor has one that
   gets only 2.5 of the way from 20 to 28 in each of 100 tries of 10 minutes, with no baseline.
5. **A step that asks for nothing clears a real fault.** A value that's dead at 20 times out on 22.
   The targets 20 and then 20.4 clear "timing out", though it hasn't moved. One such step between
   failures also keeps "falling behind" away for good.
6. **A sound value can be called stuck.** The room rests at 20, and once a day its target is 22 for
   one minute, too short for it to answer. On day 30 it's "stuck", and stays so until it moves.
7. **Large swings may not be hunting.** Swings of ±3 with a period of 64 minutes get no finding at
   all under the default `swing_gap`. Nor do quick ones, if the target wanders over a range of 0.6.
8. **One sample dated in the future spoils a record,** if there's no `longest_silence`. During a
   response, one that was 190 years ahead timed it out, and put a delay of 190 years in the trend.
9. **A class that's first used after wear never reports that wear,** as README says. With a limit of
   3, large steps at a quarter of the sound speed got no finding.
10. **A source that only sends changes may never settle,** as NOTES.md says. A value that arrived in 2
    minutes and then stayed for 10 hours was counted as interrupted each time.
11. **`findings()` slows with the window.** A million calls take 0.1 s with a window of 5, 4 s with
    1,000 and 44 s with 10,000.
