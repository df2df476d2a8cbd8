# Reviews

## 2027-01-09, at 549713d
**No bug found.** Every answer followed README.md and NOTES.md, but some of their rules could hurt a
user. Those are listed below.

### What I tried
- An outside program that adds the package, against a new model in exact fractions. They agreed on
  every response, summary, record and finding in 1,227 random streams of 200 events. These had ties at
  the limits, shared times, refused samples, breaks, restarts and size classes.
- Rooms that were sound, worn, dead, noisy and repaired; the earliest and latest times; readings from
  5e-324 to 1e100; settings out of range; README's first example; and the demo.
- 50 million samples, with `findings()` after each: 3 s and 13 MB, the same memory as for 1 million.

### For the owner to decide, worst first
The settings and "the room" are those of the restart ticket: a threshold of 0.25, a tolerance of 0.5,
a hold of 2m, a timeout of 30m, and a sample each minute, beginning with a target and value of 20.

1. **Noise well inside the tolerance gets a sound system called sluggish,** and nothing warns of it.
   With a window of 2 and a margin of 1m, the target is 21 and 20 by turns, for 20 minutes each, and
   the value always follows 10 minutes later. If it reads 20.1 at minutes 2 and 42, the watcher ends
   up saying "the delay has gone from 60s to 600s". An unchanging room with such a lag, 60 steps of 1
   and random noise of ±0.1 got a false finding in 83 of 100 runs, and in none without noise. It's
   not listed as a bug because the delay does follow README's 10% rule, and the ticket's first case
   relies on a move inside the tolerance ending a delay. Should the rule change, or should README say
   that noise has to be well under 10% of a step?
2. **The old boiler can enter the new baselines** (NOTES.md's open question). A repair is a likely
   time for a response to be in progress. With a window of 2:
   - The target is 22 and the heater is dead for 25 minutes. Restart upward, and go on at a speed of
     1. The new baselines for delay and settling are 810s and 870s, and not 60s and 120s, so a later
     drop to a speed of 0.25 gets no finding for settling. After 29 dead minutes, the new heater is
     "timing out" two samples after the restart.
   - With a longest silence of 10m, the target is 28 for 26 minutes at a speed of 0.3. The system is
     off for two days, and is restarted upward before its next sample. The two-day-old rise of 1260s
     makes the new baseline 840s, and not 420s. After two sound steps at a speed of 1, and three at
     half that, only the upward settling time is sluggish. With `declare_break()` before the restart,
     the delay and rise time are too.
3. **A dead value can go unreported.** With targets of 20 and 22 by turns, for 20 minutes each, a
   value that reads 9.7 and 10.3 by turns has no finding in a whole day. The tolerance is above its
   noise of ±0.3, as README advises, but "stuck" needs it above the noise's whole range. And if the
   target steps to 22 for 10 minutes and ramps back to a dead 20, all 20 such steps count as settled.
4. **So can a value that never settles between quick steps,** as README says. One that swings by ±3
   around a target that steps every 25 minutes has no finding after the first step. Nor has one that
   gets only 2.5 of the way from 20 to 28 in each of 100 tries of 10 minutes, with no baseline.
5. **A step that asks for nothing clears a real fault.** A value that's dead at 20 times out on 22.
   The targets 20 and then 20.4 clear "timing out", though it hasn't moved. One such step between
   failures also keeps "falling behind" away for good.
6. **A sound value can be called stuck.** The room rests at 20, and once a day its target is 22 for
   one minute, too short for it to answer. On day 30 it's "stuck", and stays so until it moves.
7. **Large swings may not be hunting.** Swings of ±3 with a period of 64 minutes get no finding at
   all under the default `swing_gap`. Nor do quick ones, if the target wanders over a range of 0.6.
8. **One sample dated in the future spoils a record,** if there's no `longest_silence`. During a
   response, one that was 190 years ahead timed it out, and put a delay of 190 years in the trend.
9. **A class that's first used after wear never reports that wear,** as README says. With a limit of
   3, large steps at a quarter of the sound speed got no finding.
10. **A source that only sends changes may never settle,** as NOTES.md says. A value that arrived in 2
    minutes and then stayed for 10 hours was counted as interrupted each time.
11. **`findings()` slows with the window.** A million calls take 0.1 s with a window of 5, 4 s with
    1,000 and 44 s with 10,000.

## 2027-01-09, at 14e828a
**One bug found,** a wrong number in the hunting finding. This review looked where the one above
didn't. It uses the same settings and room, with a margin of 1m.

### Bug: hunting gives the wrong period when the value rises and falls at different speeds
- **Input.** The target is always 20, with a sample each minute from minute 0. The value starts at 19,
  rises by 1 a minute to 21, falls by 0.125 a minute to 19, and repeats. That's a room whose relay
  sticks, and which heats faster than it cools.
- **Right answer.** A period of 1080s. The stream repeats exactly every 18 minutes, and
  `Hunting.period` is documented as "the mean time for a swing there and back". Every swing there and
  back takes 1080s, whichever side it's timed from, so their mean does too.
- **What it did.** The first finding, at minute 33, is "hunting: 4 swings of up to 1, with a period of
  1240s". Later ones say 1080s, 1176s, 1080s, 1148.571428s and so on, though nothing has changed. It's
  right after an odd number of swings, and wrong by less each time after an even number.
- **A larger error.** A value that's 22 for 2 minutes and 18 for 18, by turns, has a period of 1200s,
  and is first reported with 1520s. With `hunting_swings: 2` it's 2160s, before any whole swing there
  and back has been timed.

The finding itself comes when it should. But the period is what an owner would retune by, or match
to a cause. The tests' slow model gives the same wrong number.

### What else I tried
All of it was through an outside program that adds the package.
- 300 damped springs against their exact answers, upward and downward, at random offsets and with
  uneven sampling. Every time was right to within one sample, and every overshoot to within 1e-6.
- Lopsided and one-sided swings, spikes, gaps, runs of NaN, ramps, and a clock that's set back.
- Samples from a microsecond to a year apart, and settings at the ends of their ranges.
- A copied watcher, watchers in parallel tasks, and a development build against an optimized one.
- 100,000 size limits (0.2 s for a million samples), 100,000 watchers (4 KB each), and 6 million
  restarts, which lost no step and took no more memory than 2,000.
- `stet release` on a copy, which passed with 134 claims and 142 tests.

### For the owner to decide, worst first
These follow README.md and NOTES.md, and aren't in the list above.

1. **A value that's off target most of the time can have no finding.** With a target of 20, none of
   these had one in a whole day:
   - It swings between 20 and 26 every 20 minutes. That's on one side, so it isn't hunting, and it
     touches the band, so it isn't leftover error. A test shows that the first half is deliberate.
   - It's 15, but for one reading of 20 in every 25.
   - It's 19.4, with noise of ±0.3. At 19.3, it had a finding for 2 minutes of the day.
2. **Regular gaps hide a dead system.** With a longest silence of 5m, and a link that's down for 6
   minutes in every 30, a value of 10 under a target of 20 has no finding in a day. Without the gaps
   it has one from minute 31. With a step between each two gaps, and no baseline, it isn't called stuck
   either. Nothing counts the breaks, so a longest silence of 59s, with a sample each minute, gives no
   step, finding or warning at all.
3. **One quick ramp can get a sound system called sluggish for good.** The value always follows 5
   minutes later. The target first climbs from 20 to 28 by 0.5 a minute, which counts as 16 steps, and
   makes the baseline for delay 0s. After ordinary steps between 20 and 28, the watcher says "the delay
   has gone from 0s to 300s". This is with the default window.
4. **So can one bad response among the first,** with a window of 2 and the targets 28 and 20 by turns:
   - The sensor reads 85 at minute 2. That response gets a rise time of 0s, and from minute 91 on "the
     rise time has gone from 210s to 420s".
   - Minutes 1 to 10 are missing, and the room is at 28 by minute 11. All that response's times are
     0s, and from minute 101 its successors' rise and settling times are sluggish. Refused NaNs do the
     same. A longest silence of 5m prevents it, but there's none by default.
5. **Growing overshoot makes no finding.** It went from 15% to 150% of the step with none, as the
   settling time stayed the same. It's in the trend, and the spec doesn't ask for a finding.
6. **Slow cooling can be blamed on the heating.** The room heats at a speed of 1 and cools at 0.1. Its
   targets are 28 for 20 minutes, 16 for 5, and then 18. The last is an upward step, though the value
   has to fall, so it's the upward steps that are "timing out" from minute 56.
7. **Lag can be measured as overshoot.** The target steps from 20 to 28 and eases back to 22 by 0.25 a
   minute. A value that copies it 4 minutes later never passes 28, but has an overshoot of 12.5%.
8. **Readings from 32-bit floats miss the band's edge.** An F32 of 20.1, with a target of 20 and a
   tolerance of 0.1, is a leftover error "by 0.1". The allowance for rounding only suits an F64.
