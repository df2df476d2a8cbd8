# stepwatch
Tells you when a thermostat, a motor or an autoscaler starts to follow its target less well. Stream
it the target and the measured value, with times. It recognizes each step in the target, measures the
response as it unfolds, keeps separate summaries for upward and downward steps and for steps of
different sizes, and reports sluggishness, leftover error, hunting and a value that's stuck. It reads
no clock and no files, and its memory doesn't grow with the stream, or with restarts.

Add it to your program with `stet add PATH/TO/stepwatch control/stepwatch`.

```stet
import control/stepwatch { Sample, Settings, Watcher }

fn main() {
  var watcher = Watcher.new(Settings {
    step_threshold: 0.25,
    tolerance: 0.5,
    hold: 2m,
    timeout: 30m,
    sluggish_margin: 1m,
  })

  targets = [16.0, 21.0, 21.0, 21.0, 21.0, 21.0, 21.0, 21.0, 21.0]
  values = [16.0, 16.0, 18.0, 20.8, 22.0, 21.4, 21.1, 21.0, 21.0]
  for minute, value in values {
    sample = Sample { at: Moment.epoch() + minute * 1m, target: targets[minute], value }
    if watcher.observe(sample) is some(response) and response.settling_time() is some(time) {
      Console.print("settled in {time}")  // Prints "settled in 240s".
    }
  }

  Console.print("{watcher.up.settled} of {watcher.up.steps} upward steps settled")
  for finding in watcher.findings() { Console.print("{finding}") }
}
```

demo/main.stet watches a simulated room for ten days, as its heating wears out. Build it with
`stet build demo/main.stet -o tmp/demo`, and run `tmp/demo`.

## The watcher
| Use | To |
|-|-|
| `observe(sample)` | Give it the next sample, and get the `Response` that this ended, if any |
| `declare_break()` | Break the stream, and get the `Response` that this interrupted, if any |
| `restart(direction)` | Start a direction's record afresh after a repair or a retune, and get its `Record` so far |
| `current` | Read the response that's in progress, as measured so far |
| `up`, `down`, `summary(direction)` | Read a direction's counts and trends |
| `classes(direction)` | List its size classes, smallest first, each with its `size_class` and `summary` |
| `findings()` | List what's wrong now. Each `Finding` can be matched or printed |

`observe` fails with `BadSample` if a sample is older than the last one, or has a NaN or a number
beyond ±1e100, which could overflow the averages. You can go on with the next sample. A sample
that's dated in the future is believed, and those before its time are refused until you declare a
break.

Send samples at a steady rate, even when nothing changes, since it takes a sample to end a hold.

| Setting | Default | Meaning |
|-|-|-|
| `step_threshold` | | A step is a change of more than this in the target, between two samples. Choose it between the target's jitter and its smallest real step |
| `tolerance` | | How far off a value can be and still be on target. Set it above the sensor's noise and the whole range of the target's jitter |
| `relative_tolerance` | 0 | Widens a step's tolerance band to this fraction of its size, such as 0.05 |
| `hold` | | How long the value has to stay in the band to have settled. Make it longer than a swing takes to pass through |
| `timeout` | | How long after a step the value may make its last entry into the band |
| `window` | 5 | How many measurements make a baseline, and a recent mean |
| `sluggish_factor` | 1.5 | A time is sluggish if it's over this many times its baseline, plus the margin |
| `sluggish_margin` | 0s | That margin. Set it to the time between samples, or one late sample can make a quick system look sluggish |
| `hunting_swings` | 4 | How many swings in a row are hunting |
| `swing_gap` | `timeout` | The longest wait between two swings in a row |
| `longest_silence` | none | A longer wait between two samples is a break. Set it above the time between samples, so that an outage isn't blamed on the system |
| `size_limits` | `[]` | The limits between size classes. Each is above zero, at most 1e100, and larger than the one before |

A setting that's out of range panics. To check one first, use its type, as in `SizeLimits.of(list)`,
which is none for a list that would be refused.

## Size classes
A room takes longer to warm by 5 degrees than by 1, so against one baseline a run of large steps looks
sluggish. With `size_limits`, each step is compared with steps of its own size. Limits of 2 and 5 make
three classes: up to 2, over 2 and up to 5, and over 5. With no limits there's one.

A step's class goes by the value's way, `step.distance()`, and not by the target's jump. That's how far
the value had to go in the step's direction, from where it was just before the step. Every response
has a `size_class`, with its bounds `over` and `up_to`, and its `index` in `classes(direction)`.

To choose limits:
1. Watch the system while it's sound, and note each response's `step.distance()` and times. The same
   jump can have very different ways, as when a room cools further on some nights.
2. Put the limits in the gaps between the usual ways, so that noise doesn't decide a step's class.
3. Split a class whose slowest sound responses take over `sluggish_factor` times as long as its
   quickest. If times go up in proportion to the way, make each limit at most that many times the last.
4. Use no more than that. A class says nothing about a time until it has a `window` of them, and its
   finding only clears when it gets more steps, or its direction is restarted.

**A class that's first used after the system has worn learns a worn baseline,** and won't report the
wear that came before. So take the system through a window of steps in each class and direction while
it's sound. A class's `baseline` is none until it has had enough.

This room has steps of 2 and of 8 degrees, so one limit between them is enough:

```stet
import control/stepwatch { Sample, Settings, Watcher }

type Room { minute: Int = 0, temperature: F64 = 20.0 }

// Holds each target for 20 minutes. The temperature moves by at most `speed` in a minute.
fn Room.chase(edit self, edit watcher: Watcher, targets: [F64], speed: F64) {
  for target in targets {
    for _ in 0..20 {
      watcher.observe(Sample { at: Moment.epoch() + @minute * 1m, target, value: @temperature })
      @temperature += (target - @temperature).clamp(-speed, speed)
      @minute += 1
    }
  }
}

fn main() {
  var room = Room {}
  var watcher = Watcher.new(Settings {
    step_threshold: 0.25,
    tolerance: 0.5,
    hold: 2m,
    timeout: 30m,
    window: 2,
    size_limits: [3.0],
  })

  room.chase(edit watcher, [20.0, 22.0, 20.0, 22.0, 20.0, 28.0, 20.0, 28.0, 20.0], speed: 1.0)
  for class in watcher.classes(:up) {
    if class.summary.settling_time.baseline is some(seconds) {
      Console.print("upward steps of {class.size_class} settle in {seconds}s")
    }
  }

  Console.print("{watcher.findings().size} findings while the room is sound")

  // The heater wears out.
  room.chase(edit watcher, [22.0], speed: 0.25)
  for finding in watcher.findings() { Console.print("{finding}") }
}
```

It prints:

```text
upward steps of up to 3 settle in 120s
upward steps of over 3 settle in 480s
0 findings while the room is sound
sluggish on upward steps of up to 3: the rise time has gone from 60s to 240s
sluggish on upward steps of up to 3: the settling time has gone from 120s to 240s
```

## Breaks
There's a break between two accepted samples in a row that are more than `longest_silence` apart.
You can also call `declare_break()` at any time, such as when you reset the clock.

- A response in progress ends as interrupted, as measured at the last sample before the break. The
  call that made the break returns it, and it counts like any other interrupted response.
- The sample after a break is like a stream's first, so it shows no step. After a declared break it
  may have any time, even an earlier one.
- Leftover error, hunting and the wait for a stuck value start afresh. The summaries are kept, the
  classes' too, with their baselines and any sluggishness.

## After a repair or a retune
A baseline never moves, so once a boiler is replaced, the upward baselines describe one that's gone.
Call `watcher.restart(:up)`, and don't start a new watcher, which would lose the downward baselines
too. If the work affects both directions, restart each. You can do it at any time, and it never fails.

- It returns a `Record` for you to keep, with the direction's `summary` and its `classes`, smallest
  first. Nothing that happens later changes it.
- The direction's summary and classes are then as in a new watcher, and learn new baselines. All its
  sluggishness is gone at once, including timing out and falling behind.
- It isn't a break. The settings, the other direction, any response in progress, leftover error,
  hunting and stuck all go on as if there had been no call.

**If a response in that direction is in progress, its step moves to the new record,** so that it's
still counted once, under its real outcome. The new summary then begins with 1 step, in progress, and
the returned one leaves it out. The response is returned with its measures as usual. But it began
before the repair, so it adds nothing to any trend, and has no effect on timing out or falling behind.

## What's measured
A response's `outcome` is `settled`, `interrupted`, `timed_out` or `in_progress`. `is_unfinished()`
is true if it was interrupted or is in progress.

| Measure | Meaning | Averaged over |
|-|-|-|
| `delay` | From the step until the value last reached 10% of its way | Ended responses that have one, and had no head start |
| `rise_time` | From then until it has gone 90% of its way | Ended responses that have one |
| `overshoot` | The furthest past the target, as a fraction of the step, or of the value's way if that's longer | Settled and timed out |
| `settling_time` | From the step to the last entry into the band | Settled, with a delay that isn't none |
| `leftover_error` | The value minus the target, in the response's last sample | Settled and timed out |

If the value falls back short of 10% before it has gone 90%, the delay is none again until it gets back
there, and a response that ends meanwhile has neither time. Once it has gone 90%, both are fixed. So
**noise can still shorten a delay** if it stays at 10% or more until the real move, or if it reaches
90% even once. In a baseline, that can make a sound system look sluggish.

If the value began in the band or past it, the first three are none. A response that settles with no
delay, such as one to a step that's no larger than the band, still counts as settled and has its own
settling time. But it stays out of that time's trend, and neither clears timing out nor resets the
count towards falling behind.

A response has a *head start* if its step interrupted a response in the same direction, as in a quick
ramp, since the value may already be on its way. It still has its delay, and counts as usual in every
other way.

A `Summary` counts its `steps` and each outcome, and has a `Trend` for each measure, with times in
seconds. A trend has the `mean()` of all its measurements, the `baseline` mean of the first window of
them, the `recent()` mean of the last window, and those `latest` measurements themselves. For a longer
record, keep the responses that `observe` returns. A direction's summary covers all its steps since
it was last restarted, and each class's just its own.

## What's reported
- **Sluggishness,** for one class of a direction: its recent delay, rise time or settling time is
  sluggish beside its own baseline. The finding's `size_class()` says which class.
- **Sluggishness,** for a whole direction, with no class: since the last response that settled with a
  delay, one has timed out (timing out), or a window's worth were interrupted when they were already
  sluggish (falling behind). That goes by the baseline for settling time of the response's class, or of
  its direction while the class has none. Timing out's message says "the last one to run its course
  timed out", and passes over responses that settle with no delay.
- **Leftover error:** the value has been beyond the tolerance on one side of the target for as long as
  the timeout, with no step or break in that time.
- **Hunting:** the value keeps swinging from beyond the tolerance on one side to beyond it on the
  other, while the target stays put and no response is in progress. Until the timeout has passed
  since the latest step, or a break comes, it has to swing beyond that step's band, which may be wider.
  Its `period` is the time from the first swing to the latest one to that same side, divided by the
  whole cycles between them. With only two swings it's none, and the message leaves it out.
- **Stuck:** the value has stayed within the tolerance of one reading, and the responses to the steps
  since then that were interrupted outside their band add up to at least the timeout, counting both
  directions. The finding gives that reading's time, and lasts until the value moves further off. It's
  listed last.

Upward sluggishness is listed before downward. Within a direction, classes come smallest first, each
with delay, rise and settling in that order, and then timing out and falling behind.

A value that moves, but never settles between quick steps, can still go unreported however bad it
is. So also watch the `interrupted` counts.

## What's proved
Steps and responses:
- **Counts.** Every step is counted exactly once, in its own direction, as settled, interrupted, timed
  out or in progress. That holds across breaks and restarts, if you add in the records that restarts
  returned. Those never have a step in progress.
- **The band** reaches `tolerance` from the target, or `relative_tolerance` times the step's size if
  that's more.
- **Settling** is dated from the last entry into the band. A response only settles if that entry came
  by the timeout, and the value then stayed in the band for the hold.
- **A value that does that has settled** by the sample that ends its hold, unless a step or a break
  has come by then, or a sample at the timeout itself was outside the band.
- **Interruption.** A break always interrupts a response in progress. So does the next step, unless
  the timeout has come and the sample before that step was outside the band. Nothing else interrupts
  one, and an interrupted response is marked as unfinished.
- **Timeouts.** No response times out before the timeout, or is still in progress after a sample
  that's as late as the timeout plus the hold.
- **Refusals.** A sample is refused just when it's older than the last, or has a NaN or a number
  beyond ±1e100. It then changes nothing.

Summaries:
- **Averages.** A response that ends adds its measures once to the trends of its own direction and
  class, as the table in "What's measured" says. So an interrupted one never enters the settling
  averages, and a delay with a head start never enters a trend. One that was in progress when its
  direction was restarted adds nothing. Nothing else changes a trend, except a restart.
- **Trends.** `mean()` is the mean of all a trend's measurements, `baseline` of the first window, and
  `recent()` of the last window. It keeps only that last window.
- **Classes.** Each step is counted in the one class whose bounds hold its way, and stays there. The
  classes' counts add up to their direction's, outcome by outcome. With no limits, the one class has
  the same summary as its direction.
- **Size limits** never change a response's measures or outcome, or leftover error, hunting or stuck.

Breaks and restarts:
- **A break** ends a response with its measures as they were, so no response's times span one. The
  next sample shows no step. Leftover error, hunting and stuck never reach back past a break.
- **A restart** returns the direction's counts, trends and classes, and leaves them empty, with no
  sluggishness. It changes nothing else in the watcher, and later responses, leftover error, hunting
  and stuck are the same as with no restart.
- **After a restart,** that direction's means, baselines and sluggishness rest only on responses that
  begin later. One that was in progress moves to the new record, and is only counted there. That
  includes one from before an outage, which is in progress until a sample ends the silence or you
  declare a break. That falling behind then goes by the new baselines is only tested.

Findings:
- **Leftover error** is reported just when "What's reported" says, and its `error` is the latest one.
- **A sluggish delay, rise time or settling time** is only reported if its recent mean is over the
  factor times its baseline, plus the margin. Both means are those of the direction and class named.
- **Timing out** is reported from a response that times out, unless a restart of its direction came
  during it. Only a restart of that direction, or a response in it that settles with a delay, clears
  timing out or falling behind, or lowers the count towards falling behind.
- **Hunting** is only reported when no response is in progress, and the value has made at least
  `hunting_swings` swings since the last step or break. All through them, the highest and lowest
  targets were within `tolerance` of each other. Until the latest step's timeout, a swing has to go
  beyond that step's band on both sides.
- **Hunting's period** is as "What's reported" says, rounded down to a microsecond. So if every swing
  there and back in a run takes the same time, any period that's reported is that time.
- **Stuck** is only reported if the value has stayed within the tolerance of one reading since the
  time that the finding gives, which is at least a timeout ago. It's listed last. That the value had
  steps to answer in that time is only tested.

That hunting, stuck and the rest of sluggishness are reported whenever they should be is only tested.

The proofs are about the samples, and not what the value did between them. They can't tell noise from
movement. They use floats as the code does, so they don't bound a mean's rounding error, and each limit
on a reading allows for rounding in about its 15th digit. They say nothing of a call that panics: the
settings' ranges, and counts that could overflow, are checked at run time.

## What's only tested
- The values of a response's delay, rise time, overshoot and leftover error, and the exact sample at
  which it times out. These are compared with a slow model on random streams, and the times and the
  overshoot with textbook systems too. Random noise that's short of 90%, and is over before the real
  move, must change no time.
- The rest of sluggishness: that a time which has grown is always reported, when falling behind begins
  and the baseline that it goes by, and the findings' order. For hunting: that it's reported whenever
  it should be, that a run ends after `swing_gap`, that swings made during a response are left out once
  it has ended, and its start and amplitude. For leftover error: that `since` is when it began.
  A slow model checks the findings after every sample and break of random streams, under random
  settings, with and without size limits.
- That a value which hardly moves, just copies a wandering target or rings down inside its band is
  never hunting, in random runs. With no noise, a prompt one must never be at fault, nor one with a top
  speed in narrow classes.
- That later on, a restarted direction's falling behind goes only by its new baselines, and the other
  direction's is as with no restart. Both slow models also run with random restarts, and the returned
  records are checked at the end of each stream.
- That a value is called stuck just when its interrupted responses add up to the timeout, by the slow
  model. In random runs, a dead value that has no noise and is far from its targets must get some
  finding within two timeouts.
- That the allowance for rounding is enough, so that 20.7 is within 0.3 of 21. Random streams must be
  graded the same in whole numbers and in decimals.
- That the averages stay finite, on generated samples and settings.
- The defaults, which lists of limits are refused, which reason a refusal gives, and the wording of
  messages, by examples. test/readme.sh runs the example of size classes, and checks what it prints.
