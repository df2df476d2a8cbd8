# stepwatch
stepwatch tells you when a thermostat, a motor or an autoscaler starts to follow its target less well.
You stream it the target and the measured value, with their times. It measures how the value answers
each change in the target, keeps a record of how that trends, and reports what has gone wrong. It reads
no clock and no files, and its memory doesn't grow with the stream.

## Five terms
- A **step** is a jump in the target between two samples in a row, either upward or downward. A target
  that ramps by small moves makes no step.
- A **response** is what the value does after a step.
- The **band** is the range around the target in which the value counts as having arrived. A response
  *settles* once the value has stayed there for a while. It *times out* if the value doesn't get there
  in time, and it's *interrupted* if the next step comes first.
- The value's **way** is how far it has to go in the step's direction, from where it was just before
  the step. If the target steps from 16 to 21 while the room is at 18, the way is 3.
- A **baseline** is the mean of the first few measurements of one kind, such as upward settling times.
  Later ones are judged against it. It never moves, so start watching while the system is sound.

## Watching a system
Add the package to your program with `stet add PATH/TO/stepwatch control/stepwatch`. Make a `Watcher`,
pass each sample to `observe`, and ask for the `findings()` whenever you like. Send samples at a steady
rate, even when nothing changes, since it takes a sample to show that a response has settled.

This program watches a simulated room whose heater wears out:

```stet
import control/stepwatch { Sample, Settings, Watcher }

fn main() {
  var watcher = Watcher.new(Settings {
    step_threshold: 0.25,
    tolerance: 0.5,
    hold: 2m,
    timeout: 30m,
    window: 2,
    sluggish_margin: 1m,
  })

  var temperature = 16.0
  for minute in 0..360 {
    target = if minute / 60 % 2 == 0 { 16.0 } else { 21.0 }
    sample = Sample { at: Moment.epoch() + minute * 1m, target, value: temperature }
    if watcher.observe(sample) is some(response) and response.settling_time() is some(time) {
      Console.print("the step to {response.step.to} settled in {time}")
    }

    // After four hours, the room warms at a quarter of its old speed.
    heating = if minute < 240 { 1.0 } else { 0.25 }
    temperature += (target - temperature).clamp(-1.0, heating)
  }

  Console.print("{watcher.up.settled} of {watcher.up.steps} upward steps settled")
  for finding in watcher.findings() { Console.print("{finding}") }
}
```

It prints:

```text
the step to 21 settled in 300s
the step to 16 settled in 300s
the step to 21 settled in 300s
the step to 16 settled in 300s
the step to 21 settled in 1080s
3 of 3 upward steps settled
sluggish on upward steps: the rise time has gone from 240s to 600s
sluggish on upward steps: the settling time has gone from 300s to 690s
```

For a longer example, demo/main.stet watches a room for ten days. Build it with
`stet build demo/main.stet -o tmp/demo`, and run `tmp/demo`.

| Use | To |
|-|-|
| `observe(sample)` | Give the watcher the next sample, and get the `Response` that this ended, if any. |
| `findings()` | List what's wrong now. Each `Finding` can be matched or printed. |
| `current` | Read the response that's in progress, as measured so far. |
| `up`, `down`, `summary(direction)` | Read a direction's counts and trends. |
| `classes(direction)` | Read those for each [size of step](#size-classes). |
| `declare_break()` | Mark a [break in the stream](#breaks). |
| `restart(direction)` | Learn new baselines [after a repair](#after-a-repair-or-a-retune). |

`observe` fails with `BadSample` if a sample is older than the last one, or has a NaN or a number
beyond ±1e100, which could overflow the averages. You can go on with the next sample.

### Settings
| Setting | Default | Meaning |
|-|-|-|
| `step_threshold` | | A step is a change of more than this in the target. Choose it between the target's jitter and its smallest real step. |
| `tolerance` | | A value is on target if it's no further off than this, so the band reaches this far on each side. |
| `relative_tolerance` | 0 | This widens a step's band to a fraction of the step's size, such as 0.05. |
| `hold` | | The value has to stay in the band for this long to have settled. Make it longer than a swing takes to pass through. |
| `timeout` | | The value has this long after a step to make its last entry into the band. |
| `window` | 5 | This many measurements make a baseline, and the recent mean that's compared with it. |
| `sluggish_factor` | 1.5 | A time is sluggish if it's over this many times its baseline, plus the margin. |
| `sluggish_margin` | 0s | This is that margin. Set it to the time between samples, or one late sample can make a quick system look sluggish. |
| `hunting_swings` | 4 | This many swings in a row, from one side of the target to the other, are hunting. |
| `swing_gap` | `timeout` | A longer wait than this between two swings ends a run of them. |
| `longest_silence` | none | A longer wait between two samples is a [break](#breaks). Set it above the time between samples, so that an outage isn't blamed on the system. |
| `size_limits` | `[]` | These divide steps into [size classes](#size-classes). Each is above zero, at most 1e100, and larger than the one before. |

**Set the tolerance above the whole range of the sensor's noise,** and of the target's jitter. Noise of
±0.3 needs more than 0.6, or a dead value may never be called stuck.

A setting that's out of range panics. To check one first, use its type, as in `SizeLimits.of(list)`,
which is none for a list that would be refused.

## What's measured
A response's `outcome` is `settled`, `interrupted`, `timed_out` or `in_progress`. `is_unfinished()`
is true if it was interrupted or is in progress. It has these measures:

| Measure | Meaning | Averaged over |
|-|-|-|
| `delay` | The time from the step until the value last reached 10% of its way | Ended responses that have one, unless they had a head start |
| `rise_time` | The time from then until it has gone 90% of its way | Ended responses that have one |
| `overshoot` | The furthest that it went past the target, as a fraction of the step, or of the value's way if that's longer | Responses that settled or timed out |
| `settling_time()` | The time from the step to its last entry into the band | Responses that settled with a delay |
| `leftover_error` | The value minus the target, in the response's last sample | Responses that settled or timed out |

A response has a *head start* if its step interrupted a response in the same direction, as in a quick
ramp. The value may already be on its way, so its delay would be misleading in an average.

If the value falls back short of 10% before it has gone 90%, the delay is none again until it gets back
there, and a response that ends meanwhile has neither time. Once it has gone 90%, both are fixed.

If the value began in the band or past it, the first three measures are none. A response can therefore
settle with no delay, as when its step is no larger than the band. It counts as settled and has its own
settling time, but it says nothing about the system's health. A delay of 0s is still a delay.

Each direction has a `Summary`, which counts its `steps` and each outcome, and has a `Trend` for each
measure, with times in seconds. A trend has the `mean()` of all its measurements, the `baseline` mean
of the first window of them, the `recent()` mean of the last window, and those `latest` measurements
themselves. For a longer history, keep the responses that `observe` returns.

## What's reported
A finding is listed for as long as it holds. They come in this order, with upward sluggishness before
downward.

- **Sluggishness** means that one direction's responses have become slow, in one of three ways:
  - *A time has grown.* The recent mean of the delay, the rise time or the settling time is over
    `sluggish_factor` times its baseline, plus the margin.
  - *They're timing out.* A response has timed out since the last one that settled with a delay. The
    message says "the last one to run its course timed out", and passes over responses that settle with
    no delay.
  - *They're falling behind.* Since the last response that settled with a delay, a window's worth were
    interrupted when they were already sluggish by the baseline for settling time.
- **Leftover error** means that the value has been beyond the tolerance on one side of the target for
  as long as the timeout, with no step or [break](#breaks) in that time.
- **Hunting** means that the value keeps swinging from beyond the tolerance on one side to beyond it on
  the other, while the target stays put. Swings only count once the latest response has ended. Until
  the timeout has passed since that step, or a break comes, they also have to leave its band, which may
  be wider. The `period` is the time from the first swing to the latest one to that same side, divided
  by the whole cycles between them. With only two swings it's none, and the message leaves it out.
- **Stuck** means that the value has stayed within the tolerance of one reading, through steps that it
  should have answered. The responses to those that were interrupted outside their band have to add up
  to at least the timeout, counting both directions. The finding gives that reading's time, and lasts
  until the value moves further off.

## Size classes
A room takes longer to warm by 5 degrees than by 1, so against one baseline a run of large steps looks
sluggish. With `size_limits`, each step is compared with steps of its own size. Limits of 2 and 5 make
three classes: up to 2, over 2 and up to 5, and over 5. With no limits there's one.

A step's class goes by the value's way, `step.distance()`, and not by the target's jump. Every response
has a `size_class`, with its bounds `over` and `up_to`, and its `index` in `classes(direction)`. That
lists the classes smallest first, each with a `summary` of just its own steps.

Delay, rise time and settling time are judged within each class, and such a finding's `size_class()`
says which. They're listed in that order, for the smallest class first. Timing out and falling behind
belong to the whole direction, so they have no class, and come after those. An interrupted response is
judged by its class's baseline, or by its direction's while the class has none.

To choose limits:
1. Watch the system while it's sound, and note each response's `step.distance()` and times. The same
   jump can have very different ways, as when a room cools further on some nights.
2. Put the limits in the gaps between the usual ways, so that noise doesn't decide a step's class.
3. Split a class whose slowest sound responses take over `sluggish_factor` times as long as its
   quickest. If times go up in proportion to the way, make each limit at most that many times the last.
4. Use no more than that. A class says nothing about a time until it has a `window` of them, and its
   finding only clears when it gets more steps, or its direction is restarted.

While the system is sound, take it through a window of steps in each class and direction. A class's
`baseline` is none until it has had enough.

This room has steps of 2 and of 8 degrees, so one limit between them is enough:

```stet
import control/stepwatch { Sample, Settings, Watcher }

type Room { minute: Int = 0, temperature: F64 = 20.0 }

// Holds each target for 20 minutes. The temperature moves by at most `speed` in a minute.
fn Room.chase(edit self, edit watcher: Watcher, targets: [F64], speed: F64) {
  for target in targets {
    for _ in 0..20 {
      watcher.observe(Sample { at: Moment.epoch() + @minute * 1m, target, value: @temperature })
      @temperature += (target - @temperature).clamp(-speed, speed)
      @minute += 1
    }
  }
}

fn main() {
  var room = Room {}
  var watcher = Watcher.new(Settings {
    step_threshold: 0.25,
    tolerance: 0.5,
    hold: 2m,
    timeout: 30m,
    window: 2,
    size_limits: [3.0],
  })

  room.chase(edit watcher, [20.0, 22.0, 20.0, 22.0, 20.0, 28.0, 20.0, 28.0, 20.0], speed: 1.0)
  for class in watcher.classes(:up) {
    if class.summary.settling_time.baseline is some(seconds) {
      Console.print("upward steps of {class.size_class} settle in {seconds}s")
    }
  }

  Console.print("{watcher.findings().size} findings while the room is sound")

  // The heater wears out.
  room.chase(edit watcher, [22.0], speed: 0.25)
  for finding in watcher.findings() { Console.print("{finding}") }
}
```

It prints:

```text
upward steps of up to 3 settle in 120s
upward steps of over 3 settle in 480s
0 findings while the room is sound
sluggish on upward steps of up to 3: the rise time has gone from 60s to 240s
sluggish on upward steps of up to 3: the settling time has gone from 120s to 240s
```

## Breaks
A break keeps the watcher from measuring across a gap in the stream. There's one between two accepted
samples in a row that are more than `longest_silence` apart. You can also call `declare_break()` at any
time, such as when you reset the clock.

- A response in progress ends as interrupted, as measured at the last sample before the break. The
  call that made the break returns it, and it counts like any other interrupted response.
- The sample after a break is like a stream's first, so it shows no step. After a declared break it
  may have any time, even an earlier one, and the watcher's `latest` sample is none until it comes.
- Leftover error, hunting and stuck are gone at once, and start afresh. The summaries are kept, the
  classes' too, with their baselines and any sluggishness.

## After a repair or a retune
A baseline never moves, so once a boiler is replaced, the upward baselines describe one that's gone.
Call `watcher.restart(:up)`, and don't start a new watcher, which would lose the downward baselines
too. If the work affects both directions, restart each. You can do it at any time, and it never fails.

- It returns a `Record` for you to keep, with the direction's `summary` and its `classes`, smallest
  first. Nothing that happens later changes it.
- The direction's summary and classes are then as in a new watcher, and learn new baselines. All its
  sluggishness is gone at once, including timing out and falling behind.
- It isn't a break. The settings, the other direction, any response in progress, leftover error,
  hunting and stuck all go on as if there had been no call.

**If a response in that direction is in progress, its step moves to the new record,** so that it's
still counted once, under its real outcome. The new summary then begins with 1 step, in progress, and
the returned one leaves it out. The response is returned with its measures as usual. But it began
before the repair, so it adds nothing to any trend, and has no effect on timing out or falling behind.

## Known limits
These faults can go unreported:
- A value that moves, but never settles between quick steps, may get no finding however bad it is,
  since falling behind needs a baseline to be late by. So also watch the `interrupted` counts.
- A dead value isn't called stuck if its noise has a wider range than the tolerance. It even counts as
  settled if the target steps away and then ramps back to it.
- A value that's mostly off target on one side has no leftover error if it ever comes within the
  tolerance, even once in each timeout.
- Swings aren't hunting if they're further apart than `swing_gap`, or if the target wanders by more
  than the tolerance.
- Frequent breaks can hide any fault, and nothing counts them. If `longest_silence` is shorter than the
  time between samples, nothing is ever measured.
- Wear that came before a baseline becomes the norm, as in a class that's first used late. A watcher
  can't be saved, so its baselines are lost when your program ends.
- Growing overshoot shows in its trend, but makes no finding.

These can get a sound system blamed:
- One response that looks too quick can spoil a baseline until you restart its direction. That can
  come from noise that stays at 10% of the way until the real move, from one reading that reaches 90%,
  or from samples that are missing around a step.
- A sample that's dated in the future is believed, and earlier ones are refused until you declare a
  break. With no `longest_silence`, it or an outage can time a response out and put a huge time in a
  trend.
- A source that only sends changes may never show that a response has settled.
- Steps that are too brief to answer add up, so a value at rest can be called stuck in the end.
- A timeout is blamed on its step's direction, even if the value had to go the other way. So slow
  cooling can get the heating reported.
- A value that lags behind a target which eases back after a step is measured as overshooting.
- A reading that was a 32-bit float can just miss the band's edge, as 20.1 does with a tolerance of 0.1.

`findings()` takes longer as the window grows, so with a window of thousands, don't call it after every
sample.

## What's proved
These rules are proved for every stream and all settings.

### Steps and responses
- **Counts.** Every step is counted exactly once, in its own direction, as settled, interrupted, timed
  out or in progress. That holds across breaks and restarts, if you add in the records that restarts
  returned. Those never have a step in progress.
- **The band** reaches `tolerance` from the target, or `relative_tolerance` times the step's size if
  that's more.
- **Settling** is dated from the last entry into the band. A response only settles if that entry came
  by the timeout, and the value then stayed in the band for the hold.
- **A value that does that has settled** by the sample that ends its hold, unless a step or a break
  has come by then, or a sample at the timeout itself was outside the band.
- **Interruption.** A break always interrupts a response in progress. So does the next step, unless
  the timeout has come and the sample before that step was outside the band. Nothing else interrupts
  one, and an interrupted response is marked as unfinished.
- **Timeouts.** No response times out before the timeout, or is still in progress after a sample
  that's as late as the timeout plus the hold.
- **Refusals.** A sample is refused just when it's older than the last, or has a NaN or a number
  beyond ±1e100. It then changes nothing.

### Summaries
- **Averages.** A response that ends adds its measures once to the trends of its own direction and
  class, as the table in "What's measured" says. So an interrupted one never enters the settling
  averages, and a delay with a head start never enters a trend. One that was in progress when its
  direction was restarted adds nothing. Nothing else changes a trend, except a restart.
- **Trends.** `mean()` is the mean of all a trend's measurements, `baseline` of the first window, and
  `recent()` of the last window. It keeps only that last window.
- **Classes.** Each step is counted in the one class whose bounds hold its way, and stays there. The
  classes' counts add up to their direction's, outcome by outcome. With no limits, the one class has
  the same summary as its direction.
- **Size limits** never change a response's measures or outcome, or leftover error, hunting or stuck.

### Breaks and restarts
- **A break** ends a response with its measures as they were, so no response's times span one. The
  next sample shows no step. Leftover error, hunting and stuck never reach back past a break.
- **A restart** returns the direction's counts, trends and classes, and leaves them empty, with no
  sluggishness. It changes nothing else in the watcher, and later responses, leftover error, hunting
  and stuck are the same as with no restart.
- **After a restart,** that direction's means, baselines and sluggishness rest only on responses that
  begin later. One that was in progress moves to the new record, and is only counted there. That
  includes one from before an outage, which is in progress until a sample ends the silence or you
  declare a break. That falling behind then goes by the new baselines is only tested.

### Findings
- **Leftover error** is reported just when "What's reported" says, and its `error` is the latest one.
- **A sluggish delay, rise time or settling time** is only reported if its recent mean is over the
  factor times its baseline, plus the margin. Both means are those of the direction and class named.
- **Timing out** is reported from a response that times out, unless a restart of its direction came
  during it. Only a restart of that direction, or a response in it that settles with a delay, clears
  timing out or falling behind, or lowers the count towards falling behind.
- **Hunting** is only reported when no response is in progress, and the value has made at least
  `hunting_swings` swings since the last step or break. All through them, the highest and lowest
  targets were within `tolerance` of each other. Until the latest step's timeout, a swing has to go
  beyond that step's band on both sides.
- **Hunting's period** is as "What's reported" says, rounded down to a microsecond. So if every swing
  there and back in a run takes the same time, any period that's reported is that time.
- **Stuck** is only reported if the value has stayed within the tolerance of one reading since the
  time that the finding gives, which is at least a timeout ago. It's listed last. That the value had
  steps to answer in that time is only tested.

That hunting, stuck and the rest of sluggishness are reported whenever they should be is only tested.

The proofs are about the samples, and not what the value did between them. They can't tell noise from
movement. They use floats as the code does, so they don't bound a mean's rounding error, and each limit
on a reading allows for rounding in about its 15th digit. They say nothing of a call that panics: the
settings' ranges, and counts that could overflow, are checked at run time.

## What's only tested
- **The measures.** A slow model checks the values of a response's delay, rise time, overshoot and
  leftover error on random streams, and the exact sample at which it times out. The times and the
  overshoot are compared with textbook systems too. Random noise that's short of 90%, and is over before
  the real move, must change no time.
- **The rest of the findings.** A second slow model checks them after every sample and break of random
  streams, under random settings, with and without size limits. It covers these:
  - A time that has grown is always reported, falling behind begins when it should and goes by the right
    baseline, and the findings come in order.
  - Hunting is reported whenever it should be, with the right start and amplitude. A run ends after
    `swing_gap`, and swings that were made during a response are left out once it has ended.
  - Leftover error's `since` is when it began.
  - A value is called stuck just when its interrupted responses add up to the timeout.
- **Sound and dead systems.** In random runs, a value that hardly moves, just copies a wandering target
  or rings down inside its band must never be hunting. With no noise, a prompt one must never be at
  fault, nor one with a top speed in narrow classes. A dead value that has no noise and is far from its
  targets must get some finding within two timeouts.
- **Restarts.** Both slow models also run with random restarts. They check that a restarted direction's
  falling behind goes only by its new baselines, that the other direction's is as with no restart, and
  that the returned records stay as they were.
- **Rounding.** Random streams must be graded the same in whole numbers and in decimals, so that 20.7 is
  within 0.3 of 21. The averages must stay finite on generated samples and settings.
- **The details.** Examples check the defaults, which lists of limits are refused, which reason a
  refusal gives, and the wording of messages. test/readme.sh runs both programs on this page, and checks
  what they print.
