// Adds up the responses to the steps in one direction, or in one of its size classes.
import ./response { Response }
import ./settings { Settings, Window }
import ./step { Direction }
import ./trend { Trend }

// A response that was in progress when its direction was restarted only enters the counts of steps.
pub type Summary {
  // How many steps have been recognized, and what has become of them.
  pub readonly steps: Size = 0,
  pub readonly settled: Size = 0,
  pub readonly interrupted: Size = 0,
  pub readonly timed_out: Size = 0,
  pub readonly in_progress: Size = 0,

  // In seconds, from each response that ended with one, unless its step interrupted a response in
  // the same direction.
  pub readonly delay: Trend,
  // In seconds, from each response that ended with one.
  pub readonly rise_time: Trend,
  // In seconds, from the responses that settled and had a delay.
  pub readonly settling_time: Trend,
  // From the responses that settled or timed out.
  pub readonly overshoot: Trend,
  pub readonly leftover_error: Trend,

  // Whether a response has timed out since the last one that settled with a delay.
  pub readonly is_timing_out: Bool = false,
  // How many since then were already sluggish when they were interrupted.
  pub readonly overdue: Size = 0,
}
  claim @steps == @settled + @interrupted + @timed_out + @in_progress
  claim @settling_time.count <= @settled

  // Each response that ran its course has left an error, but for one that was carried over.
  claim @settled + @timed_out - 1 <= @leftover_error.count <= @settled + @timed_out

  // Timing out and falling behind only rest on responses that this summary counts.
  claim if @is_timing_out { @timed_out > 0 }
  claim @overdue <= @interrupted

internal fn Summary.new(window: Window) -> Summary {
  Summary {
    delay: Trend.new(window),
    rise_time: Trend.new(window),
    settling_time: Trend.new(window),
    overshoot: Trend.new(window),
    leftover_error: Trend.new(window),
  }
}

// What came before or during a response, which decides how much of it the summaries take in.
internal type Standing =
  | ordinary
  // Its step interrupted a response in the same direction, so the value may have been on its way.
  | head_start
  // Its direction was restarted while it was in progress, so part of it is the old system's.
  | carried_over

internal fn Summary.count_step(edit self) {
  @steps += 1
  @in_progress += 1
}

internal fn Summary.uncount_step(edit self) {
  proved require @in_progress > 0

  @steps -= 1
  @in_progress -= 1
}

// Folds a response that has ended into its direction's summary and its own class's.
internal fn fold_into(
  edit overall: Summary,
  edit own: Summary,
  ended: Response,
  standing: Standing?,
  settings: Settings,
) {
  proved require standing is not none, overall.awaits(standing), own.awaits(standing)
  proved require ended.outcome is not :in_progress

  claim is_updated(old overall, overall, none, ended, standing)
  claim is_updated(old own, own, none, ended, standing)
  claim if identical(old own, old overall) { identical(own, overall) }

  // A failing system mustn't hide in a class where nothing settles, and which so has no baseline.
  baseline = own.settling_time.baseline else overall.settling_time.baseline
  overall.fold(ended, standing, baseline, settings)
  own.fold(ended, standing, baseline, settings)
}

// Folds in the response to a step that was counted as in progress, and has now ended. If it was
// interrupted, it's judged against `baseline`, which is a settling time.
fn Summary.fold(
  edit self,
  response: Response,
  standing: Standing?,
  baseline: F64?,
  settings: Settings,
) {
  proved require standing is not none, @awaits(standing), response.outcome is not :in_progress

  @in_progress -= 1
  match response.outcome {
    :settled(_) => @settled += 1
    :interrupted => @interrupted += 1
    :timed_out => @timed_out += 1
    :in_progress => never
  }

  if standing == :carried_over { return }

  if response.delay is some(time) and standing != :head_start { @delay.add(time.float_seconds()) }
  if response.rise_time is some(time) { @rise_time.add(time.float_seconds()) }

  // An unfinished response may not have reached its peak, and its error isn't left over yet.
  if not response.is_unfinished() {
    if response.overshoot is some(fraction) { @overshoot.add(fraction) }
    @leftover_error.add(response.leftover_error)
  }

  // With no delay, the value was never seen to answer, so its settling says nothing of its health.
  if response.settling_time() is some(time) and response.delay is not none {
    @settling_time.add(time.float_seconds())
    @is_timing_out = false
    @overdue = 0
  }

  if response.outcome is :timed_out { @is_timing_out = true }
  if is_overdue(response, baseline, settings) { @overdue += 1 }
}

// Whether the response was interrupted when it was already sluggish.
fn is_overdue(response: Response, baseline: F64?, settings: Settings) -> Bool {
  response.outcome is :interrupted
    and baseline is some(usual)
    and settings.is_sluggish(response.best_settling_time().float_seconds(), usual)
}

// The rest is for claims, and is never compiled. Keep it apart from the code that it checks.

// A response has a head start just when its step interrupts one in the same direction.
internal spec fn first_standing(direction: Direction, cut_off: Response?) -> Standing {
  interrupted = if cut_off?.outcome == :interrupted { cut_off?.step.direction() } else { none }
  if interrupted == direction { :head_start } else { :ordinary }
}

// The summary has one step in progress, with this standing, or else has none.
internal spec fn Summary.awaits(self, standing: Standing?) -> Bool {
  // A step that was carried over is the summary's first, so there's never a second. That's why at
  // most one response is missing from `leftover_error`, as Summary claims.
  @in_progress == one_if(standing is not none) and if standing == :carried_over { @steps == 1 }
}

// What a sample or a break does to a summary, given the response of its own that began, and the one
// that ended with this standing.
internal spec fn is_updated(
  was: Summary,
  now: Summary,
  begun: Response?,
  ended: Response?,
  standing: Standing?,
) -> Bool {
  opaque
  outcome = ended?.outcome
  judged = if standing == :carried_over { none } else { ended }
  finished = if outcome == :interrupted { none } else { judged }
  delay = if standing == :head_start { none } else { judged?.delay }
  is_answered = judged?.delay is not none
  settling_time = if is_answered and outcome is some(:settled(time)) { time } else { none }

  now.steps == was.steps + one_if(begun is not none)
    and now.settled == was.settled + one_if(outcome is some(:settled(_)))
    and now.interrupted == was.interrupted + one_if(outcome == :interrupted)
    and now.timed_out == was.timed_out + one_if(outcome == :timed_out)
    and gains(was.settling_time, now.settling_time, settling_time?.float_seconds())
    and gains(was.overshoot, now.overshoot, finished?.overshoot)
    and gains(was.leftover_error, now.leftover_error, finished?.leftover_error)
    and gains(was.delay, now.delay, delay?.float_seconds())
    and gains(was.rise_time, now.rise_time, judged?.rise_time?.float_seconds())
    and if settling_time is not none {
      not now.is_timing_out and now.overdue == 0
    } else {
      now.is_timing_out == (was.is_timing_out or judged?.outcome == :timed_out)
        and 0 <= now.overdue - was.overdue <= one_if(judged?.outcome == :interrupted)
    }
}

// A trend takes in just this measurement, or stays as it was if there's none.
spec fn gains(was: Trend, now: Trend, measurement: F64?) -> Bool {
  number = measurement else return identical(now, was)
  identical(now.measurements, was.measurements + [number]) and now.window == was.window
}

spec fn one_if(condition: Bool) -> Int {
  if condition { 1 } else { 0 }
}

// A summary has at most counts of steps, and its trends have this window.
internal spec fn is_unmeasured(summary: Summary, window: Int) -> Bool {
  not summary.is_timing_out
    and summary.overdue == 0
    and every trend in trends_of(summary) { trend.count == 0 and trend.window == window }
}

spec fn trends_of(summary: Summary) -> [Trend] {
  [
    summary.delay,
    summary.rise_time,
    summary.settling_time,
    summary.overshoot,
    summary.leftover_error,
  ]
}

// A restart returns all that a summary had, but for the step of a response that it carries over.
// That step is all that's left in its counts.
internal spec fn is_split(
  was: Summary,
  returned: Summary,
  now: Summary,
  carried: Response?,
) -> Bool {
  (returned.settled, returned.interrupted, returned.timed_out, returned.in_progress)
      == (was.settled, was.interrupted, was.timed_out, 0)
    and (returned.is_timing_out, returned.overdue) == (was.is_timing_out, was.overdue)
    and identical(trends_of(returned), trends_of(was))
    and now.steps == now.in_progress == one_if(carried is not none)
}
