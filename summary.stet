// Adds up the responses to the steps in one direction, or in one of its size classes.
import ./response { Response }
import ./settings { Settings, Window }
import ./size_class { SizeClass }
import ./trend { Trend }

pub type Summary {
  // How many steps have been recognized, and what has become of them.
  pub readonly steps: Size = 0,
  pub readonly settled: Size = 0,
  pub readonly interrupted: Size = 0,
  pub readonly timed_out: Size = 0,
  pub readonly in_progress: Size = 0,

  // In seconds, from each response that got that far before it ended.
  pub readonly delay: Trend,
  pub readonly rise_time: Trend,
  // In seconds, from the responses that settled and had a delay.
  pub readonly settling_time: Trend,
  // From the responses that settled or timed out.
  pub readonly overshoot: Trend,
  pub readonly leftover_error: Trend,

  // Whether a response has timed out since the last one that settled.
  pub readonly is_timing_out: Bool = false,
  // How many were already sluggish when they were interrupted, since the last one that settled.
  pub readonly overdue: Size = 0,
}
  claim @steps == @settled + @interrupted + @timed_out + @in_progress
  claim @settling_time.count <= min(@settled, @delay.count)
  claim @leftover_error.count == @settled + @timed_out

internal fn Summary.new(window: Window) -> Summary {
  Summary {
    delay: Trend.new(window),
    rise_time: Trend.new(window),
    settling_time: Trend.new(window),
    overshoot: Trend.new(window),
    leftover_error: Trend.new(window),
  }
}

// The summary of a direction's steps in one size class.
pub data ClassSummary { size_class: SizeClass, summary: Summary }

// Returns an empty summary for each class, smallest first.
internal fn ClassSummary.all_new(settings: Settings) -> List<ClassSummary> {
  List.filled_by(settings.size_limits.size + 1, index => ClassSummary {
    size_class: SizeClass.at(index, settings.size_limits),
    summary: Summary.new(settings.window),
  })
}

// Counts a new step in its direction's summary and in its class's.
internal fn count_in(edit overall: Summary, edit classes: List<ClassSummary>, class: SizeClass) {
  overall.count_step()
  classes[class.index].summary.count_step()
}

// Folds a response that has ended into its direction's summary and its class's.
internal fn fold_into(
  edit overall: Summary,
  edit classes: List<ClassSummary>,
  ended: Response,
  settings: Settings,
) {
  edit own = classes[ended.size_class.index].summary

  // A failing system mustn't hide in a class where nothing settles, and which so has no baseline.
  baseline = own.settling_time.baseline else overall.settling_time.baseline
  overall.fold(ended, baseline, settings)
  own.fold(ended, baseline, settings)
}

fn Summary.count_step(edit self) {
  @steps += 1
  @in_progress += 1
}

// Folds in the response to a step that was counted as in progress, and has now ended. If it was
// interrupted, it's judged against `baseline`, which is a settling time.
fn Summary.fold(edit self, response: Response, baseline: F64?, settings: Settings) {
  proved require @in_progress > 0, response.outcome is not :in_progress

  @in_progress -= 1
  match response.outcome {
    :settled(time) => {
      @settled += 1

      // With no delay, the value was never seen to answer, so the time says nothing of its speed.
      if response.delay is not none { @settling_time.add(time.float_seconds()) }
      @is_timing_out = false
      @overdue = 0
    }
    :interrupted => {
      @interrupted += 1
      if is_overdue(response, baseline, settings) { @overdue += 1 }
    }
    :timed_out => {
      @timed_out += 1
      @is_timing_out = true
    }
    :in_progress => never
  }

  if response.delay is some(time) { @delay.add(time.float_seconds()) }
  if response.rise_time is some(time) { @rise_time.add(time.float_seconds()) }

  // An unfinished response may not have reached its peak, and its error isn't left over yet.
  if response.is_unfinished() { return }
  if response.overshoot is some(fraction) { @overshoot.add(fraction) }
  @leftover_error.add(response.leftover_error)
}

fn is_overdue(response: Response, baseline: F64?, settings: Settings) -> Bool {
  baseline is some(usual)
    and settings.is_sluggish(response.best_settling_time().float_seconds(), usual)
}
