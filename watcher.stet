// Takes the stream a sample at a time, and passes each to the parts that measure and judge it.
part proofs/watcher

import ./excursion { Excursion }
import ./finding { Finding, lists_failures }
import ./hunting { SwingCounter }
import ./record { ClassSummary, Record, is_record_split, is_record_updated }
import ./response {
  Response, Turn, after_turn, begun, if_ended, if_in_progress, in_direction, is_broken_off,
  is_cut_off, is_in_its_class,
}
import ./sample { BadSample, Sample, is_acceptable, is_outage }
import ./settings { Settings }
import ./sluggishness { Sluggishness }
import ./step { Direction, Step, jump_direction }
import ./stuck { StillSpell }
import ./summary { Standing, Summary, first_standing, fold_into }

// Watches one target and one value.
pub type Watcher {
  pub readonly settings: Settings,
  // The last sample that was accepted, unless a break has come since.
  pub readonly latest: Sample? = none,
  // The response that's in progress, as measured so far.
  pub readonly current: Response? = none,
  // How that response will count when it ends. It isn't a field of Response, since other programs
  // compare responses, and a restart mustn't make one differ from itself.
  internal readonly standing: Standing? = none,
  // A direction's Record is stored in halves, since programs read `up` and `down` as summaries.
  // The code reaches them by `summary_place` and `classes_place`, and the claims by `record`.
  pub readonly up: Summary,
  pub readonly down: Summary,
  classes_by_direction: [List<ClassSummary>; 2],
  // The laws read these.
  internal readonly latest_step: Step? = none,
  internal readonly excursion: Excursion? = none,
  internal readonly swings: SwingCounter? = none,
  internal readonly spell: StillSpell? = none,
}
  // The current response has a standing, made any entry in time, and isn't ahead of the stream.
  claim (@standing is none) == (@current is none)
  claim if @current is some(response) { response.outcome is :in_progress }
  claim if @current is some(response) and response.in_band_since is some(entry) {
    entry - response.step.at <= @settings.timeout
  }

  claim if @current is some(response) {
    @latest is some(sample) and response.elapsed <= sample.at - response.step.at
  }

  // Each step is counted in one class, and the current one in the class that its way calls for.
  claim every direction: Direction { @record(direction).adds_up(@settings) }
  claim if @current is some(response) { is_in_its_class(response, @settings.size_limits) }
  claim every direction: Direction {
    @record(direction).awaits(in_direction(@current, direction), @standing)
  }

  // With no limits, the one class is the whole direction.
  claim if @settings.size_limits.is_empty() {
    every direction: Direction {
      identical(@record(direction).classes[0].summary, @record(direction).summary)
    }
  }

  // Nothing counts swings during a response.
  claim @current is none or @swings is none

  // Only the summaries outlast a break.
  claim if @latest is none {
    @current is none
      and @latest_step is none
      and @excursion is none
      and @swings is none
      and @spell is none
  }

pub fn Watcher.new(settings: Settings) -> Watcher {
  claim identical(result.settings, settings) and result.latest is none
  claim every direction: Direction { result.record(direction).is_blank(settings.window) }

  Watcher {
    settings,
    up: Summary.new(settings.window),
    down: Summary.new(settings.window),
    classes_by_direction: [ClassSummary.all_new(settings), ClassSummary.all_new(settings)],
  }
}

// Returns `up` or `down`.
pub fn Watcher.summary(self, direction: Direction) -> read Summary { @summary_place(direction) }

// Returns a direction's size classes with their summaries, smallest first, even those with no
// steps.
pub fn Watcher.classes(self, direction: Direction) -> [ClassSummary] { @classes_place(direction) }

fn Watcher.summary_place(self, direction: Direction) -> edit Summary {
  if direction == :up { @up } else { @down }
}

fn Watcher.classes_place(self, direction: Direction) -> edit List<ClassSummary> {
  @classes_by_direction[Int(direction)]
}

// Returns all that's wrong as of the latest sample. A finding is listed for as long as it holds.
pub fn Watcher.findings(self) -> List<Finding> {
  // Hunting and stuck are listed just when their parts find them, and stuck comes last.
  claim if @current is not none { result.all(finding => finding is not :hunting(_)) }
  claim every finding in result {
    if finding is :hunting(details) { identical(@swings?.hunting(@settings), some(details)) }
  }

  claim if @swings?.hunting(@settings) is not none { result.any(finding => finding is :hunting(_)) }
  claim if @spell?.stuck(@settings) is not none { result.any(finding => finding is :stuck(_)) }
  claim every at, finding in result {
    if finding is :stuck(details) {
      at == result.size - 1 and identical(@spell?.stuck(@settings), some(details))
    }
  }

  // The records bear out any sluggishness. Timing out and falling behind are never left out.
  claim every finding in result {
    if finding is :sluggish(Sluggishness { direction, symptom }) {
      sluggishness.is_founded(symptom, @record(direction), @settings)
    }
  }

  claim every direction: Direction {
    lists_failures(result, direction, @summary(direction), @settings)
  }

  // Leftover error is listed just when the excursion has lasted long enough.
  spec leftover = if @latest is some(sample) {
    @excursion?.leftover_error(sample, @settings)
  } else {
    none
  }

  claim result.any(finding => finding is :leftover_error(_)) == (leftover is not none)
  claim every finding in result {
    if finding is :leftover_error(details) { identical(leftover, some(details)) }
  }

  var found = List<Finding>()
  for at, direction in Direction.all {
    invariant every done in Direction.all[..at] {
      lists_failures(found, done, @summary(done), @settings)
    }

    var symptoms = sluggishness.slowdowns(@classes(direction), @settings)
    sluggishness.add_failures(edit symptoms, @summary(direction), @settings)
    for symptom in symptoms { found.push(:sluggish(Sluggishness { direction, symptom })) }
  }

  latest = @latest else return found
  if @excursion?.leftover_error(latest, @settings) is some(details) {
    found.push(:leftover_error(details))
  }

  if @swings?.hunting(@settings) is some(details) { found.push(:hunting(details)) }
  if @spell?.stuck(@settings) is some(details) { found.push(:stuck(details)) }
  found
}

// Takes the next sample, and returns the response that it ended, if any.
pub fn Watcher.observe(edit self, sample: Sample) -> ignorable Response? fails BadSample {
  spec jump = jump_direction(old @latest, sample, old @settings)
  spec is_break = is_outage(old @latest, sample, old @settings)

  // A sample that's refused changes nothing.
  claim succeeds == is_acceptable(old @latest, sample)
  claim if succeeds { identical(@latest, some(sample)) } else { identical(self, old self) }
  claim identical(@settings, old @settings)

  // A step begins a response, which keeps its class and its standing from one sample to the next.
  claim if succeeds and jump is some(direction) {
    @current?.step.direction() == direction and @standing == first_standing(direction, result)
  }

  claim if succeeds and jump is none and @current is some(response) {
    identical(some(response.size_class), old @current?.size_class) and @standing == old @standing
  }

  // A break or a step ends the response in progress, and nothing else interrupts one.
  claim if succeeds and is_break { @current is none and is_broken_off(old @current, result) }
  claim if succeeds and jump is not none { is_cut_off(old @current, result, sample.at, @settings) }
  claim if succeeds and result?.outcome == :interrupted { jump is not none or is_break }

  // A response ends in its own class, and at this sample unless a break came first. It never times
  // out early, and is never left in progress once it has finished its hold.
  claim if succeeds and result is some(ended) {
    identical(some(ended.size_class), old @current?.size_class)
      and (is_break or ended.elapsed == sample.at - ended.step.at)
      and if ended.outcome is :timed_out { ended.elapsed >= @settings.timeout }
  }

  claim if succeeds and @current?.in_band_since is some(entry) {
    sample.at - entry < @settings.hold
  }

  // The records take in just the response that began and the one that ended.
  claim if succeeds {
    are_updated(old self, self, if jump is none { none } else { @current }, result)
  }

  if sample.refusal(@latest) is some(reason) { fail reason }
  broken_off = if @is_after_outage(sample) { @declare_break() } else { none }
  step = @step_to(sample)
  @latest = sample
  ended = if step is some(new_step) {
    @switch_to(new_step, sample)
  } else {
    @advance(:next_sample(sample))
  }

  @excursion = Excursion.after(@excursion, sample, @settings.tolerance)

  var spell = StillSpell.after(@spell, sample, @settings.tolerance)
  if step is not none { spell.count_step(ended) }
  @spell = spell

  // Swings during a response are its ringing, and not hunting, since the target has just moved.
  if @current is none {
    @swings = SwingCounter.after(@swings, sample, @latest_step, @settings)
  }

  broken_off else ended
}

// Breaks the stream, and returns the response that this interrupted, if any. The next sample is
// like a stream's first, and may have any time. The summaries are kept.
pub fn Watcher.declare_break(edit self) -> ignorable Response? {
  claim @latest is none and identical(@settings, old @settings)
  claim is_broken_off(old @current, result)
  claim are_updated(old self, self, none, result)

  ended = @advance(:stream_break)
  @latest = none
  @latest_step = none
  @excursion = none
  @swings = none
  @spell = none
  ended
}

// Starts one direction's record afresh, as after a repair, and returns the record so far. It isn't
// a break, so a response in progress goes on. If that's in this direction, its step is counted in
// the new record, and not in the one that's returned, but it adds nothing else to either.
pub fn Watcher.restart(edit self, direction: Direction) -> ignorable Record {
  spec was = old self
  spec other = if direction == :up { Direction.down } else { Direction.up }
  spec carried = in_direction(old @current, direction)

  claim is_record_split(was.record(direction), result, @record(direction), carried, @settings)
  claim result.adds_up(@settings)
  claim @standing == if carried is none { was.standing } else { :carried_over }

  // Nothing else changes.
  claim identical(@record(other), was.record(other))
  claim identical((@settings, @latest, @current), (was.settings, was.latest, was.current))
  claim identical(
    (@latest_step, @excursion, @swings, @spell),
    (was.latest_step, was.excursion, was.swings, was.spell),
  )

  var record = Record {
    summary: replace(edit @summary_place(direction), Summary.new(@settings.window)),
    classes: replace(edit @classes_place(direction), ClassSummary.all_new(@settings)),
  }

  prove @record(direction).adds_up(@settings)

  // The old record can never learn the outcome of a step in progress, so that moves to the new one.
  if @current is some(response) and response.step.direction() == direction {
    index = response.size_class.index
    record.summary.uncount_step()
    record.classes[index].summary.uncount_step()
    @summary_place(direction).count_step()
    @classes_place(direction)[index].summary.count_step()
    @standing = :carried_over
  }

  record
}

fn Watcher.is_after_outage(self, sample: Sample) -> Bool {
  @settings.longest_silence is some(longest)
    and @latest is some(latest)
    and sample.at - latest.at > longest
}

fn Watcher.step_to(self, sample: Sample) -> Step? {
  Step.between(try @latest, sample, @settings.step_threshold)
}

// Starts on the response to a new step, and returns the one that it cut off, if any.
fn Watcher.switch_to(edit self, step: Step, sample: Sample) -> Response? {
  proved require @latest?.at == sample.at, sample.at == step.at

  claim are_updated(old self, self, @current, result)
  claim identical(result, after_turn(old @current, :next_step(sample.at), @settings))
  claim identical(@current, begun(step, sample, @settings)) and identical(@latest_step, some(step))
  claim @standing == first_standing(step.direction(), result)
  claim @excursion is none

  ended = @advance(:next_step(sample.at))
  spec between = self
  has_head_start = ended?.outcome == :interrupted and ended?.step.direction() == step.direction()
  @begin(step, sample, if has_head_start { :head_start } else { :ordinary })
  proof updates_join(old self, between, self, @current, ended)
  ended
}

// Moves the response in progress on, if there is one. If it has now ended, this folds it into its
// summaries and returns it. It's inline, and edits in place, because it runs for every sample.
inline fn Watcher.advance(edit self, turn: Turn) -> Response? {
  proved require if turn is :next_sample(sample) { @latest?.at == sample.at }
  proved require if turn is :next_step(now) { @latest?.at == now }

  claim are_updated(old self, self, none, result)
  claim if result is none {
    every direction: Direction { identical(@record(direction), (old self).record(direction)) }
  }

  claim identical(result, if_ended(after_turn(old @current, turn, @settings)))
  claim identical(@current, if_in_progress(after_turn(old @current, turn, @settings)))

  edit response = try @current
  match turn {
    :next_sample(sample) => response.follow(sample, @settings)
    :next_step(now) => response.cut_off(now, @settings.timeout)
    :stream_break => response.break_off()
  }

  if response.outcome is :in_progress { return none }
  direction = response.step.direction()
  fold_into(
    edit @summary_place(direction),
    edit @classes_place(direction)[response.size_class.index].summary,
    response,
    @standing.take(),
    @settings,
  )

  ended = @current.take()
  prove @record(direction).adds_up(@settings) by { cases direction }
  ended
}

fn Watcher.begin(edit self, step: Step, sample: Sample, standing: Standing) {
  proved require @current is none, @latest?.at == sample.at, sample.at == step.at
  proved require standing != :carried_over

  claim are_updated(old self, self, @current, none)
  claim identical(@current, begun(step, sample, @settings)) and identical(@latest_step, some(step))
  claim @excursion is none

  // Neither the hold nor the timeout is zero, so a response can't end on its first sample.
  var response = Response.new(step, @settings)
  response.follow(sample, @settings)
  @current = response
  @standing = standing
  @latest_step = step
  direction = step.direction()
  @summary_place(direction).count_step()
  @classes_place(direction)[response.size_class.index].summary.count_step()
  prove @record(direction).adds_up(@settings) by { cases direction }

  // These were measured from the old target.
  @excursion = none
  @swings = none
}

// The rest is for claims, and is never compiled. Keep it apart from the code that it checks.

// This reads the fields for itself, so that the claims would notice code that mixed them up.
internal spec fn Watcher.record(self, direction: Direction) -> Record {
  match direction {
    :up => Record { summary: @up, classes: @classes_by_direction[0] }
    :down => Record { summary: @down, classes: @classes_by_direction[1] }
  }
}

// Each direction's record has taken in the response that began and the one that ended, if they're
// its own.
internal spec fn are_updated(
  was: Watcher,
  now: Watcher,
  begun: Response?,
  ended: Response?,
) -> Bool {
  every direction: Direction {
    is_record_updated(
      was.record(direction),
      now.record(direction),
      in_direction(begun, direction),
      in_direction(ended, direction),
      was.standing,
    )
  }
}
