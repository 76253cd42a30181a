// Takes the water from one sea to the next as time passes.
part of seas

// The water becomes this sea, over `duration` seconds from the time `start`, unless it has to wait.
pub data Change { sea: Sea, start: Finite, duration: Period }

// A first sea and the changes that follow it. One Weather serves for all times, in any order.
pub type Weather { first: Sea, stages: List<Stage> }
  claim every i in 0..@stages.size {
    every j in 0..i { @stages[j].change.start < @stages[i].change.start }
  }
  claim are_in_order(@stages)
  // Each change has its turn, and starts from the sea of that moment, however many were added
  // before or after it.
  claim every i in 0..@stages.size { is_on_time(@stages, i) }
  claim every i in 0..@stages.size { is_fresh(@first, @stages, i) }
  // A change that cuts another short runs to its end, so waves can't pile up.
  claim every i in 2..@stages.size { runs_out_if_cutting(@stages, i - 1) }
  // Nothing else holds a change up.
  claim every i in 0..@stages.size { waits_only_for_a_cut(@stages, i) }

// A change as it was given, with when it really starts and what comes of it.
type Stage { change: Change, timing: Timing, outcome: Outcome }
  claim @change.start <= @timing.start and @change.duration == @timing.duration

// A change that happens has its blend from whatever the sea is when it starts. That's kept so that
// a frame never has to go through the changes before it. It's boxed, since adding an early change
// moves every later stage.
//
// Changes that wait for one end all get that start, and all but the last are passed over. They're
// kept, since adding an earlier change can give them a turn.
type Outcome = happens(Box<Blend>) | passed_over

fn Stage.happens(self) -> Bool { @outcome is :happens(_) }

// The changes may be in any order. Of those with the same start, only the last counts. One that
// starts during another cuts it short, unless that one cut a change short itself. Then it waits for
// that one's end, and of the changes that wait for one end, only the last happens.
pub fn Weather.new(take first: Sea, changes: [Change] = []) -> Weather {
  var weather = Weather { first, stages: [] }
  for change in take changes.sorted_by(change => change.start) { weather.add(change) }

  weather
}

// Adds a change, as if it had been given last. The water before its given start stays the same.
pub fn Weather.add(edit self, take change: Change) {
  claim @agrees_before(old self, (old change).start)
  claim @has_gained(old change, old self)

  index = @stages.partition_point(stage => stage.change.start < change.start)
  if @stages.get(index) is some(same) and same.change.start == change.start {
    _ = @stages.remove(index)
  }

  if index > 0 and @stages[index - 1].timing.gives_way_to(change) {
    @stages[index - 1].outcome = :passed_over
  }

  (timing, outcome) = change.plan(@first, @stages[..index], @stages[index..])
  @stages.insert(index, Stage { change, timing, outcome })
  proof the_earlier_stay(@first, old @stages, @stages, index)
  replan(@first, edit @stages, index + 1)
  proof cuts_and_waits_are_limited(@stages)
}

// Works out again the stages that follow a new one. They may move or have a new old sea, up to one
// that happens when it did before and runs to its end.
fn replan(first: Sea, edit stages: List<Stage>, from: Size) {
  proved require are_planned(first, stages, from) and agree_from(stages, from)

  claim are_planned(first, stages, stages.size)
  claim differ_in_plans(stages, old stages, from, stages.size)

  for index in from..stages.size {
    invariant are_planned(first, stages, index) and differ_in_plans(stages, old stages, from, index)

    (timing, outcome) = stages[index].change.plan(first, stages[..index], stages[index + 1..])
    has_stayed = timing == stages[index].timing
    (stages[index].timing, stages[index].outcome) = (timing, outcome)
    if has_stayed and stages[index].happens() and not is_cut_short(stages, index) {
      proof the_rest_stay(first, old stages, stages, from, index)
      break
    }
  }
}

// Works out a change that comes between these stages.
fn Change.plan(self, first: Sea, earlier: [Stage], later: [Stage]) -> (Timing, Outcome) {
  proved require are_in_order(earlier) and is_ready_for(earlier, @timing_after(earlier).start)

  timing = @timing_after(earlier)
  if later.first() is some(next) and timing.gives_way_to(next.change) {
    (timing, :passed_over)
  } else {
    blend = Blend.new(sea_among(first, earlier, timing.start), @sea)
    (timing, :happens(Box.of(blend)))
  }
}

// The water at any time. Its velocities include the waves' growing, dying and turning.
pub fn Weather.at(self, time: Finite) -> Surface {
  claim if @is_before_changes(time) { identical(result, @first.at(time)) }
  claim every index, stage in @stages {
    if @is_settled(index, time) { identical(result, stage.change.sea.at(time)) }
  }

  count = count_before(@stages, time)
  if count == 0 { return @first.at(time) }

  // A change begins at no speed, so the water then moves as its old sea's would.
  if @has_start_at(count, time) { return @sea_at(time).at(time) }
  @stages[count - 1].at(time)
}

// An ordinary sea with the waves as they are at this time, for a shader, a forecast or culling. Its
// surface at that time is the weather's, apart from velocities.
pub fn Weather.sea_at(self, time: Finite) -> Sea {
  claim if @is_before_changes(time) { identical(result, @first) }
  claim every index, stage in @stages {
    if @is_settled(index, time) { identical(result, stage.change.sea) }
  }

  sea_among(@first, @stages, time)
}

fn sea_among(first: Sea, stages: [Stage], time: Finite) -> Sea {
  proved require are_in_order(stages) and is_ready_for(stages, time)

  count = count_before(stages, time)
  if count == 0 { first } else { stages[count - 1].sea_at(time) }
}

// How many changes start before this time. One that starts just then has done nothing yet.
fn count_before(stages: [Stage], time: Finite) -> Size {
  proved require are_in_order(stages)

  claim result <= stages.size
  claim every index, stage in stages { (index < result) == (stage.timing.start < time) }

  stages.partition_point(stage => stage.timing.start < time)
}

fn Weather.has_start_at(self, index: Size, time: Finite) -> Bool {
  @stages.get(index) is some(stage) and stage.timing.start == time
}

// The time has to be after the change's start. The last change with each start is the one that
// happens, so no frame asks for another.
fn Stage.sea_at(self, time: F64) -> Sea {
  proved require @happens()

  if @outcome is :happens(blend) and not @timing.is_over(time) {
    blend.sea(Shares.at(@timing.passed(time)))
  } else {
    @change.sea
  }
}

fn Stage.at(self, time: Finite) -> Surface {
  proved require @happens()

  if @outcome is :happens(blend) and not @timing.is_over(time) {
    passed = @timing.passed(time)
    blend.surface(Shares.at(passed), eased_slope(passed) / @timing.duration, time)
  } else {
    @change.sea.at(time)
  }
}
