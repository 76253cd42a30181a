// Takes the water from one sea to the next as time passes.
part of seas

// The water becomes this sea, over `duration` seconds from the time `start`, unless it has to wait.
pub data Change { sea: Sea, start: Finite, duration: Period }

// A first sea and the changes that follow it. One Weather serves for all times, in any order.
pub type Weather { first: Sea, stages: List<Stage> }
  claim every i in 0..@stages.size {
    every j in 0..i { @stages[j].change.start < @stages[i].change.start }
  }
  claim are_in_order(@stages)
  // Each change has its turn, and starts from the sea of that moment, however many were added
  // before or after it.
  claim every i in 0..@stages.size { is_on_time(@stages, i) }
  claim every i in 0..@stages.size { is_fresh(@first, @stages, i) }
  // A change that cuts another short runs to its end, so waves can't pile up.
  claim every i in 2..@stages.size { runs_out_if_cutting(@stages, i - 1) }
  // Nothing else holds a change up.
  claim every i in 0..@stages.size { waits_only_for_a_cut(@stages, i) }

// A change as it was given, with its blend from whatever the sea is when it really starts. That's
// kept so that a frame never has to go through the changes before it.
//
// Changes that wait for one end all get that start, and only the last has a blend. The others never
// happen, but they're kept, since adding an earlier change can give them a turn.
type Stage { change: Change, timing: Timing, blend: Blend? }
  claim @change.start <= @timing.start and @change.duration == @timing.duration

// The changes may be in any order. Of those with the same start, only the last counts. One that
// starts during another cuts it short, unless that one cut a change short itself. Then it waits for
// that one's end, and of the changes that wait for one end, only the last happens.
pub fn Weather.new(take first: Sea, changes: [Change] = []) -> Weather {
  var weather = Weather { first, stages: [] }
  for change in take changes.sorted_by(change => change.start) { weather.add(change) }

  weather
}

// Adds a change, as if it had been given last. The water before its given start stays the same.
pub fn Weather.add(edit self, take change: Change) {
  claim @agrees_before(old self, (old change).start)

  // No change is forgotten, apart from one with the same start.
  claim any stage in @stages { identical(stage.change, old change) }
  claim every earlier in old @stages {
    earlier.change.start == (old change).start
      or any stage in @stages { identical(stage.change, earlier.change) }
  }

  index = @stages.partition_point(stage => stage.change.start < change.start)
  if @stages.get(index) is some(same) and same.change.start == change.start {
    _ = @stages.remove(index)
  }

  timing = change.given_timing()
  @stages.insert(index, Stage { change, timing, blend: none })
  if index > 0 and is_passed_over(@stages, index - 1) { @stages[index - 1].blend = none }

  // The earlier stages are as they were, except that the last may have lost its blend.
  prove every i in 0..index { identical(@stages[i].timing, (old @stages)[i].timing) }
  prove every i in 0..index - 1 { identical(@stages[i], (old @stages)[i]) }
  prove every i in 0..index {
    @stages[i].blend is none or identical(@stages[i], (old @stages)[i])
  }

  prove every i in 0..index { is_fresh_since(@stages, 0, i) }
  replan(@first, edit @stages, index)
  prove every i in 2..@stages.size { runs_out_if_cutting(@stages, i - 1) } by {
    one_cut_in_a_row(@stages, i - 1)
  }

  prove every i in 0..@stages.size { waits_only_for_a_cut(@stages, i) } by { one_wait(@stages, i) }
}

// Works out the stage at this index, which is new, and the later ones that it affects. Those may
// move or have a new old sea, up to one that happens when it did before and runs to its end.
fn replan(first: Sea, edit stages: List<Stage>, index: Size) {
  proved require index < stages.size
  proved require are_in_order(stages[..index]) and are_in_order(stages[index + 1..])
  proved require every i in 0..stages.size { index <= i <= index + 1 or is_on_time(stages, i) }
  proved require every i in 0..index { is_fresh(first, stages, i) }
  proved require every i in index + 1..stages.size { is_fresh_since(stages, index + 1, i) }

  claim are_in_order(stages)
  claim every i in 0..stages.size { is_on_time(stages, i) }
  claim every i in 0..stages.size { is_fresh(first, stages, i) }
  claim stages.size == (old stages).size
  claim every i, stage in stages { identical(stage.change, (old stages)[i].change) }
  claim every i in 0..index { identical(stages[i], (old stages)[i]) }

  for later in index..stages.size {
    invariant every i, stage in stages { index <= i < later or identical(stage, (old stages)[i]) }
    invariant every i in 0..later { is_on_time(stages, i) }
    invariant every i in 0..later { is_fresh(first, stages, i) }

    was = stages[later].timing
    renew(first, edit stages, later)
    has_stayed = later > index and stages[later].timing == was
    if has_stayed and not is_passed_over(stages, later) and not is_cut_short(stages, later) {
      proof the_rest_stay(first, old stages, stages, index + 1, later)
      break
    }
  }
}

// Works out one stage from those before it.
fn renew(first: Sea, edit stages: List<Stage>, index: Size) {
  proved require index < stages.size and are_in_order(stages[..index])

  claim stages.size == (old stages).size
  claim every i, stage in stages { i == index or identical(stage, (old stages)[i]) }
  claim identical(stages[index].change, (old stages)[index].change)
  claim are_in_order(stages[..=index])
  claim is_on_time(stages, index) and is_fresh(first, stages, index)

  timing = timing_at(stages, index)
  stages[index].timing = timing
  stages[index].blend = if is_passed_over(stages, index) {
    none
  } else {
    Blend.new(sea_among(first, stages[..index], timing.start), stages[index].change.sea)
  }
}

// The water at any time. Its velocities include the waves' growing, dying and turning.
pub fn Weather.at(self, time: Finite) -> Surface {
  claim if @is_before_changes(time) { identical(result, @first.at(time)) }
  claim every index, stage in @stages {
    if @is_settled(index, time) { identical(result, stage.change.sea.at(time)) }
  }

  count = count_before(@stages, time)
  if count == 0 { return @first.at(time) }

  // A change begins at no speed, so the water then moves as its old sea's would.
  if @has_start_at(count, time) { return @sea_at(time).at(time) }
  @stages[count - 1].at(time)
}

// An ordinary sea with the waves as they are at this time, for a shader, a forecast or culling. Its
// surface at that time is the weather's, apart from velocities.
pub fn Weather.sea_at(self, time: Finite) -> Sea {
  claim if @is_before_changes(time) { identical(result, @first) }
  claim every index, stage in @stages {
    if @is_settled(index, time) { identical(result, stage.change.sea) }
  }

  sea_among(@first, @stages, time)
}

fn sea_among(first: Sea, stages: [Stage], time: Finite) -> Sea {
  proved require are_in_order(stages)

  count = count_before(stages, time)
  if count == 0 { first } else { stages[count - 1].sea_at(time) }
}

// How many changes start before this time. One that starts just then has done nothing yet.
fn count_before(stages: [Stage], time: Finite) -> Size {
  proved require are_in_order(stages)

  claim result <= stages.size
  claim every index, stage in stages { (index < result) == (stage.timing.start < time) }

  stages.partition_point(stage => stage.timing.start < time)
}

fn Weather.has_start_at(self, index: Size, time: Finite) -> Bool {
  @stages.get(index) is some(stage) and stage.timing.start == time
}

// The time has to be after the change's start.
fn Stage.sea_at(self, time: F64) -> Sea {
  if @timing.is_over(time) {
    @change.sea
  } else {
    @kept_blend().sea(Shares.at(@timing.passed(time)))
  }
}

fn Stage.at(self, time: Finite) -> Surface {
  if @timing.is_over(time) { return @change.sea.at(time) }
  passed = @timing.passed(time)
  @kept_blend().surface(Shares.at(passed), eased_slope(passed) / @timing.duration, time)
}

fn Stage.kept_blend(self) -> read Blend {
  @blend else panic("the last change with each start has a blend")
}
