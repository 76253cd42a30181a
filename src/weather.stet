// Takes the water from one sea to the next as time passes.
part of seas

// The water becomes this sea, over `duration` seconds from the time `start`.
pub data Change { sea: Sea, start: Finite, duration: Period }

// A first sea and the changes that follow it. One Weather serves for all times, in any order.
pub type Weather { first: Sea, stages: List<Stage> }
  claim every i in 0..@stages.size {
    every j in 0..i { @stages[j].change.start < @stages[i].change.start }
  }
  // Each change starts from the sea of that moment, however many were added before or after it.
  claim every i in 0..@stages.size { is_fresh(@first, @stages, i) }
  // Of two changes in a row, at least one runs to its end, so waves can't pile up.
  claim every i in 2..@stages.size {
    @stages[i - 2].change.is_over(@stages[i - 1].change.start)
      or @stages[i - 1].change.is_over(@stages[i].change.start)
  }

// A change, with its blend from whatever the sea is at its start. That's kept so that a frame never
// has to go through the changes before it.
type Stage { change: Change, blend: Blend }

// The changes may be in any order. Of those with the same start, the last one cuts the others short
// before they've done anything.
pub fn Weather.new(take first: Sea, changes: [Change] = []) -> Weather {
  var weather = Weather { first, stages: [] }
  for change in take changes.sorted_by(change => change.start) { weather.add(change) }

  weather
}

// Adds a change, as if it had been given last. The water before its start stays the same.
pub fn Weather.add(edit self, take change: Change) {
  claim @agrees_before(old self, (old change).start)

  // No change is lost, apart from one with the same start.
  claim any stage in @stages { identical(stage.change, old change) }
  claim every earlier in old @stages {
    earlier.change.start == (old change).start
      or any stage in @stages { identical(stage.change, earlier.change) }
  }

  index = @count_before(change.start)
  blend = Blend.new(@sea_at(change.start), change.sea)
  if @has_start_at(index, change.start) { _ = @stages.remove(index) }
  @stages.insert(index, Stage { change, blend })

  // The next change has a new old sea, and so does each one after it that cuts another short.
  for later in index + 1..@stages.size {
    invariant every i in 0..@stages.size { i == later or is_fresh(@first, @stages, i) }
    invariant if index + 1 < later < @stages.size
        and @stages[later - 1].change.is_over(@stages[later].change.start) {
      is_fresh(@first, @stages, later)
    }

    start = @stages[later].change.start
    if later > index + 1 and @stages[later - 1].change.is_over(start) { break }
    @stages[later].blend = Blend.new(@stages[later - 1].sea_at(start), @stages[later].change.sea)
  }
}

// The water at any time. Its velocities include the waves' growing, dying and turning.
pub fn Weather.at(self, time: Finite) -> Surface {
  claim if @is_before_changes(time) { identical(result, @first.at(time)) }
  claim every index, stage in @stages {
    if @is_settled(index, time) { identical(result, stage.change.sea.at(time)) }
  }

  count = @count_before(time)
  if count == 0 { return @first.at(time) }

  // A change begins at no speed, so the water then moves as its old sea's would.
  if @has_start_at(count, time) { return @sea_at(time).at(time) }
  @stages[count - 1].at(time)
}

// An ordinary sea with the waves as they are at this time, for a shader, a forecast or culling. Its
// surface at that time is the weather's, apart from velocities.
pub fn Weather.sea_at(self, time: Finite) -> Sea {
  claim if @is_before_changes(time) { identical(result, @first) }
  claim every index, stage in @stages {
    if @is_settled(index, time) { identical(result, stage.change.sea) }
  }

  count = @count_before(time)
  if count == 0 { @first } else { @stages[count - 1].sea_at(time) }
}

// Whether this change's blend is from the sea of the moment that it starts.
spec fn is_fresh(first: Sea, stages: [Stage], index: Int) -> Bool {
  require 0 <= index < stages.size

  Stage { change, blend } = stages[index]
  before = if index == 0 { first } else { stages[index - 1].sea_at(change.start) }
  identical(blend, Blend.new(before, change.sea))
}

spec fn Weather.is_before_changes(self, time: F64) -> Bool {
  every stage in @stages { time <= stage.change.start }
}

// Whether the time is from this change's end to the next start.
spec fn Weather.is_settled(self, index: Int, time: F64) -> Bool {
  stage = @stages.get(index) else return false
  Change { start, duration, .. } = stage.change
  start < time
    and start + duration <= time
    and every later in @stages[index + 1..] { time <= later.change.start }
}

// Whether the two have the same first sea, and the same stages that start before this time.
spec fn Weather.agrees_before(self, other: Weather, time: Finite) -> Bool {
  identical(@first, other.first)
    and identical(@stages[..@count_before(time)], other.stages[..other.count_before(time)])
}

// How many changes start before this time. One that starts just then has done nothing yet.
fn Weather.count_before(self, time: Finite) -> Size {
  claim result <= @stages.size
  claim every index, stage in @stages { (index < result) == (stage.change.start < time) }

  @stages.partition_point(stage => stage.change.start < time)
}

fn Weather.has_start_at(self, index: Size, time: Finite) -> Bool {
  @stages.get(index) is some(stage) and stage.change.start == time
}

// The time has to be after the change's start.
fn Stage.sea_at(self, time: Finite) -> Sea {
  if @change.is_over(time) { @change.sea } else { @blend.sea(Shares.at(@change.passed(time))) }
}

fn Stage.at(self, time: Finite) -> Surface {
  if @change.is_over(time) { return @change.sea.at(time) }
  passed = @change.passed(time)
  @blend.surface(Shares.at(passed), eased_slope(passed) / @change.duration, time)
}

// This adds as a game would to start the next change, so that rounding can't cut this one short.
fn Change.is_over(self, time: Finite) -> Bool { time >= @start + @duration }

fn Change.passed(self, time: Finite) -> Fraction { (time - @start) / @duration }
