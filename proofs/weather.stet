// The terms that a weather's claims use, and why it keeps its rules as changes are added.
part of seas

spec fn is_on_time(stages: [Stage], index: Int) -> Bool {
  require 0 <= index < stages.size

  given = Timing { start: stages[index].change.start, duration: stages[index].change.duration }
  stages[index].timing == if index == 0 { given } else { given.after(stages[index - 1].timing) }
}

// Whether the next change is due by the time that this one would start.
spec fn is_passed_over(stages: [Stage], index: Int) -> Bool {
  require 0 <= index < stages.size

  index + 1 < stages.size and stages[index + 1].change.start <= stages[index].timing.start
}

// Whether the last change to start before this time is one that happens.
spec fn is_ready_for(stages: [Stage], time: F64) -> Bool {
  every i in 0..stages.size {
    if stages[i].timing.start < time {
      stages[i].happens() or (i + 1 < stages.size and stages[i + 1].timing.start < time)
    }
  }
}

// Whether the first `count` stages are worked out.
spec fn are_planned(first: Sea, stages: [Stage], count: Int) -> Bool {
  0 <= count <= stages.size
    and are_in_order(stages[..count])
    and (every i in 0..count { is_on_time(stages, i) })
    and every i in 0..count { is_fresh(first, stages, i) }
}

// Whether the stages from `least` on are worked out, as far as they can tell among themselves.
spec fn agree_from(stages: [Stage], least: Int) -> Bool {
  0 <= least <= stages.size
    and are_in_order(stages[least..])
    and (every i in least + 1..stages.size { is_on_time(stages, i) })
    and every i in least..stages.size { is_fresh_since(stages, least, i) }
}

// Whether the two have the same changes, and differ only in the stages from `from` up to `to`.
spec fn differ_in_plans(stages: [Stage], before: [Stage], from: Int, to: Int) -> Bool {
  stages.size == before.size and every i, stage in stages {
    identical(stage.change, before[i].change) and (from <= i < to or identical(stage, before[i]))
  }
}

// Whether it has this change, and all that it had before, apart from one with the same start.
spec fn Weather.has_gained(self, change: Change, before: Weather) -> Bool {
  (any stage in @stages { identical(stage.change, change) }) and every earlier in before.stages {
    earlier.change.start == change.start
      or any stage in @stages { identical(stage.change, earlier.change) }
  }
}

spec fn are_in_order(stages: [Stage]) -> Bool {
  every i in 0..stages.size {
    every j in 0..i { stages[j].timing.start <= stages[i].timing.start }
  }
}

spec fn cuts_short(stages: [Stage], index: Int) -> Bool {
  require 0 < index < stages.size

  Timing { start, duration, .. } = stages[index - 1].timing
  start < stages[index].timing.start < start + duration
}

spec fn runs_out_if_cutting(stages: [Stage], index: Int) -> Bool {
  require 0 < index < stages.size - 1

  Timing { start, duration, .. } = stages[index].timing
  not cuts_short(stages, index) or start + duration <= stages[index + 1].timing.start
}

// Whether it starts when it was given to, or else just as the change that it would have cut ends.
spec fn waits_only_for_a_cut(stages: [Stage], index: Int) -> Bool {
  require 0 <= index < stages.size

  Stage { change, timing, .. } = stages[index]
  timing.start == change.start or any j in 1..index {
    cuts_short(stages, j)
      and stages[j].timing.start < change.start
      and timing.start == stages[j].timing.start + stages[j].timing.duration
  }
}

// Whether this change's blend is from the sea of the moment that it starts.
spec fn is_fresh(first: Sea, stages: [Stage], index: Int) -> Bool {
  require 0 <= index < stages.size

  is_fresh_since(stages, 0, index)
    and (stages[0].timing.start < stages[index].timing.start or stages[index].blends_from(first))
}

// The same, as far as the stages from `least` on can tell.
spec fn is_fresh_since(stages: [Stage], least: Int, index: Int) -> Bool {
  require 0 <= least <= index < stages.size

  start = stages[index].timing.start
  stages[index].happens() != is_passed_over(stages, index) and every j in least..index {
    if stages[j].timing.start < start <= stages[j + 1].timing.start {
      stages[index].follows(stages[j])
    }
  }
}

spec fn Stage.follows(self, earlier: Stage) -> Bool {
  opaque
  not @happens()
    or (earlier.happens()
      and earlier.sea_at(@timing.start) returns _
      and @blends_from(earlier.sea_at(@timing.start)))
}

spec fn Stage.blends_from(self, before: Sea) -> Bool {
  opaque
  :happens(blend) = @outcome else return true
  Blend.new(before, @change.sea) returns _
    and identical(blend.value, Blend.new(before, @change.sea))
}

spec fn Weather.is_before_changes(self, time: F64) -> Bool {
  every stage in @stages { time <= stage.change.start }
}

// Whether the time is from this change's end to the next start.
spec fn Weather.is_settled(self, index: Int, time: F64) -> Bool {
  stage = @stages.get(index) else return false
  Timing { start, duration, .. } = stage.timing
  start < time
    and start + duration <= time
    and every later in @stages[index + 1..] { time <= later.timing.start }
}

// Whether the two have the same first sea, and the same stages that start before this time.
spec fn Weather.agrees_before(self, other: Weather, time: Finite) -> Bool {
  identical(@first, other.first)
    and keeps_past(@stages, other.stages, time)
    and keeps_past(other.stages, @stages, time)
}

spec fn keeps_past(stages: [Stage], others: [Stage], time: Finite) -> Bool {
  every i, stage in stages {
    if stage.timing.start < time { i < others.size and identical(others[i], stage) }
  }
}

// Adding a change leaves the water before it alone, since `add` claims `agrees_before` its start.
pub proof fn the_past_stays(weather: Weather, other: Weather, start: Finite, time: Finite) {
  require weather.agrees_before(other, start), time < start
  claim if weather.sea_at(time) returns a and other.sea_at(time) returns b { identical(a, b) }
  claim if weather.at(time) returns a and other.at(time) returns b { identical(a, b) }

  count = count_before(weather.stages, time)
  prove count == count_before(other.stages, time)
}

proof fn cuts_and_waits_are_limited(stages: [Stage]) {
  require every i in 1..stages.size { stages[i - 1].change.start < stages[i].change.start }
  require every i in 0..stages.size { is_on_time(stages, i) }
  claim every i in 2..stages.size { runs_out_if_cutting(stages, i - 1) }
  claim every i in 0..stages.size { waits_only_for_a_cut(stages, i) } by { one_wait(stages, i) }
}

proof fn one_wait(stages: [Stage], index: Int) {
  require 0 <= index < stages.size
  require every i in 1..stages.size { stages[i - 1].change.start < stages[i].change.start }
  require every i in 0..stages.size { is_on_time(stages, i) }
  decreases index
  claim waits_only_for_a_cut(stages, index)

  if index > 0 {
    one_wait(stages, index - 1)
    prove is_on_time(stages, index) and is_on_time(stages, index - 1)
    prove if stages[index - 1].timing.is_cutting { index > 1 and cuts_short(stages, index - 1) }
  }
}

// A stage that's worked out and put in at this index leaves those before it right.
proof fn the_earlier_stay(first: Sea, before: [Stage], stages: [Stage], index: Int) {
  require 0 <= index < stages.size, index <= before.size, are_planned(first, before, before.size)
  require every i in 0..index {
    identical(stages[i].change, before[i].change) and identical(stages[i].timing, before[i].timing)
  }

  require every i in 0..index - 1 { identical(stages[i], before[i]) }
  require index == 0 or stages[index - 1].happens() != is_passed_over(stages, index - 1)
  require index == 0
    or not stages[index - 1].happens()
    or identical(stages[index - 1], before[index - 1])
  require is_on_time(stages, index), is_fresh(first, stages, index)
  claim are_planned(first, stages, index + 1)

  prove every i in 0..index { not stages[i].happens() or identical(stages[i], before[i]) }
  prove every i in 0..index { is_fresh_since(stages, 0, i) }
}

// Once the stage at `last` runs when it did before, and to its end, those after it need no work.
proof fn the_rest_stay(first: Sea, before: [Stage], stages: [Stage], least: Int, last: Int) {
  require 0 <= least <= last < stages.size, before.size == stages.size
  require every i in last + 1..stages.size { identical(stages[i], before[i]) }
  require stages[last].timing == before[last].timing
  require identical(stages[last].change, before[last].change)
  require stages[last].happens(), not is_passed_over(stages, last), not is_cut_short(stages, last)
  require are_in_order(stages[..=last]), are_in_order(before[least..])
  require every i in last + 1..before.size { is_on_time(before, i) }
  require every i in least..before.size { is_fresh_since(before, least, i) }
  claim are_in_order(stages)
  claim every i in last + 1..stages.size { is_on_time(stages, i) }
  claim every i in last + 1..stages.size { is_fresh(first, stages, i) }

  if last + 1 < stages.size {
    prove is_on_time(before, last + 1)
    prove is_on_time(stages, last + 1)
    prove stages[last].timing.start < stages[last + 1].timing.start
    prove stages[last].timing.is_over(stages[last + 1].timing.start)
    prove are_in_order(stages)
    prove every i in last + 1..stages.size { stages[last].timing.is_over(stages[i].timing.start) }
    prove every i in last + 1..stages.size {
      if stages[i].timing.start <= stages[last + 1].timing.start {
        before[i].follows(before[last]) and stages[i].follows(stages[last])
      }
    }

    prove every i in last + 1..stages.size { is_fresh_since(stages, 0, i) }
  }
}
