// Why a weather keeps its rules as changes are added.
part of seas

// Adding a change leaves the water before it alone, since `add` claims `agrees_before` its start.
pub proof fn the_past_stays(weather: Weather, other: Weather, start: Finite, time: Finite) {
  require weather.agrees_before(other, start), time < start
  claim if weather.sea_at(time) returns a and other.sea_at(time) returns b { identical(a, b) }
  claim if weather.at(time) returns a and other.at(time) returns b { identical(a, b) }

  count = count_before(weather.stages, time)
  prove count == count_before(other.stages, time)
}

proof fn one_cut_in_a_row(stages: [Stage], index: Int) {
  require 0 < index < stages.size - 1, stages[index].change.start < stages[index + 1].change.start
  require is_on_time(stages, index), is_on_time(stages, index + 1)
  claim runs_out_if_cutting(stages, index)
}

proof fn one_wait(stages: [Stage], index: Int) {
  require 0 <= index < stages.size
  require every i in 1..stages.size { stages[i - 1].change.start < stages[i].change.start }
  require every i in 0..stages.size { is_on_time(stages, i) }
  decreases index
  claim waits_only_for_a_cut(stages, index)

  if index > 0 {
    one_wait(stages, index - 1)
    prove is_on_time(stages, index) and is_on_time(stages, index - 1)
    prove if stages[index - 1].timing.is_cutting { index > 1 and cuts_short(stages, index - 1) }
  }
}

// Once the stage at `last` runs when it did before, and to its end, those after it need no work.
proof fn the_rest_stay(first: Sea, before: [Stage], stages: [Stage], least: Int, last: Int) {
  require 0 <= least <= last < stages.size, before.size == stages.size
  require every i in last + 1..stages.size { identical(stages[i], before[i]) }
  require stages[last].timing == before[last].timing
  require identical(stages[last].change, before[last].change)
  require not is_passed_over(stages, last), not is_cut_short(stages, last)
  require are_in_order(stages[..=last]), are_in_order(before[least..])
  require every i in last + 1..before.size { is_on_time(before, i) }
  require every i in least..before.size { is_fresh_since(before, least, i) }
  claim are_in_order(stages)
  claim every i in last + 1..stages.size { is_on_time(stages, i) }
  claim every i in last + 1..stages.size { is_fresh(first, stages, i) }

  if last + 1 < stages.size {
    prove is_on_time(before, last + 1)
    prove is_on_time(stages, last + 1)
    prove stages[last].timing.start < stages[last + 1].timing.start
    prove stages[last].timing.is_over(stages[last + 1].timing.start)
    prove are_in_order(stages)
    prove every i in last + 1..stages.size { stages[last].timing.is_over(stages[i].timing.start) }
    prove every i in last + 1..stages.size {
      if stages[i].timing.start <= stages[last + 1].timing.start {
        before[i].follows(before[last]) and stages[i].follows(stages[last])
      }
    }

    prove every i in last + 1..stages.size { is_fresh_since(stages, 0, i) }
  }
}
