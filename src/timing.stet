// Decides when each change of a weather really runs.
part of seas

// When a change really runs, and whether it cuts the one before it short.
data Timing { start: F64, duration: Period, is_cutting: Bool = false }

// This adds as a game would to start the next change, so that rounding can't cut this one short.
fn Timing.is_over(self, time: F64) -> Bool { time >= @start + @duration }

fn Timing.passed(self, time: F64) -> Fraction { (time - @start) / @duration }

fn Change.given_timing(self) -> Timing { Timing { start: @start, duration: @duration } }

// When a change really runs, which depends only on when the one before it does.
fn timing_at(stages: [Stage], index: Size) -> Timing {
  proved require index < stages.size

  claim never panics

  given = stages[index].change.given_timing()
  if index == 0 { given } else { given.after(stages[index - 1].timing) }
}

fn Timing.after(self, last: Timing) -> Timing {
  claim never panics

  if @start <= last.start {
    Timing { ..self, start: last.start }  // Both are waiting for the same end.
  } else if last.is_over(@start) {
    self
  } else if last.is_cutting {
    Timing { ..self, start: last.start + last.duration }
  } else {
    Timing { ..self, is_cutting: true }
  }
}

// Whether the next change is due by the time that this one would start.
fn is_passed_over(stages: [Stage], index: Size) -> Bool {
  stages.get(index + 1) is some(next) and next.change.start <= stages[index].timing.start
}

fn is_cut_short(stages: [Stage], index: Size) -> Bool {
  stages.get(index + 1) is some(next) and next.timing.is_cutting
}
