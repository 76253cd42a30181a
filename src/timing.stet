// Decides when each change of a weather really runs.
part of seas

// When a change really runs, and whether it cuts the one before it short.
data Timing { start: F64, duration: Period, is_cutting: Bool = false }

// This adds as a game would to start the next change, so that rounding can't cut this one short.
fn Timing.is_over(self, time: F64) -> Bool { time >= @start + @duration }

fn Timing.passed(self, time: F64) -> Fraction { (time - @start) / @duration }

// When a change really runs, which depends only on when the one before it does.
fn Change.timing_after(self, earlier: [Stage]) -> Timing {
  claim never panics

  given = Timing { start: @start, duration: @duration }
  if earlier.last() is some(last) { given.after(last.timing) } else { given }
}

fn Timing.after(self, last: Timing) -> Timing {
  claim never panics

  if @start <= last.start {
    Timing { ..self, start: last.start }  // Both are waiting for the same end.
  } else if last.is_over(@start) {
    self
  } else if last.is_cutting {
    Timing { ..self, start: last.start + last.duration }
  } else {
    Timing { ..self, is_cutting: true }
  }
}

// Whether the next change is due by the time that this one would start.
fn Timing.gives_way_to(self, next: Change) -> Bool { next.start <= @start }

fn is_cut_short(stages: [Stage], index: Size) -> Bool {
  stages.get(index + 1) is some(next) and next.timing.is_cutting
}
