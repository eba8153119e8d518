// The different numbers that the final runs' values took. If there are only a few, a plan can make
// every observation agree by chance, and their spread then says that the estimate is exact.

must only panic explicitly

const most_outcomes = 6
const least_positive_float = 5e-324

// Holds one more than `most_outcomes` at most, which is enough to tell that there were too many.
pub type Outcomes { pub readonly seen: List<F64> = [] }

pub fn Outcomes.new() -> Outcomes { Outcomes {} }

pub fn Outcomes.add(edit self, value: F64) {
  if @seen.size > most_outcomes { return }

  // `has` would stop at a place that the processor can't predict, which doubles the cost of a run.
  if @seen.count(other => other == value) == 0 { @seen.push(value) }
}

// How far one different run could move the average of this many, or 0 unless there were a few
// outcomes.
pub fn Outcomes.least_error(self, runs: Int) -> F64 {
  if @seen.size < 2 or @seen.size > most_outcomes { return 0.0 }

  largest = @seen.max() else never
  smallest = @seen.min() else never
  range = largest - smallest
  if not range.is_finite() { return largest / F64(runs) - smallest / F64(runs) }

  // If a tiny range were rounded to 0 here, the estimate would still be called exact.
  max(range / F64(runs), least_positive_float)
}
