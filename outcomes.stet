// The different numbers that the final runs' values took. If there are only a few, a plan can make
// every observation agree by chance, and their spread then says that the estimate is exact.

must only panic explicitly

const most_outcomes = 6
const least_positive_float = 5e-324

pub type Outcomes {
  // This stops at one more than `most_outcomes`, which is enough to tell that there were too many.
  seen: List<F64> = [],
  // All that was added, so that a claim can say what the least error goes by.
  pub readonly values: ProofOnly<List<F64>> = proof_only([]),
}
  claim if different(@values).size > most_outcomes {
    @seen.size > most_outcomes
  } else {
    identical(@seen, different(@values))
  }

// The values without their repeats.
spec fn different(values: [F64]) -> [F64] {
  claim every value in result {
    any other in values { identical(other, value) }
  }

  claim every value in values { value.is_nan() or result.has(value) }

  newest = values.last() else return []
  earlier = different(values[..values.size - 1])
  if earlier.has(newest) { earlier } else { earlier + [newest] }
}

pub fn Outcomes.new() -> Outcomes { Outcomes {} }

pub fn Outcomes.add(edit self, value: F64) {
  claim identical(@values, old @values + [value])

  @values = proof_only(@values + [value])
  if @seen.size > most_outcomes { return }

  // `has` would stop at a place that the processor can't predict, which doubles the cost of a run.
  if @seen.count(other => other == value) == 0 { @seen.push(value) }
}

// How far one different run could move the average of this many, or 0 unless there were a few
// outcomes.
pub fn Outcomes.least_error(self, runs: Int) -> F64 {
  spec has_few = 2 <= different(@values).size <= 6
  claim if not has_few { result == 0.0 }
  claim if has_few and every value in @values { value.is_finite() } {
    any largest in @values {
      any smallest in @values {
        identical(result, one_run(smallest, largest, runs))
          and every value in @values { smallest <= value <= largest }
      }
    }
  }

  if @seen.size < 2 or @seen.size > most_outcomes { return 0.0 }
  one_run(@seen.min() else never, @seen.max() else never, runs)
}

// The range over the number of runs. It's never rounded to 0, which would call the estimate exact.
fn one_run(smallest: F64, largest: F64, runs: Int) -> F64 {
  claim if smallest.is_finite() and largest.is_finite() and runs >= 2 { result > 0.0 }
  claim if (largest - smallest).is_finite() and runs >= 2 {
    result >= (largest - smallest) / F64(runs)
  }

  range = largest - smallest
  count = F64(runs)
  share = if range.is_finite() { range / count } else { largest / count - smallest / count }
  max(share, least_positive_float)
}
