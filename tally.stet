// Keeps count of the final runs, which aren't stored.

must only panic explicitly

import ./averages { Average, Spread, average_of }
import ./correcting { can_correct }
import ./model { Run, Shape }
import ./moments { Moments }
import ./plan { JointPlan }

pub type Tally {
  // For each value, its corrected observations in each stratum.
  pub readonly strata: List<List<Moments>>,
  // For each value, its runs.
  pub readonly spreads: List<Spread>,
  pub readonly stratum_count: Size,
  // The observations are dealt to the strata in turn.
  pub readonly next_stratum: Size = 0,
  // All that was dealt, so that a claim can say what an average was made from.
  pub readonly observations: ProofOnly<List<Run>> = proof_only([]),
}
  claim @spreads.size == @strata.size
  claim @stratum_count > 0 and @next_stratum == @observations.size % @stratum_count
  claim every own in @strata {
    own.size == @stratum_count and own.sum(part => part.count) == @observations.size
  }

  claim every value, own in @strata {
    every at, part in own {
      identical(part.numbers, dealt_to(at, @stratum_count, value, @observations))
    }
  }

  // Two rounds give every stratum the two observations that a standard error needs.
  claim every own in @strata {
    every at, part in own {
      (if @observations.size > at { part.count >= 1 })
        and if @observations.size > at + @stratum_count { part.count >= 2 }
    }
  }

// What one stratum gets of one value, when the observations are dealt out in turn.
spec fn dealt_to(stratum: Int, strata: Int, value: Int, observations: [Run]) -> [F64] {
  newest = observations.last() else return []
  earlier = dealt_to(stratum, strata, value, observations[..observations.size - 1])
  is_its_turn = strata > 0 and (observations.size - 1) % strata == stratum
  if is_its_turn and 0 <= value < newest.value_count() {
    earlier + [newest.value(value)]
  } else {
    earlier
  }
}

pub fn Tally.new(value_count: Size, stratum_count: Size) -> Tally {
  require stratum_count > 0

  Tally {
    strata: List.filled(value_count, List.filled(stratum_count, Moments())),
    spreads: List.filled(value_count, Spread()),
    stratum_count,
  }
}

// Adds each of a run's values to its own spread.
pub fn Tally.note(edit self, run: Run) {
  require @spreads.size == run.value_count()
  claim identical(self, Tally { ..old self, spreads: @spreads })
  claim every value, spread in @spreads {
    identical(spread.outcomes.values, (old @spreads)[value].outcomes.values + [run.value(value)])
  }

  for value in 0..run.value_count() { @spreads[value].add(run.value(value)) }
}

// Adds each of an observation's values to the next of the value's own strata.
pub fn Tally.deal(edit self, observation: Run) {
  require @strata.size == observation.value_count()
  claim identical(@observations, old @observations + [observation])
  claim identical(@spreads, old @spreads) and @stratum_count == old @stratum_count

  for value in 0..observation.value_count() {
    invariant @strata.size == (old @strata).size
    invariant every at, own in @strata {
      earlier = (old @strata)[at]
      if at < value {
        has_gained(own, earlier, @next_stratum, observation.value(at))
      } else {
        identical(own, earlier)
      }
    }

    @strata[value][@next_stratum].add(observation.value(value))
  }

  @observations = proof_only(@observations + [observation])
  @next_stratum = if @next_stratum + 1 < @stratum_count { @next_stratum + 1 } else { 0 }
}

// Whether one value's strata are as they were, but for this number in this stratum.
spec fn has_gained(own: [Moments], earlier: [Moments], stratum: Int, number: F64) -> Bool {
  own.size == earlier.size
    and 0 <= stratum < own.size
    and own.sum(part => part.count) == earlier.sum(part => part.count) + 1
    and identical(own[stratum].numbers, earlier[stratum].numbers + [number])
    and every at, part in own { at == stratum or identical(part, earlier[at]) }
}

// Whether there's enough for each value's standard error.
pub fn Tally.has_enough(self) -> Bool {
  @strata.all(own => own.all(part => part.count >= 2))
    and @spreads.all(spread => spread.halves.count >= 2)
}

// Returns each value's figures, in order.
pub fn Tally.averages(self, plan: JointPlan, shape: Shape) -> List<Average> {
  require @has_enough() and plan.corrections.size == @strata.size
  require plan.corrections.all(own => can_correct(own, shape))
  claim if succeeds {
    result.size == @strata.size and every average in result {
      average.estimate.is_finite() and average.standard_error.is_finite()
    }
  }

  // Each value's figures come from its own observations, runs and corrections.
  claim before average_of(strata, spread, corrections, known) {
    value = average_of.calls.size
    value < @strata.size
      and identical(strata, @strata[value])
      and identical(spread, @spreads[value])
      and identical(corrections, plan.corrections[value])
      and identical(known, shape)
  }

  claim if succeeds { are_results_of(result, average_of.calls) }

  var values = List<Average>()
  for value, corrections in plan.corrections {
    values.push(average_of(@strata[value], @spreads[value], corrections, shape))
  }

  values
}

spec fn are_results_of(values: [Average], calls: [CallOf<average_of>]) -> Bool {
  values.size == calls.size and every at, call in calls { identical(call.result, some(values[at])) }
}
