// Scores a plan by the variance that it leaves in the pilot, relative to plain runs.

must only panic explicitly

import ./fitting { can_use, corrections_of, has_helpers_of }
import ./folds { Fit }
import ./pilot_table { Table }
import ./plan { Correction, JointPlan, JointTrial, Sampling, SliceCount }
import ./weighting

// What the values' variances are judged by. Each list has an item for each value.
pub data Scoring { weights: [F64], shares: List<F64>, plain_variances: List<F64> }
  where shares.size == weights.size and plain_variances.size == weights.size

// Makes a plan of the sampling and each value's helpers, and scores it.
// allow(slow-guard): it goes through the same list anyway.
pub fn score(table: Table, sampling: Sampling, fits: [Fit], scoring: Scoring) -> JointTrial {
  require can_use(table, fits) and scoring.weights.size == fits.size
  claim has_helpers_of(table, result.plan) and is_scored_by(scoring.shares, result)
  claim result.plan.is_mirrored == sampling.is_mirrored and result.plan.slicing == sampling.slicing
  claim result.plan.corrections.size == fits.size
  claim every value, fit in fits { result.plan.corrections[value].size == fit.helpers.size }

  luck = if sampling.slicing is some(slicing) {
    slicing_luck(table.pairs.size, table.input_count(), slicing.slices)
  } else {
    0.0
  }

  var corrections = List<List<Correction>>(), own_variances = List<F64>()
  for value, fit in fits {
    corrections.push(corrections_of(table, value, fit))

    // A pair costs two runs, so it has to halve the variance just to break even.
    per_run = fit.variance * F64(sampling.runs_per_observation())
    own_variances.push(per_run / scoring.plain_variances[value] * (1.0 + luck))
  }

  JointTrial {
    plan: JointPlan { is_mirrored: sampling.is_mirrored, slicing: sampling.slicing, corrections },
    relative_variance: weighting.average(scoring.shares, own_variances),
    own_variances,
  }
}

pub spec fn is_scored_by(shares: [F64], trial: JointTrial) -> Bool {
  trial.own_variances.size == shares.size
    and identical(trial.relative_variance, weighting.average_by(shares, trial.own_variances))
}

// The share of the variance that the best of many inputs may seem to remove, even if slicing them
// does nothing. Without an allowance for it, slicing would nearly always look worthwhile.
fn slicing_luck(pair_count: Int, input_count: Int, slices: SliceCount) -> F64 {
  // By chance, one input's share varies about this much, and the luckiest of n inputs is about
  // sqrt(2 ln n) such deviations out. One more deviation is the margin.
  deviation = 2.0 * F64(slices).sqrt() / F64(pair_count)
  deviation * ((2.0 * F64(input_count).ln()).sqrt() + 1.0)
}
