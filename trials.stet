// Works out from the pilot's runs how well each plan would do.

must only panic explicitly

import ./fitting { can_use, corrections_of, fit_each, has_helpers_of }
import ./folds { Fit }
import ./pairs { Pair, has_varied, is_pilot }
import ./pilot_table { Table }
import ./plan {
  Correction, JointPlan, JointTrial, Sampling, SliceCount, Slicing, combines,
  has_simpler_plans_first, lists, lists_all_without_helpers,
}
import ./scatter { Row, are_below }
import ./weighting

// The inputs are compared on this many values at a time, so that their rows stay in the processor's
// cache and take little memory. It changes no figure.
const values_at_once = 128

// What the values' variances are judged by. Each list has an item for each value.
data Scoring { weights: [F64], shares: List<F64>, plain_variances: List<F64> }
  where shares.size == weights.size and plain_variances.size == weights.size

// Tries each combination of the three techniques. Every plan comes after those that leave out one
// of its techniques, so the first is plain runs. The doubted helpers play no part.
// allow(slow-guard): it goes through the same list anyway.
pub fn try_plans(
  pairs: [Pair],
  slices: SliceCount,
  doubted: [Int],
  weights: [F64],
) -> List<JointTrial> {
  require is_pilot(pairs) and weights.size == pairs[0].first.value_count()
  claim every trial in result {
    trial.plan.fits(pairs[0].inputs.size, weights.size, pairs[0].first.helpers.size, slices)
  }

  claim every trial in result { trial.plan.avoids(doubted) }
  claim terminates
  claim has_simpler_plans_first(result)
  claim lists_all_without_helpers(result, pairs[0].inputs.size > 0)

  // Each combination's score is the average of the values' own, by their shares of the weights.
  claim last weighting.shares(given) returned shares
    and identical(given, weights)
    and every trial in result { is_scored_by(shares, trial) }

  // A combination with helpers is only missing if there's none to try, or they were tried and none
  // was worth keeping for any value that has a weight.
  claim every is_mirrored: Bool {
    every is_sliced: Bool {
      if pairs[0].inputs.size > 0 or not is_sliced {
        lists(result, is_mirrored, is_sliced, true)
          or kept_no_helper(is_mirrored, is_sliced, weights)
          or every helper in 0..pairs[0].first.helpers.size { doubted.has(helper) }
      }
    }
  }

  table = Table(pairs, doubted)
  scoring = Scoring {
    weights,
    shares: weighting.shares(
      weights,
      List.filled_by(weights.size, value => has_varied(value, pairs)),
    ),
    plain_variances: fit_each(table, Sampling {}, false).map(fit => fit.variance),
  }

  without_helpers = try_slices(table, slices, scoring, is_mirrored: false, uses_helpers: false)
    + try_slices(table, slices, scoring, is_mirrored: true, uses_helpers: false)
  if table.helpers.is_empty() { return without_helpers }

  without_helpers
    + try_slices(table, slices, scoring, is_mirrored: false, uses_helpers: true)
    + try_slices(table, slices, scoring, is_mirrored: true, uses_helpers: true)
}

spec fn is_scored_by(shares: [F64], trial: JointTrial) -> Bool {
  trial.own_variances.size == shares.size
    and identical(trial.relative_variance, weighting.average_by(shares, trial.own_variances))
}

spec fn kept_no_helper(is_mirrored: Bool, is_sliced: Bool, weights: [F64]) -> Bool {
  any fit_each(_, tried, uses_helpers) returned fits {
    uses_helpers
      and tried.is_mirrored == is_mirrored
      and (tried.slicing is not none) == is_sliced
      and fits.size == weights.size
      and every value, fit in fits { fit.helpers.is_empty() or not (weights[value] > 0.0) }
  }
}

// Tries these techniques without slices, and then with them.
fn try_slices(
  table: Table,
  slices: SliceCount,
  scoring: Scoring,
  is_mirrored: Bool,
  uses_helpers: Bool,
) -> List<JointTrial> {
  require scoring.weights.size == table.value_count()
  claim every trial in result {
    combines(trial, is_mirrored, trial.plan.slicing is not none, uses_helpers)
      and trial.plan.fits(
        table.input_count(),
        table.value_count(),
        table.pairs[0].first.helpers.size,
        slices,
      )
  }

  claim every trial in result {
    has_helpers_of(table, trial.plan) and is_scored_by(scoring.shares, trial)
  }

  claim every at, trial in result {
    if trial.plan.slicing is none { at == 0 }
  }

  claim lists(result, is_mirrored, false, uses_helpers)
    or (uses_helpers and kept_no_helper(is_mirrored, false, scoring.weights))
  claim if table.input_count() > 0 {
    lists(result, is_mirrored, true, uses_helpers)
      or (uses_helpers and kept_no_helper(is_mirrored, true, scoring.weights))
  }

  var trials = List<JointTrial>()
  unsliced = Sampling { is_mirrored }
  fits = fit_each(table, unsliced, uses_helpers)
  if scoring.is_new(fits, uses_helpers) { trials.push(score(table, unsliced, fits, scoring)) }

  sliced = best_slicing(table, unsliced, fits, scoring, slices) else return trials
  refits = fit_each(table, sliced, uses_helpers)
  if scoring.is_new(refits, uses_helpers) { trials.push(score(table, sliced, refits, scoring)) }
  trials
}

// Makes a plan of the sampling and each value's helpers, and scores it.
// allow(slow-guard): it goes through the same list anyway.
fn score(table: Table, sampling: Sampling, fits: [Fit], scoring: Scoring) -> JointTrial {
  require can_use(table, fits) and scoring.weights.size == fits.size
  claim has_helpers_of(table, result.plan) and is_scored_by(scoring.shares, result)
  claim result.plan.is_mirrored == sampling.is_mirrored and result.plan.slicing == sampling.slicing
  claim result.plan.corrections.size == fits.size
  claim every value, fit in fits { result.plan.corrections[value].size == fit.helpers.size }

  luck = if sampling.slicing is some(slicing) {
    slicing_luck(table.pairs.size, table.input_count(), slicing.slices)
  } else {
    0.0
  }

  var corrections = List<List<Correction>>(), own_variances = List<F64>()
  for value, fit in fits {
    corrections.push(corrections_of(table, value, fit))

    // A pair costs two runs, so it has to halve the variance just to break even.
    per_run = fit.variance * F64(sampling.runs_per_observation())
    own_variances.push(per_run / scoring.plain_variances[value] * (1.0 + luck))
  }

  JointTrial {
    plan: JointPlan { is_mirrored: sampling.is_mirrored, slicing: sampling.slicing, corrections },
    relative_variance: weighting.average(scoring.shares, own_variances),
    own_variances,
  }
}

// If no helper was worth keeping, the combination has already been tried without them. A value of
// weight 0 doesn't count, since a trial that was listed for its sake might then win.
fn Scoring.is_new(self, fits: [Fit], uses_helpers: Bool) -> Bool {
  require fits.size == @weights.size

  if not uses_helpers { return true }
  for value, fit in fits {
    if @weights[value] > 0.0 and not fit.helpers.is_empty() { return true }
  }

  false
}

// What the fit's helpers leave of this column.
// allow(slow-guard): it goes through the same list anyway.
fn corrected(row: Row, column: Int, fit: Fit) -> F64 {
  require 0 <= column < row.size and are_below(fit.helpers, row.size)

  var value = row[column]
  for at, helper in fit.helpers { value -= fit.coefficients[at] * row[helper] }
  value
}

// Returns the sampling with the slicing that leaves the least variance, or none if there are no
// inputs. That's the weighted average, over the values, of what each one's helpers leave of its
// plain runs'.
// allow(slow-guard): it goes through the same list anyway.
fn best_slicing(
  table: Table,
  sampling: Sampling,
  fits: [Fit],
  scoring: Scoring,
  slices: SliceCount,
) -> Sampling? {
  require can_use(table, fits) and scoring.weights.size == fits.size
  claim (result is none) == (table.input_count() == 0)
  claim if result is some(sliced) {
    sliced.is_mirrored == sampling.is_mirrored
      and sliced.slicing is some(slicing)
      and slicing.input < table.input_count()
      and slicing.slices == slices
  }

  // The folds are cut between pairs.
  claim before folds.variance_of_each(rows, rows_per_pair) {
    rows_per_pair * table.pairs.size == rows.size
  }

  candidates = List.filled_by(table.input_count(), input => Sampling {
    ..sampling,
    slicing: Slicing { input, slices },
  })

  // A lone value's factor is exactly 1, so no rounding turns a narrow win into a tie.
  factors = weighting.over_largest(
    List.filled_by(fits.size, value => scoring.shares[value] / scoring.plain_variances[value])
  )

  var totals = List.filled(candidates.size, 0.0)
  weighted = List.filled_by(fits.size, value => value).filter(value => factors[value] != 0.0)
  for values in weighted.chunks(values_at_once) {
    noise = values.map(value => table.noise[table.helpers.size + value])
    left = table.rows(sampling)
      .map(row => values.map(value => corrected(row, table.helpers.size + value, fits[value])))
    for input, sliced in candidates {
      variances = folds.variance_of_each(
        left,
        2 / sampling.runs_per_observation(),
        table.strata_of(sliced),
        sliced.stratum_count(),
        noise,
      )
      for at, value in values { totals[input] += factors[value] * variances[at] }
    }
  }

  candidates[try totals.find_min_by(total => total)]
}

// The share of the variance that the best of many inputs may seem to remove, even if slicing them
// does nothing. Without an allowance for it, slicing would nearly always look worthwhile.
fn slicing_luck(pair_count: Int, input_count: Int, slices: SliceCount) -> F64 {
  // By chance, one input's share varies about this much, and the luckiest of n inputs is about
  // sqrt(2 ln n) such deviations out. One more deviation is the margin.
  deviation = 2.0 * F64(slices).sqrt() / F64(pair_count)
  deviation * ((2.0 * F64(input_count).ln()).sqrt() + 1.0)
}
