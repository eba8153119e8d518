// Goes through the combinations of techniques, and works out from the pilot how well each would do.

must only panic explicitly

import ./fitting { fit_each, has_helpers_of }
import ./folds { Fit }
import ./pairs { Pair, has_varied, is_pilot }
import ./pilot_table { Table }
import ./plan {
  JointTrial, Sampling, SliceCount, combines, has_simpler_plans_first, lists,
  lists_all_without_helpers,
}
import ./scoring { Scoring, is_scored_by, score }
import ./sliced_input { best_slicing }
import ./weighting

// Tries each combination of the three techniques. Every plan comes after those that leave out one
// of its techniques, so the first is plain runs. The doubted helpers play no part.
// allow(slow-guard): it goes through the same list anyway.
pub fn try_plans(
  pairs: [Pair],
  slices: SliceCount,
  doubted: [Int],
  weights: [F64],
) -> List<JointTrial> {
  require is_pilot(pairs) and weights.size == pairs[0].first.value_count()
  claim every trial in result {
    trial.plan.fits(pairs[0].inputs.size, weights.size, pairs[0].first.helpers.size, slices)
  }

  claim every trial in result { trial.plan.avoids(doubted) }
  claim terminates
  claim has_simpler_plans_first(result)
  claim lists_all_without_helpers(result, pairs[0].inputs.size > 0)

  // Each combination's score is the average of the values' own, by their shares of the weights.
  claim last weighting.shares(given) returned shares
    and identical(given, weights)
    and every trial in result { is_scored_by(shares, trial) }

  // A combination with helpers is only missing if there's none to try, or they were tried and none
  // was worth keeping for any value that has a weight.
  claim every is_mirrored: Bool {
    every is_sliced: Bool {
      if pairs[0].inputs.size > 0 or not is_sliced {
        lists(result, is_mirrored, is_sliced, true)
          or kept_no_helper(is_mirrored, is_sliced, weights)
          or every helper in 0..pairs[0].first.helpers.size { doubted.has(helper) }
      }
    }
  }

  table = Table(pairs, doubted)
  scoring = Scoring {
    weights,
    shares: weighting.shares(
      weights,
      List.filled_by(weights.size, value => has_varied(value, pairs)),
    ),
    plain_variances: fit_each(table, Sampling {}, false).map(fit => fit.variance),
  }

  without_helpers = try_slices(table, slices, scoring, is_mirrored: false, uses_helpers: false)
    + try_slices(table, slices, scoring, is_mirrored: true, uses_helpers: false)
  if table.helpers.is_empty() { return without_helpers }

  without_helpers
    + try_slices(table, slices, scoring, is_mirrored: false, uses_helpers: true)
    + try_slices(table, slices, scoring, is_mirrored: true, uses_helpers: true)
}

spec fn kept_no_helper(is_mirrored: Bool, is_sliced: Bool, weights: [F64]) -> Bool {
  any fit_each(_, tried, uses_helpers) returned fits {
    uses_helpers
      and tried.is_mirrored == is_mirrored
      and (tried.slicing is not none) == is_sliced
      and fits.size == weights.size
      and every value, fit in fits { fit.helpers.is_empty() or not (weights[value] > 0.0) }
  }
}

// Tries these techniques without slices, and then with them.
fn try_slices(
  table: Table,
  slices: SliceCount,
  scoring: Scoring,
  is_mirrored: Bool,
  uses_helpers: Bool,
) -> List<JointTrial> {
  require scoring.weights.size == table.value_count()
  claim every trial in result {
    combines(trial, is_mirrored, trial.plan.slicing is not none, uses_helpers)
      and trial.plan.fits(
        table.input_count(),
        table.value_count(),
        table.pairs[0].first.helpers.size,
        slices,
      )
  }

  claim every trial in result {
    has_helpers_of(table, trial.plan) and is_scored_by(scoring.shares, trial)
  }

  claim every at, trial in result {
    if trial.plan.slicing is none { at == 0 }
  }

  claim lists(result, is_mirrored, false, uses_helpers)
    or (uses_helpers and kept_no_helper(is_mirrored, false, scoring.weights))
  claim if table.input_count() > 0 {
    lists(result, is_mirrored, true, uses_helpers)
      or (uses_helpers and kept_no_helper(is_mirrored, true, scoring.weights))
  }

  var trials = List<JointTrial>()
  unsliced = Sampling { is_mirrored }
  fits = fit_each(table, unsliced, uses_helpers)
  if is_new(fits, uses_helpers, scoring.weights) {
    trials.push(score(table, unsliced, fits, scoring))
  }

  sliced = best_slicing(table, unsliced, fits, scoring, slices) else return trials
  refits = fit_each(table, sliced, uses_helpers)
  if is_new(refits, uses_helpers, scoring.weights) {
    trials.push(score(table, sliced, refits, scoring))
    prove combines(trials[trials.size - 1], is_mirrored, true, uses_helpers)
  } else {
    prove uses_helpers and kept_no_helper(is_mirrored, true, scoring.weights)
  }

  trials
}

// If no helper was worth keeping, the combination has already been tried without them. A value of
// weight 0 doesn't count, since a trial that was listed for its sake might then win.
fn is_new(fits: [Fit], uses_helpers: Bool, weights: [F64]) -> Bool {
  require fits.size == weights.size

  if not uses_helpers { return true }
  for value, fit in fits {
    if weights[value] > 0.0 and not fit.helpers.is_empty() { return true }
  }

  false
}
