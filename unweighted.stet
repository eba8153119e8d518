// The helpers of the values of weight 0, which are fitted once the plan has been chosen.

must only panic explicitly

import ./fitting { corrections_of, fit_one }
import ./pairs { Pair, is_pilot }
import ./pilot_table { Table }
import ./plan { JointPlan, Sampling }

// Gives each value of weight 0 the helpers that pay for it under the plan's mirroring and slices.
// It had no say in whether the plan uses any.
// allow(slow-guard): it goes through the same list anyway.
pub fn add_helpers(
  take plan: JointPlan,
  pairs: [Pair],
  doubted: [Int],
  weights: [F64],
) -> JointPlan {
  require is_pilot(pairs) and weights.size == pairs[0].first.value_count()
  require plan.corrections.size == weights.size
    and (plan.slicing?.input else -1) < pairs[0].inputs.size
  claim result.keeps_choice_of(old plan, weights)
  claim if (old plan).avoids(doubted) { result.avoids(doubted) }
  claim every slices: Int {
    if (old plan).fits(pairs[0].inputs.size, weights.size, pairs[0].first.helpers.size, slices) {
      result.fits(pairs[0].inputs.size, weights.size, pairs[0].first.helpers.size, slices)
    }
  }

  if weights.all(weight => weight > 0.0) { return plan }

  table = Table(pairs, doubted)
  for value, weight in weights {
    if weight > 0.0 { continue }
    plan.corrections[value] =
      corrections_of(table, value, fit_one(table, value, Sampling.of(plan), true))
  }

  plan
}
