// Corrects the final runs by how far their helpers fell from their known means.

must only panic explicitly

import ./model { Run, Shape }
import ./plan { Correction, JointPlan }

pub fn can_correct(corrections: [Correction], shape: Shape) -> Bool {
  corrections.all(correction => correction.helper < shape.helper_means.size)
}

// Takes each value's own corrections from it. The first is set by its name, because setting it by
// its position would keep the run out of the processor's registers.
pub fn subtract_corrections(take output: Run, plan: JointPlan, shape: Shape) -> Run {
  require output.has_shape(plan.corrections.size, shape.helper_means.size)
  require plan.corrections.all(own => can_correct(own, shape))
  claim result.value_count() == plan.corrections.size
  claim every value, own in plan.corrections {
    identical(
      result.value(value),
      less_all(own, (old output).value(value), (old output).helpers, shape.helper_means),
    )
  }

  output.first_value = subtract(plan.corrections[0], output.first_value, output.helpers, shape)
  for at in 0..output.other_values.size {
    output.other_values[at] =
      subtract(plan.corrections[at + 1], output.other_values[at], output.helpers, shape)
  }

  output
}

fn subtract(corrections: [Correction], value: F64, helpers: [F64], shape: Shape) -> F64 {
  require helpers.size == shape.helper_means.size and can_correct(corrections, shape)
  claim identical(result, less_all(corrections, value, helpers, shape.helper_means))

  var left = value
  for correction in corrections {
    surplus = helpers[correction.helper] - shape.helper_means[correction.helper]
    left -= correction.coefficient * surplus
  }

  left
}

// The value, less each of the corrections.
spec fn less_all(corrections: [Correction], value: F64, helpers: [F64], means: [F64]) -> F64 {
  Correction { helper, coefficient } = corrections.last() else return value
  surplus = (helpers.get(helper) else F64.nan()) - (means.get(helper) else F64.nan())
  less_all(corrections[..corrections.size - 1], value, helpers, means) - coefficient * surplus
}

// About how far the corrections move the estimate because the helpers and their means are rounded.
// That can be the same in every observation, so their spread doesn't show it, and more runs don't
// shrink it.
pub fn rounding_error(corrections: [Correction], shape: Shape) -> F64 {
  require can_correct(corrections, shape)

  var error = 0.0
  for correction in corrections {
    last_digit = shape.helper_means[correction.helper] * F64.epsilon() / 2.0
    error = error.hypot(correction.coefficient * last_digit)
  }

  error
}
