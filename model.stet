// Calls the user's model, and checks what it returns.

must only panic explicitly

import ./problem { Problem }

// What one run of a model returns.
pub data Output {
  // The quantity whose average is wanted.
  value: F64,
  // Quantities from the same run whose true averages are known, in the order of `helper_means`.
  helpers: List<F64> = [],
}

// What a model takes and returns.
pub data Shape { inputs: Size, helper_means: List<F64> }

// Every run has to go through here, because the claims about the budget count this function's
// calls. A bad output ends the estimate, since skipping it would bias the average.
pub fn evaluate<E>(shape: Shape, inputs: [F64], simulate: fn([F64]) -> Output fails E) -> Output {
  claim if succeeds {
    result.value.is_finite()
      and result.helpers.size == shape.helper_means.size
      and every helper in result.helpers { helper.is_finite() }
  }

  output = simulate(inputs)
  if output.helpers.size != shape.helper_means.size {
    fail Problem.wrong_helper_count(expected: shape.helper_means.size, found: output.helpers.size)
  }

  if not (output.value.is_finite() and output.helpers.all(helper => helper.is_finite())) {
    fail Problem.output_not_finite(inputs)
  }

  output
}

// Whether the value and every helper are halfway between those of two runs.
pub spec fn Output.is_between(self, first: Output, second: Output) -> Bool {
  identical(@value, first.value / 2.0 + second.value / 2.0)
    and @helpers.size == first.helpers.size
    and @helpers.size == second.helpers.size
    and every at, helper in @helpers {
      identical(helper, first.helpers[at] / 2.0 + second.helpers[at] / 2.0)
    }
}

// The one observation that a mirrored pair makes. Halving first keeps the sum from overflowing.
pub fn average(take first: Output, second: Output) -> Output {
  require first.helpers.size == second.helpers.size
  claim result.is_between(old first, second)

  first.value = first.value / 2.0 + second.value / 2.0
  for at, other in second.helpers { first.helpers[at] = first.helpers[at] / 2.0 + other / 2.0 }
  first
}
