// Calls the user's model, and checks what it returns.

import ./problem { Problem }

// What one run of a model returns.
pub data Output {
  // The quantity whose average is wanted.
  value: F64,
}

// Every run has to go through here, because the claims about the budget count this function's
// calls. A bad output ends the estimate, since skipping it would bias the average.
pub fn evaluate<E>(inputs: [F64], simulate: fn([F64]) -> Output fails E) -> Output {
  output = simulate(inputs)
  if not output.value.is_finite() { fail Problem.output_not_finite(inputs) }
  output
}

// The one observation that a mirrored pair makes. Halving first keeps the sum from overflowing.
pub fn average(first: Output, second: Output) -> Output {
  Output { value: first.value / 2.0 + second.value / 2.0 }
}
