// Prices two options from the same runs. README.md shows this example.

import sharpen { JointOutput, Setup }

// The payoffs at strikes of 90 and 110, and how much more the first is worth.
fn payoffs(inputs: [F64]) -> JointOutput {
  price = 100.0 * (0.2 * sharpen.normal(inputs[0]) - 0.02).exp()
  (low, high) = (max(price - 90.0, 0.0), max(price - 110.0, 0.0))
  JointOutput { values: [low, high, low - high], helpers: [price] }
}

fn main() {
  setup = Setup { inputs: 1, budget: 10_000, seed: 1, helper_means: [100.0] }
  report = sharpen.estimate_jointly(setup, [1.0, 1.0, 0.0], payoffs)
  for value in report.values {
    Console.print("{value.estimate.to_fixed(4)} ± {value.standard_error.to_fixed(4)}")
  }
}
