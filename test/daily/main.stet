// Estimates an option's payoff at the end of each day of a year, for test/weights.py to time.

import sharpen { JointOutput, Setup }

const days = 365

fn payoffs(inputs: [F64]) -> JointOutput {
  spread = 0.2 / F64(days).sqrt()
  var price = 100.0, values = List<F64>()
  for input in inputs {
    price *= (spread * sharpen.normal(input) - spread * spread / 2.0).exp()
    values.push(max(price - 100.0, 0.0))
  }

  JointOutput { values }
}

fn main() {
  [weighted] = Env.args() else panic("say whether all or just the last are weighted")
  weights =
    List.filled_by(days, day => if weighted == "all" or day == days - 1 { 1.0 } else { 0.0 })
  report =
    sharpen.estimate_jointly(Setup { inputs: days, budget: 100_000, seed: 1 }, weights, payoffs)
  Console.print("mirrored: {report.is_mirrored}, sliced: {report.slicing is not none}")
  for value in [report.values[0], report.values[days - 1]] {
    Console.print("{value.estimate.to_fixed(4)} ± {value.standard_error.to_fixed(4)}")
  }
}
