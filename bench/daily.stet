// Estimates an option's payoffs on evenly spaced days of a year, for test/weights.py to time. Each
// day has an input, and the helpers are the prices on evenly spaced days.

import sharpen { JointOutput, Setup }

fn daily_prices(inputs: [F64]) -> List<F64> {
  spread = 0.2 / F64(inputs.size).sqrt()
  var price = 100.0, prices = List<F64>()
  for input in inputs {
    price *= (spread * sharpen.normal(input) - spread * spread / 2.0).exp()
    prices.push(price)
  }

  prices
}

fn spaced(prices: [F64], count: Int) -> List<F64> {
  List.filled_by(count, at => prices[((at + 1) * prices.size - 1) / count])
}

fn main() {
  arguments = Env.args()
  [days, values, helpers, budget] = arguments[1..].filter_map(argument => argument.to_int()) else {
    panic("usage: daily all|last DAYS VALUES HELPERS BUDGET")
  }

  weights =
    List.filled_by(values, at => if arguments[0] == "all" or at == values - 1 { 1.0 } else { 0.0 })
  setup = Setup { inputs: days, budget, seed: 1, helper_means: List.filled(helpers, 100.0) }
  report = sharpen.estimate_jointly(setup, weights, inputs => {
    prices = daily_prices(inputs)
    JointOutput {
      values: spaced(prices, values).map(price => max(price - 100.0, 0.0)),
      helpers: spaced(prices, helpers),
    }
  })

  Console.print("mirrored: {report.is_mirrored}, sliced: {report.slicing is not none}")
  for value in [report.values[0], report.values[values - 1]] {
    Console.print("{value.estimate.to_fixed(4)} ± {value.standard_error.to_fixed(4)}")
  }
}
