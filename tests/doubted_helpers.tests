// A helper whose stated mean the pilot contradicts mustn't correct the estimate.

import sharpen { Output, Report, Setup }

// This is README.md's example, with a copy of the price as a helper for each of these means.
fn option(helper_means: [F64]) -> Report {
  sharpen.estimate(Setup { inputs: 1, budget: 10_000, seed: 1, helper_means }, u => {
    price = 100.0 * (0.2 * sharpen.normal(u[0]) - 0.02).exp()
    Output { value: max(price - 100.0, 0.0), helpers: List.filled(helper_means.size, price) }
  })
}

fn figures(report: Report) -> Text {
  "{report.estimate.to_fixed(3)} ± {report.standard_error.to_fixed(3)}"
}

test "a mistyped mean is as good as no helper" {
  report = option([110.0])
  unhelped = option([])
  expect report.estimate == unhelped.estimate and report.standard_error == unhelped.standard_error
  expect report.plan == unhelped.plan
  expect report.trials.all(trial => trial.plan.corrections.is_empty())
}

test "a helper with the right mean is used in place of a copy with a wrong one" {
  report = option([110.0, 100.0])
  expect figures(report) == "7.964 ± 0.003"
  expect report.plan.corrections.map(correction => correction.helper) == [1]
}

test "a right mean that rests on an outcome that the runs never see isn't used" {
  report = sharpen.estimate(Setup { inputs: 2, budget: 1000, seed: 1, helper_means: [1.25] }, u => {
    value = u[0] / 2.0
    Output { value, helpers: [value + if u[1] < 0.000001 { 1_000_000.0 } else { 0.0 }] }
  })

  expect report.estimate.is_near(0.25, 1e-12)
}
