// Several values from the same runs, on models whose figures are known.

import sharpen { Figures, JointOutput, JointReport, Output, Setup, Slicing }
import ./common { Crashed, chance, share_price, shown }

const first_in_32 = Slicing { input: 0, slices: 32 }

fn usual(inputs: Size) -> Setup { Setup { inputs, budget: 10_000, seed: 1 } }

// An option's payoffs at three strikes, and whether the price ends over 100.
fn options(u: [F64]) -> JointOutput {
  price = share_price(u[0])
  payoffs = [90.0, 100.0, 110.0].map(strike => max(price - strike, 0.0))
  JointOutput { values: payoffs + [chance(price > 100.0)], helpers: [price] }
}

test "three payoffs and a chance come from one budget, each with its own corrections" {
  var calls = 0
  setup = Setup { ..usual(1), helper_means: [100.0] }
  report = sharpen.estimate_jointly(setup, [1.0, 1.0, 1.0, 1.0], u => {
    calls += 1
    options(u)
  })

  expect calls == 10_000 and report.pilot_runs == 1000 and report.final_runs == 9000
  expect report.is_mirrored and report.slicing == first_in_32
  expect report.values[..3].map(payoff => shown(payoff, 4))
    == ["13.5889 ± 0.0028", "7.9642 ± 0.0032", "4.2917 ± 0.0027"]
  expect shown(report.values[3], 5) == "0.45985 ± 0.00084"
  expect report.values.map(value => value.corrections.map(c => c.coefficient.to_fixed(4)).join(" "))
    == ["1.5668", "1.5684", "1.5648", ""]
}

test "a doubted helper corrects no value" {
  setup = Setup { ..usual(1), helper_means: [110.0] }
  report = sharpen.estimate_jointly(setup, [1.0, 1.0, each(1.0, 0.0)], u => {
    output = options(u)
    JointOutput { ..output, values: output.values[..3] }
  })

  expect report.doubted_helpers == [0] and report.values.all(value => value.corrections.is_empty())
}

// Mirroring makes the first value exact, and wastes half of the second's runs.
fn slope_and_saddle(weights: [F64], unit: F64) -> JointReport {
  sharpen.estimate_jointly(usual(2), weights, u => {
    JointOutput { values: [2.0 * u[0] + u[1], unit * (u[0] - 0.5) * (u[1] - 0.5)] }
  })
}

test "values that pull against each other get the plan that's best on average" {
  report = slope_and_saddle([1.0, 1.0], 1.0)
  expect not report.is_mirrored and report.slicing == first_in_32
  expect shown(report.values[0], 4) == "1.5067 ± 0.0030"
  expect shown(report.values[1], 5) == "-0.00023 ± 0.00087"

  // The trial of mirroring shows the pull.
  [slope, saddle] = report.trials[2].own_variances else panic("there are two values")
  expect report.trials[2].plan.is_mirrored and slope < 1e-9 and saddle.is_near(2.0, 0.01)
}

test "only the weights' ratios matter" {
  weight = each(1e308, 5e-324, 0.1)
  expect slope_and_saddle([weight, weight], 1.0) == slope_and_saddle([1.0, 1.0], 1.0)
}

test "a value's unit doesn't matter" {
  unit = each(1e9, 1e-200, 1e200)
  (before, after) = (slope_and_saddle([1.0, 1.0], 1.0), slope_and_saddle([1.0, 1.0], unit))
  expect not after.is_mirrored and after.slicing == first_in_32
  expect after.values[0] == before.values[0]
  expect (after.values[1].estimate / unit).is_near(before.values[1].estimate, 1e-15)
  expect (after.values[1].standard_error / unit).is_near(before.values[1].standard_error, 1e-15)
  expect after.values[1].runs_saved.is_near(before.values[1].runs_saved, 1e-6)
}

test "a light value may do worse than with plain runs, and its saving shows it" {
  report = slope_and_saddle([9.0, 1.0], 1.0)
  expect report.is_mirrored and report.slicing is none
  expect shown(report.values[0], 12) == "1.500000000000 ± 0.000000000000"
  expect shown(report.values[1], 5) == "-0.00061 ± 0.00125"
  expect -5501.0 < report.values[1].runs_saved < -5500.0
}

fn curve_and_square(weights: [F64], curve: fn(F64) -> F64) -> JointReport {
  sharpen.estimate_jointly(Setup { ..usual(2), helper_means: [1.0 / 3.0] }, weights, u => {
    JointOutput { values: [curve(u[0]), u[1] * u[1]], helpers: [u[1] * u[1]] }
  })
}

test "a value of weight 0 gets a helper that no other value uses" {
  report = curve_and_square([1.0, each(0.0, -0.0)], x => x.exp())
  expect report.is_mirrored and report.slicing == first_in_32
  expect shown(report.values[0], 6) == "1.718268 ± 0.000066"
  expect report.values[1].corrections.map(correction => correction.helper) == [0]
  expect report.values[1].estimate.is_near(1.0 / 3.0, 1e-12)

  alone = sharpen.estimate(Setup { ..usual(2), helper_means: [1.0 / 3.0] }, u => {
    Output { value: u[0].exp(), helpers: [u[1] * u[1]] }
  })

  expect report.values[0] == Figures {
    estimate: alone.estimate,
    standard_error: alone.standard_error,
    runs_saved: alone.runs_saved,
    corrections: [],
  }
}

test "a value of weight 0 gets its helper in plain runs, if no weighted value varied" {
  report = curve_and_square([1.0, 0.0], _ => 3.0)
  expect not report.is_mirrored and report.slicing is none
  expect report.values[0].corrections.is_empty()
    and report.values[1].estimate.is_near(1.0 / 3.0, 1e-12)
}

fn slope_and_constant(weights: [F64]) -> JointReport {
  setup = Setup { ..usual(1), budget: 1000 }
  sharpen.estimate_jointly(setup, weights, u => JointOutput { values: [u[0], 3.0] })
}

test "a value that never varied has no say" {
  report = slope_and_constant([1.0, each(1.0, 1e308)])
  expect report.is_mirrored and report.slicing is none
  expect report.values[0].estimate == 0.5 and report.values[0].standard_error == 0.0
  expect report.values[1]
    == Figures { estimate: 3.0, standard_error: 0.0, runs_saved: -100.0, corrections: [] }
}

test "the runs are plain if no weighted value varied" {
  report = slope_and_constant([0.0, 1.0])
  expect not report.is_mirrored and report.slicing is none
  expect report.trials.all(trial => trial.relative_variance.is_finite())
}

test "each value's least error goes by its own runs" {
  report = sharpen.estimate_jointly(
    Setup { inputs: 1, budget: 100, seed: 3 },
    [1.0, 1.0, 0.0],
    u => {
      tier = if u[0] < 0.26 { 20.0 } else if u[0] < 0.51 { 10.0 } else { 0.0 }
      JointOutput { values: [chance(u[0] < 0.26), tier, u[0]] }
    },
  )

  expect not report.is_mirrored and report.slicing?.slices == 4
  expect report.values[0].estimate == 0.25 and report.values[0].standard_error == 1.0 / 68.0
  expect report.values[1].estimate == 7.5 and report.values[1].standard_error == 20.0 / 68.0
  expect shown(report.values[2], 4) == "0.5230 ± 0.0089"
}

test "bad weights are refused before any run" {
  (weights, problem): (List<F64>, sharpen.JointProblem) = each(
    ([], :no_weight),
    ([0.0, 0.0], :no_weight),
    ([1.0, -1.0], :bad_weight(1)),
    ([1.0, F64.nan()], :bad_weight(1)),
    ([1.0, F64.infinity()], :bad_weight(1)),
  )

  _ = sharpen.estimate_jointly(
    usual(1),
    weights,
    _ => panic("the model ran"),
  ) catch sharpen.JointProblem(found) {
    expect found == problem
    return
  }

  panic("the weights were accepted")
}

test "a run with the wrong number of values ends the call, wherever it comes" {
  (bad_run, found) = (each(1, 2, 1001, 10_000), each(0, 2, 4))
  var calls = 0
  expect sharpen.estimate_jointly(usual(1), [1.0, 1.0, 1.0], u => {
    calls += 1
    JointOutput { values: List.filled(if calls == bad_run { found } else { 3 }, u[0]) }
  }) fails :wrong_value_count(expected: 3, found: (found))

  expect calls == bad_run
}

test "a value that isn't finite ends the call, even at weight 0" {
  (bad_run, bad) = (each(1, 5000), each(F64.nan(), F64.infinity()))
  var calls = 0
  expect sharpen.estimate_jointly(usual(1), [1.0, 0.0], u => {
    calls += 1
    JointOutput { values: [u[0], if calls == bad_run { bad } else { 1.0 }] }
  }) fails :output_not_finite(_)

  expect calls == bad_run
}

test "an overflow ends the call, even at weight 0" {
  expect sharpen.estimate_jointly(usual(2), [1.0, 0.0], u => {
    saddle = (u[0] - 0.5) * (u[1] - 0.5)
    JointOutput { values: [saddle, saddle.sign() * F64.max_value()] }
  }) fails :overflow
}

test "the other failures are as for one value" {
  expect sharpen.estimate_jointly(
    Setup { ..usual(1), budget: 39 },
    [1.0],
    options,
  ) fails :budget_too_small(32, 8)
  expect sharpen.estimate_jointly(
    usual(1),
    [1.0, 1.0, 1.0, 1.0],
    options,
  ) fails :wrong_helper_count(expected: 0, found: 1)
  expect sharpen.estimate_jointly(usual(1), [1.0], _ => fail Crashed {}) fails Crashed {}
}

// This lists all the failures of `estimate`, so it stops building if one is added.
fn advice(problem: sharpen.Problem) -> Text {
  match problem {
    :budget_too_small(_, _) | :pilot_too_small(_) | :helper_mean_not_finite(_) => "mend the setup"
    :wrong_helper_count(_, _) | :output_not_finite(_) | :overflow => "mend the model"
  }
}

test "a program that asks for one value has no new failure to handle" {
  _ = sharpen.estimate(Setup { ..usual(1), budget: 0 }, u => Output { value: u[0] }) catch problem {
    expect advice(problem) == "mend the setup"
    return
  }

  panic("the budget was accepted")
}

test "bad weights are refused first, then the pilot, then the budget, and then a helper's mean" {
  setup = Setup { ..usual(1), budget: 39, helper_means: [F64.nan()], pilot_runs: 31 }
  expect ask_without_runs(setup, [1.0, -1.0]) fails :bad_weight(1)
  expect ask_without_runs(setup, [1.0, 1.0]) fails :pilot_too_small(32)

  with_pilot = Setup { ..setup, pilot_runs: 32 }
  expect ask_without_runs(with_pilot, [1.0, 1.0]) fails :budget_too_small(32, 8)

  with_budget = Setup { ..with_pilot, budget: 40 }
  expect ask_without_runs(with_budget, [1.0, 1.0]) fails :helper_mean_not_finite(0)
}

fn ask_without_runs(setup: Setup, weights: [F64]) -> JointReport {
  sharpen.estimate_jointly(setup, weights, _ => panic("the model ran"))
}

test "a run is refused for its number of values first, and then for its number of helpers" {
  var calls = 0
  expect ask_for_two([F64.nan()], edit calls) fails :wrong_value_count(expected: 2, found: 1)
  expect calls == 1

  calls = 0
  expect ask_for_two([F64.nan(), 1.0], edit calls) fails :wrong_helper_count(expected: 1, found: 0)
  expect calls == 1
}

// Asks for two values and a helper, of a model that returns these values and no helper.
fn ask_for_two(values: [F64], edit calls: Int) -> JointReport {
  sharpen.estimate_jointly(
    Setup { ..usual(1), budget: 100, helper_means: [0.5] },
    [1.0, 1.0],
    _ => {
      calls += 1
      JointOutput { values }
    },
  )
}
