// Repeats estimates whose true averages are known, to see that the reports tell the truth.

import math { pi }
import sharpen { JointOutput, Output, Plan, Report, Setup }
import ./common { TimedOut, product }
import ./recording

const repeats = 400
const budget = 2000

// A model whose mean and variance are worked out by hand.
data Case { model: fn([F64]) -> Output, helper_means: List<F64> = [], mean: F64, variance: F64 }

fn saddle(u: [F64]) -> Output { Output { value: (u[0] - 0.5) * (u[1] - 0.5) } }
fn valley(u: [F64]) -> Output { Output { value: (u[0] - 0.5).abs() + saddle(u).value } }

fn quarter_circle(u: [F64]) -> Output {
  square = u[0] * u[0] + u[1] * u[1]
  Output { value: if square < 1.0 { 1.0 } else { 0.0 }, helpers: [square] }
}

// The terms are uncorrelated. Each technique removes a part, and only `rest` is left.
fn all_three(u: [F64]) -> Output {
  z = u.map(input => sharpen.normal(input))
  twist = z[1] * z[2]
  rest = 0.3 * z[0] * z[2]
  Output { value: z[1] + z[2] + 12.0 * (u[0] - 0.5).abs() + 3.0 * twist + rest, helpers: [twist] }
}

// Checks the errors against the standard errors, and returns the plans that were chosen.
fn expect_honest(case: Case) -> List<Plan> {
  reports = List.filled_by(repeats, seed => {
    sharpen.estimate(Setup { inputs: 3, budget, seed, helper_means: case.helper_means }, case.model)
  })

  expect_honest_reports(case, reports)
  reports.map(report => report.plan)
}

fn expect_honest_reports(case: Case, reports: [Report]) {
  // Each tolerance is about 3.5 standard deviations of what it measures.
  errors = reports.map(report => report.estimate - case.mean)
  squared_errors = errors.sum(error => error * error)
  expect errors.sum().abs() < 3.5 * squared_errors.sqrt()
  expect (squared_errors / reports.sum(report => report.standard_error.powi(2))).is_near(1.0, 0.25)

  covered =
    reports.count(report => report.estimate.is_near(case.mean, 1.96 * report.standard_error))
  expect (F64(covered) / F64(repeats)).is_near(0.95, 0.04)

  // That many plain runs would really have had about the same error.
  plain_squared_errors = reports.sum(report => case.variance / (F64(budget) + report.runs_saved))
  expect (squared_errors / plain_squared_errors).is_near(1.0, 0.25)
}

fn usually(plans: [Plan], holds: fn(Plan) -> Bool) -> Bool { plans.count(holds) > repeats * 3 / 4 }

test "reports are honest when nothing pays off" {
  plans = expect_honest(Case { model: saddle, mean: 0.0, variance: 1.0 / 144.0 })
  expect usually(plans, plan => plan == Plan {})
}

test "reports are honest with mirrored pairs" {
  plans = expect_honest(Case { model: product, mean: 0.25, variance: 7.0 / 144.0 })
  expect usually(plans, plan => plan.is_mirrored)
}

test "reports are honest with slices" {
  plans = expect_honest(Case { model: valley, mean: 0.25, variance: 1.0 / 48.0 + 1.0 / 144.0 })
  expect usually(plans, plan => plan.slicing?.input == 0 and not plan.is_mirrored)
}

test "reports are honest with a helper" {
  mean = pi / 4.0
  variance = mean * (1.0 - mean)
  plans = expect_honest(Case { model: quarter_circle, helper_means: [2.0 / 3.0], mean, variance })
  expect usually(plans, plan => plan.corrections.size == 1)
}

test "reports are honest with all three, where mirroring alone would be worse" {
  variance = 2.0 + 3.0 + 9.0 + 0.09
  plans = expect_honest(Case { model: all_three, helper_means: [0.0], mean: 3.0, variance })
  expect usually(plans, plan => {
    plan.is_mirrored and plan.slicing?.input == 0 and plan.corrections.size == 1
  })
}

test "reports are honest when it's the runs with the largest values that need a retry" {
  case = each(
    Case { model: product, mean: 0.25, variance: 7.0 / 144.0 },
    Case { model: saddle, mean: 0.0, variance: 1.0 / 144.0 },
  )
  reports = List.filled_by(repeats, seed => {
    var calls = 0, has_failed = false
    sharpen.estimate(Setup { inputs: 3, budget, seed, retries_per_run: 1 }, u => {
      calls += 1
      has_failed = not has_failed and u[0] > 0.7 and u[1] > 0.7
      if has_failed { fail TimedOut { call: calls } }
      case.model(u)
    })
  })

  expect reports.all(report => report.retries > 100)
  expect_honest_reports(case, reports)
}

test "each of several values is honest, whichever of them the plan suits" {
  circle = pi / 4.0
  cases = [
    Case { model: product, mean: 0.25, variance: 7.0 / 144.0 },
    Case { model: saddle, mean: 0.0, variance: 1.0 / 144.0 },
    Case { model: valley, mean: 0.25, variance: 1.0 / 48.0 + 1.0 / 144.0 },
    Case { model: quarter_circle, mean: circle, variance: circle * (1.0 - circle) },
  ]
  (weights, is_mirrored) = each(
    ([1.0, 0.0, 0.0, 0.0], true),
    ([0.0, 1.0, 0.0, 0.0], false),
    ([1.0, 1.0, 1.0, 1.0], false),
    ([20.0, 1.0, 1.0, 1.0], true),
  )
  reports = List.filled_by(repeats, seed => {
    sharpen.estimate_jointly(
      Setup { inputs: 3, budget, seed, helper_means: [1.0 / 12.0] },
      weights,
      u => {
        JointOutput {
          values: cases.map(case => case.model(u).value),
          helpers: [(u[0] - 0.5).powi(2)],
        }
      },
    )
  })

  expect reports.count(report => report.is_mirrored == is_mirrored) > repeats * 3 / 4
  for at, case in cases {
    expect_honest_reports(case, reports.map(report => recording.own_report(report, at)))
  }
}

// README.md warns of this.
test "at the least budget, a long tail's standard error is often far too small" {
  reports = List.filled_by(1000, seed => {
    sharpen.estimate(Setup { inputs: 1, budget: 40, seed }, u => Output { value: -u[0].ln() })
  })

  expect reports.count(report => (report.estimate - 1.0).abs() > 5.0 * report.standard_error) == 162
}
