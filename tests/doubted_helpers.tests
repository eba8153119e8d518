// A helper whose stated mean the pilot contradicts mustn't correct the estimate.

import sharpen { Correction, Output, Plan, Report, Setup, Trial }
import ./common { share_price, shown }
import ./recording { Mixture }

// This is README.md's example, with a copy of the price as a helper for each of these means.
fn option(helper_means: [F64]) -> Report {
  sharpen.estimate(Setup { inputs: 1, budget: 10_000, seed: 1, helper_means }, u => {
    price = share_price(u[0])
    Output { value: max(price - 100.0, 0.0), helpers: List.filled(helper_means.size, price) }
  })
}

test "a mistyped mean is as good as no helper" {
  report = option([110.0])
  unhelped = option([])
  expect report.doubted_helpers == [0]
  expect report.estimate == unhelped.estimate and report.standard_error == unhelped.standard_error
  expect report.plan == unhelped.plan
  expect report.trials.all(trial => trial.plan.corrections.is_empty())
}

test "a right mean isn't doubted" {
  report = option([100.0])
  expect report.doubted_helpers.is_empty()
  expect shown(report, 3) == "7.964 ± 0.003" and report.runs_saved.to_fixed(0) == "16117212"
}

test "a small slip gets through" {
  report = option([100.1])
  expect report.doubted_helpers.is_empty() and report.estimate.to_fixed(3) == "8.121"
}

fn one_day_option(mean: F64, seed: Int) -> Report {
  sharpen.estimate(Setup { inputs: 1, budget: 10_000, seed, helper_means: [mean] }, u => {
    price = 100.0 * (0.01 * sharpen.normal(u[0]) - 0.00005).exp()
    Output { value: max(price - 100.0, 0.0), helpers: [price] }
  })
}

test "a slip of 0.02% doubles a one-day option's estimate" {
  (mean, answer) = each((100.0, "0.3989 ± 0.0002"), (100.02, "0.8036 ± 0.0002"))
  report = one_day_option(mean, 1)
  expect shown(report, 4) == answer
  expect report.doubted_helpers.is_empty()
  expect report.plan.corrections.map(correction => correction.coefficient.to_fixed(3)) == ["20.235"]
}

test "any slip that gets through moves the estimate by itself times the coefficient" (
  thousandths: i8,
  seed: Int,
) {
  slip = F64(thousandths) / 1000.0
  (right, wrong) = (one_day_option(100.0, seed), one_day_option(100.0 + slip, seed))
  expect wrong.doubted_helpers.is_empty() and wrong.plan == right.plan

  coefficient = right.plan.corrections.sum(correction => correction.coefficient)
  expect (wrong.estimate - right.estimate).is_near(slip * coefficient, 1e-9)
  expect wrong.standard_error.is_near(right.standard_error, 1e-9)
}

test "a helper with the right mean is used in place of a copy with a wrong one" {
  report = option([110.0, 100.0])
  expect report.doubted_helpers == [0] and shown(report, 3) == "7.964 ± 0.003"
  expect report.plan.corrections.map(correction => correction.helper) == [1]
}

test "a right mean that rests on an outcome that the runs never see isn't used" {
  report = sharpen.estimate(Setup { inputs: 2, budget: 1000, seed: 1, helper_means: [1.25] }, u => {
    value = u[0] / 2.0
    Output { value, helpers: [value + if u[1] < 0.000001 { 1_000_000.0 } else { 0.0 }] }
  })

  expect report.doubted_helpers == [0] and report.estimate.is_near(0.25, 1e-12)
}

test "a helper that never varies isn't doubted, whatever its mean" {
  setup = Setup { inputs: 1, budget: 1000, seed: 1, helper_means: [9.0] }
  report = sharpen.estimate(setup, _ => Output { value: 3.0, helpers: [7.0] })
  expect report.estimate == 3.0 and report.standard_error == 0.0 and report.runs_saved == -100.0
  expect report.doubted_helpers.is_empty()
}

test "a doubted helper's outputs still have to be finite" {
  var calls = 0
  expect sharpen.estimate(Setup { inputs: 1, budget: 100, seed: 1, helper_means: [9.0] }, u => {
    calls += 1
    Output { value: u[0], helpers: [if calls == 100 { F64.nan() } else { u[0] }] }
  }) fails :output_not_finite(_)
}

// The same plan, for a model whose helpers are at these positions.
fn renumbered(plan: Plan, positions: [Int]) -> Plan {
  corrections = plan.corrections.map(c => Correction { ..c, helper: positions[c.helper] })
  Plan { ..plan, corrections }
}

test "the report is that of the same model without the helpers that the pilot contradicts" (
  mixture: Mixture,
  slips: [i8; 4],
  extra_pilot_runs: u8,
  seed: Int,
) {
  // Each helper is doubted for some of these slips, and not for others.
  helper_means = List.filled_by(4, at => recording.helper_means[at] + F64(slips[at]) / 200.0)
  pilot_runs = 32 + Int(extra_pilot_runs)
  setup = Setup { inputs: 4, budget: 400, seed, helper_means, pilot_runs }
  recorded = recording.record_model(setup, inputs => mixture.output(inputs))
  doubted = recording.doubted(recorded.pilot, helper_means)
  kept = [0, 1, 2, 3].filter(helper => not doubted.has(helper))
  kept_means = kept.map(at => helper_means[at])
  without = sharpen.estimate(Setup { ..setup, helper_means: kept_means }, inputs => {
    output = mixture.output(inputs)
    Output { ..output, helpers: kept.map(at => output.helpers[at]) }
  })

  plan = renumbered(without.plan, kept)
  trials = without.trials.map(trial => Trial { ..trial, plan: renumbered(trial.plan, kept) })
  expect recorded.report == Report { ..without, plan, trials, doubted_helpers: doubted }
  expect recorded.final.size == without.final_runs
}

// `10^power` is the helper's unit. The smallest are subnormal, and with the largest, two of its
// values can be too far apart to subtract.
type Power = Int where -310 <= it <= 308

test "no stated mean, in any unit, moves the estimate by much of the value's spread" (
  stated: F64,
  power: Power,
  seed: Int,
) {
  if not stated.is_finite() { return }

  // The value averages 0, and its standard deviation is a third of its unit.
  unit = 10.0.pow(F64(power))
  value_unit = min(unit, 1e300)
  mean = each(stated, stated.sin_full_range() * unit)
  setup = Setup { inputs: 2, budget: 4000, seed, helper_means: [mean], pilot_runs: 2000 }
  report = sharpen.estimate(setup, u => {
    saddle = 4.0 * (u[0] - 0.5) * (u[1] - 0.5)
    Output { value: value_unit * saddle, helpers: [unit * saddle] }
  })

  // A slip of about 0.05 can get through, and the pilot's own average is off by about 0.01.
  expect (report.estimate / value_unit).abs() < 0.12
}
