// Works a report's figures out again from the final runs, by the textbook's formulas. It shares no
// code with the package, and mustn't, or one slip would be in both.

import sharpen { JointOutput, Output, Setup }
import ./common { TimedOut }
import ./recording { Asked, Mixture, Recording, corrected, is_close, mean, variance }

// One run's worth, if the final runs took from two to six different values.
fn least_error(recorded: Recording) -> F64 {
  var values = recorded.final.map(run => run.output.value).sorted()
  values.dedup()
  if values.size > 6 { return 0.0 }
  (values[values.size - 1] - values[0]) / F64(recorded.final.size)
}

// Checks the estimate and its standard error, and returns the textbook's standard error.
fn expect_textbook_answer(recorded: Recording) -> F64 {
  report = recorded.report
  plan = report.plan
  runs_in_one = if plan.is_mirrored { 2 } else { 1 }
  var by_stratum = Map<Int, List<F64>>()
  for observation in recorded.final.chunks(runs_in_one) {
    value = mean(observation.map(run => corrected(plan, run)))
    by_stratum.get_or_insert(recording.stratum(plan, observation), []).push(value)
  }

  strata = by_stratum.values()
  expect plan.slicing is none or strata.size * runs_in_one == plan.slicing?.slices
  expect is_close(report.estimate, mean(strata.map(values => mean(values))))

  spread = strata.sum(values => variance(values) / F64(values.size)).sqrt() / F64(strata.size)
  error = max(spread, least_error(recorded))
  expect is_close(report.standard_error, error)
  error
}

fn expect_textbook_figures(recorded: Recording) {
  error = expect_textbook_answer(recorded)
  plain_runs = variance(recorded.final.map(run => run.output.value)) / error.powi(2)
  runs_made = F64(recorded.pilot.size + recorded.final.size + recorded.report.retries)
  expect is_close(recorded.report.runs_saved + runs_made, plain_runs)
}

test "every kind of plan gives the textbook's figures" {
  var kinds = Set<(Bool, Bool, Int)>()
  for mixture in recording.every_mixture() {
    // The budget is odd, so a mirrored plan leaves a run unused, and that run isn't a cost.
    recorded = recording.record(mixture, 1001, 600, 2)
    expect_textbook_figures(recorded)

    plan = recorded.report.plan
    kinds.add((plan.is_mirrored, plan.slicing is not none, plan.corrections.size))
  }

  // Each combination came up, and where there were helpers, all four were used.
  expect kinds.size == 8 and kinds.all(kind => kind.2 is 0 | 4)
}

test "any mixture and budget gives the textbook's figures" (
  mixture: Mixture,
  extra_pilot_runs: u8,
  extra_final_runs: u8,
  seed: Int,
) {
  pilot_runs = 32 + Int(extra_pilot_runs)
  budget = pilot_runs + 8 + Int(extra_final_runs)
  expect_textbook_figures(recording.record(mixture, budget, pilot_runs, seed))
}

test "each of several values gets the textbook's figures, from one budget" (
  asked: [Asked; 4],
  count: u8,
  extra_pilot_runs: u8,
  extra_final_runs: u8,
  seed: Int,
) {
  pilot_runs = 32 + Int(extra_pilot_runs)
  budget = pilot_runs + 8 + Int(extra_final_runs)
  joint = recording.record_jointly(recording.some_of(asked, count), budget, pilot_runs, seed)
  for recorded in joint.values {
    expect budget - 1 <= recorded.pilot.size + recorded.final.size <= budget
    expect recorded.final.size == joint.report.final_runs
    expect_textbook_figures(recorded)
  }
}

test "retried runs give each value the textbook's figures, and its saving is less the retries" {
  mixtures = recording.every_mixture()
  asked = [mixtures[each(0..8)], mixtures[7]]
  helper_means = recording.helper_means
  setup = Setup {
    inputs: 4,
    budget: 1500,
    seed: 2,
    helper_means,
    pilot_runs: 600,
    retries_per_run: 2,
  }

  var calls = 0, seen = List<List<F64>>()
  report = sharpen.estimate_jointly(setup, [1.0, 0.0], u => {
    calls += 1
    if calls % 7 is 4 | 5 { fail TimedOut { call: calls } }
    seen.push(u)
    outputs = asked.map(own => own.output(u))
    JointOutput { values: outputs.map(output => output.value), helpers: outputs[0].helpers }
  })

  expect report.retries == calls - seen.size and report.retries == 428
  for value, own in asked {
    runs = seen.map(inputs => recording.Run { inputs, output: own.output(inputs) })
    expect_textbook_figures(Recording {
      report: recording.own_report(report, value),
      pilot: runs[..600],
      final: runs[600..],
    })
  }
}

// Each eighth of the input's range has a payout, but the edges between them are moved by up to 1%.
// The helper has them where they were, and averages 0.
fn record_tiers(payouts: [i8], shift: i8, setup: Setup) -> Recording {
  tiers = payouts.map(payout => F64(payout))
  recording.record_model(setup, u => {
    helper = tiers[(8.0 * u[0]).to_int_clamped(0, 7)] - mean(tiers)
    value = tiers[(8.0 * (u[0] - F64(shift) / 12_800.0)).to_int_clamped(0, 7)]
    Output { value, helpers: List.filled(setup.helper_means.size, helper) }
  })
}

type TierCount = Int where 1 <= it <= 8

test "any payout tiers give the textbook's figures, but never less error than one run" (
  drawn: [i8; 8],
  count: TierCount,
  shift: i8,
  has_helper: Bool,
  extra_pilot_runs: u8,
  extra_final_runs: u8,
  seed: Int,
) {
  pilot_runs = 32 + Int(extra_pilot_runs)
  budget = pilot_runs + 8 + Int(extra_final_runs)
  helper_means: List<F64> = if has_helper { [0.0] } else { [] }
  setup = Setup { inputs: 1, budget, seed, helper_means, pilot_runs }
  recorded = record_tiers(List.filled_by(8, at => drawn[at * count / 8]), shift, setup)
  if least_error(recorded) > 0.0 {
    expect_textbook_figures(recorded)
  } else {
    // The error may be all rounding, and then so are the runs saved.
    _ = expect_textbook_answer(recorded)
  }
}
