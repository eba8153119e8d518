// Works a report's figures out again from the final runs, by the textbook's formulas. It shares no
// code with the package, and mustn't, or one slip would be in both.

import ./recording { Recording, Weights, corrected, is_close, mean, variance }

fn expect_textbook_figures(recorded: Recording) {
  report = recorded.report
  plan = report.plan
  runs_in_one = if plan.is_mirrored { 2 } else { 1 }
  var by_stratum = Map<Int, List<F64>>()
  for observation in recorded.final.chunks(runs_in_one) {
    value = mean(observation.map(run => corrected(plan, run)))
    by_stratum.get_or_insert(recording.stratum(plan, observation), []).push(value)
  }

  strata = by_stratum.values()
  expect plan.slicing is none or strata.size * runs_in_one == plan.slicing?.slices
  expect is_close(report.estimate, mean(strata.map(values => mean(values))))

  error = strata.sum(values => variance(values) / F64(values.size)).sqrt() / F64(strata.size)
  expect is_close(report.standard_error, error)

  plain_runs = variance(recorded.final.map(run => run.output.value)) / error.powi(2)
  expect is_close(report.runs_saved + F64(recorded.pilot.size + recorded.final.size), plain_runs)
}

test "every kind of plan gives the textbook's figures" {
  var kinds = Set<(Bool, Bool, Int)>()
  for weights in recording.every_mixture() {
    // The budget is odd, so a mirrored plan leaves a run unused, and that run isn't a cost.
    recorded = recording.record(weights, 1001, 600, 2)
    expect_textbook_figures(recorded)

    plan = recorded.report.plan
    kinds.add((plan.is_mirrored, plan.slicing is not none, plan.corrections.size))
  }

  // Each combination came up, and where there were helpers, all four were used.
  expect kinds.size == 8 and kinds.all(kind => kind.2 is 0 | 4)
}

test "any mixture and budget gives the textbook's figures" (
  weights: Weights,
  extra_pilot_runs: u8,
  extra_final_runs: u8,
  seed: Int,
) {
  pilot_runs = 32 + Int(extra_pilot_runs)
  budget = pilot_runs + 8 + Int(extra_final_runs)
  expect_textbook_figures(recording.record(weights, budget, pilot_runs, seed))
}
