// Estimates the penalty that a builder can expect to pay for finishing late.

import sharpen { Output, Setup }

const deadline_days = 100.0
const penalty_per_day = 500.0

// A job's duration is log-normal: usually near `typical_days`, and now and then much longer.
type Job { name: Text, typical_days: F64, spread: F64 }

const jobs: List<Job> = [
  Job { name: "permit", typical_days: 30.0, spread: 0.5 },
  Job { name: "walls", typical_days: 45.0, spread: 0.2 },
  Job { name: "wiring", typical_days: 20.0, spread: 0.3 },
  Job { name: "plumbing", typical_days: 20.0, spread: 0.3 },
]

fn Job.days(self, input: F64) -> F64 { @typical_days * (@spread * sharpen.normal(input)).exp() }
fn Job.mean_days(self) -> F64 { @typical_days * (@spread * @spread / 2.0).exp() }

// The penalty's average has no formula, but each job's does, so the durations are the helpers.
fn build_house(inputs: [F64]) -> Output {
  days = List.filled_by(jobs.size, at => jobs[at].days(inputs[at]))

  // The wiring and the plumbing go on at the same time.
  total = days[0] + days[1] + max(days[2], days[3])
  Output { value: penalty_per_day * max(total - deadline_days, 0.0), helpers: days }
}

fn main() {
  helper_means = jobs.map(job => job.mean_days())
  setup = Setup { inputs: jobs.size, budget: 100_000, seed: 1, helper_means }
  report = sharpen.estimate(setup, build_house)

  Console.print("Expected penalty: ${report.estimate.to_fixed(0)}")
  Console.print("Standard error:   ${report.standard_error.to_fixed(0)}")
  Console.print("Runs made:        {report.pilot_runs} in the pilot, and {report.final_runs} more")
  Console.print("Plain runs saved: about {report.runs_saved.to_fixed(0)}")
  Console.print("\nThe pilot's variances, where plain runs have 1:")
  for trial in report.trials {
    mark = if trial.plan == report.plan { " (chosen)" } else { "" }
    Console.print("{trial.relative_variance.to_fixed(3)}  {describe(trial.plan)}{mark}")
  }
}

fn describe(plan: sharpen.Plan) -> Text {
  var parts = List<Text>()
  if plan.is_mirrored { parts.push("mirrored") }
  if plan.slicing is some(slicing) { parts.push("sliced by {jobs[slicing.input].name}") }
  if not plan.corrections.is_empty() {
    parts.push(plan.corrections.size.with_noun("helper", "helpers"))
  }

  if parts.is_empty() { "plain" } else { parts.join(", ") }
}
