// Helpers that are much alike get huge coefficients that nearly cancel, and a score that's worked
// out from sums of squares can then be lost in rounding. These tests correct the runs one by one
// instead, which loses half as many digits.

import sharpen { Output, Plan, Setup }
import ./recording { Run, mean }

// Smooth curves, each of which is close to a mix of its neighbors.
type Family = powers | decays | bells | reciprocals

fn Family.member(self, at: Int, x: F64) -> F64 {
  n = F64(at + 1)
  match self {
    :powers => x.pow(n)
    :decays => (-n * x / 2.0).exp()
    :bells => (-(3.0 * x - n / 10.0).powi(2)).exp()
    :reciprocals => 1.0 / (x + n / 10.0)
  }
}

// What the helpers are asked to follow.
type Curve = step | kink | wave | noise

fn Curve.value(self, u: [F64]) -> F64 {
  match self {
    :step => if u[0] < 0.3 { 1.0 } else { 0.0 }
    :kink => max(u[0] - 0.6, 0.0)
    :wave => (40.0 * u[0]).sin()
    :noise => u[0] * u[1]
  }
}

// The variance per run that the plan's own coefficients leave in the pilot, within each stratum of
// each quarter.
fn variance_left(pilot: [Run], plan: Plan) -> F64 {
  runs_in_one = if plan.is_mirrored { 2 } else { 1 }
  pairs = pilot.size / 2
  var groups = Map<(Int, Int), List<F64>>()
  for quarter in 0..4 {
    runs = pilot[2 * (pairs * quarter / 4)..2 * (pairs * (quarter + 1) / 4)]
    for observation in runs.chunks(runs_in_one) {
      left = observation.map(run => {
        run.output.value - plan.corrections.sum(c => c.coefficient * run.output.helpers[c.helper])
      })

      groups.get_or_insert((quarter, recording.stratum(plan, observation)), []).push(mean(left))
    }
  }

  var squares = 0.0
  for _, values in groups {
    center = mean(values)
    squares += values.sum(value => (value - center).powi(2))
  }

  F64(runs_in_one) * squares / F64(pilot.size / runs_in_one - groups.size)
}

// The pilot can't contradict its own averages, so with these as the means, every helper is tried.
fn pilot_averages(family: Family, count: Size, setup: Setup) -> List<F64> {
  var seen = List<F64>()
  report = sharpen.estimate(setup, inputs => {
    seen.push(inputs[0])
    Output { value: 0.0 }
  })

  List.filled_by(count, at => mean(seen[..report.pilot_runs].map(x => family.member(at, x))))
}

// Least squares never does better on runs that it didn't see than on those that it was fitted to.
fn expect_no_flattery(family: Family, count: Size, curve: Curve, pilot_runs: Int, seed: Int) {
  var runs = List<Run>()
  setup = Setup { inputs: 2, budget: pilot_runs + 500, seed, pilot_runs }
  helper_means = pilot_averages(family, count, setup)
  report = sharpen.estimate(Setup { ..setup, helper_means }, inputs => {
    helpers = List.filled_by(count, at => family.member(at, inputs[0]))
    output = Output { value: curve.value(inputs), helpers }
    runs.push(Run { inputs, output })
    output
  })

  pilot = runs[..report.pilot_runs]
  plain = variance_left(pilot, Plan {})
  for trial in report.trials {
    // The tenth that's allowed is for rounding.
    expect trial.relative_variance * plain >= 0.9 * variance_left(pilot, trial.plan)
  }
}

type HelperCount = Int where 1 <= it <= 40

test "no plan scores better than its coefficients really did in the pilot" (
  family: Family,
  count: HelperCount,
  curve: Curve,
  extra_pilot_runs: u8,
  seed: Int,
) {
  expect_no_flattery(family, count, curve, 32 + Int(extra_pilot_runs), seed)
}

test "no plan's score flatters it in a large pilot, whose sums have more rounding in them" {
  expect_no_flattery(each(Family.all), 30, each(Curve.step, :wave), 10_000, 1)
}

test "no plan's score flatters it if its coefficients are far wilder than the folds' were" {
  expect_no_flattery(:powers, 27, :kink, 78, 33)
}

test "no plan's score flatters it in a huge pilot, where the rounding has kept on growing" {
  set_time_limit(120s)
  expect_no_flattery(:powers, 30, :step, 600_000, 1)
}
