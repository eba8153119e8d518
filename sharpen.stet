// Estimates the average of a simulation, with its standard error.

pub module

must terminate

import random
import ./budget
import ./final_runs
import ./gaussian
import ./model
import ./pilot
import ./plan
import ./problem

pub type SliceCount = plan.SliceCount

pub type Correction = plan.Correction
pub type Output = model.Output
pub type Plan = plan.Plan
pub type Problem = problem.Problem
pub type Slicing = plan.Slicing
pub type Trial = plan.Trial

pub data Setup {
  // How many random inputs one run of the model takes.
  inputs: Size,
  // The most times that the model may be called, pilot included.
  budget: Int,
  // The same seed gives the same inputs, and different seeds give independent estimates.
  seed: Int,
  // The true average of each helper that the model returns. A wrong one biases the estimate,
  // unless it's so far off that the helper is doubted.
  helper_means: List<F64> = [],
  // How much of the budget goes to the pilot. By default it's a tenth, from 32 to 10,000 runs.
  pilot_runs: Int? = none,
}

pub data Report {
  estimate: F64,
  standard_error: F64,
  // About how many more runs a plain average would need for the same standard error, after paying
  // for the pilot. It's negative if the plan didn't earn the pilot back, and infinite if it removed
  // all the error.
  runs_saved: F64,
  // What the final runs did.
  plan: Plan,
  // Every plan that the pilot tried, starting with plain runs.
  trials: List<Trial>,
  // The positions of the helpers whose means the pilot contradicted, in rising order and counted
  // from 0. No trial or plan uses them.
  doubted_helpers: List<Int>,
  pilot_runs: Int,
  final_runs: Int,
}

// Estimates the average of the model's value. The model gets `setup.inputs` independent numbers,
// each uniform and strictly between 0 and 1. If it fails, so does this call, with the same failure.
pub fn estimate<E>(setup: Setup, simulate: fn([F64]) -> Output fails E) -> Report
    fails E | Problem {
  // The budget is never exceeded, and the report says how much of it was spent.
  claim model.evaluate.calls.size <= max(setup.budget, 0) except [simulate]
  claim if succeeds {
    model.evaluate.calls.size == result.pilot_runs + result.final_runs
      and result.pilot_runs + result.final_runs >= setup.budget - 1
  } except [simulate]

  claim before model.evaluate(_, inputs) {
    inputs.size == setup.inputs and every input in inputs { 0.0 < input < 1.0 }
  } except [simulate]

  // The plan is one of the pilot's, and none looked better.
  claim before final_runs.measure(followed) {
    last pilot.run returned found
      and identical(followed, found.trials[plan.best(found.trials)].plan)
  } except [simulate]

  // The final runs are made once, after the pilot. Only the plan reaches them from it, and their
  // inputs come from a generator that it never had.
  claim before pilot.run(_, _, _, _, rng) {
    identical(rng, random.stream(setup.seed, 0))
      and pilot.run never called
      and final_runs.measure never called
  } except [simulate]

  claim before final_runs.measure(_, shape, _, rng) {
    identical(rng, random.stream(setup.seed, 1))
      and shape.inputs == setup.inputs
      and identical(shape.helper_means, setup.helper_means)
      and final_runs.measure never called
  } except [simulate]

  // A technique that looked worse is left out. The plans without it were tried, and are reported.
  claim if succeeds {
    plan.lists_all_without_helpers(result.trials, setup.inputs > 0)
      and plan.has_simpler_plans_first(result.trials)
      and last pilot.run returned found
      and identical(found.trials.map(alone), result.trials)
  } except [simulate]

  claim if succeeds {
    any best in result.trials {
      identical(best.plan, result.plan) and plan.has_won(best, result.trials)
    }
  }

  // The report has the final runs' own figures, and the plan that they followed.
  claim if succeeds {
    last final_runs.measure(followed) returned measured
      and identical(followed.for_value(0), result.plan)
      and identical(measured.values[0].estimate, result.estimate)
      and identical(measured.values[0].standard_error, result.standard_error)
      and measured.runs == result.final_runs
      and identical(
        result.runs_saved,
        measured.values[0].equivalent_plain_runs
          - (F64(result.pilot_runs) + F64(result.final_runs)),
      )
  } except [simulate]

  // A helper that the pilot doubts is in no trial and no plan, and the report names it.
  claim before pilot.run(shape) {
    shape.inputs == setup.inputs and identical(shape.helper_means, setup.helper_means)
  } except [simulate]

  claim if succeeds {
    last pilot.run returned found and identical(found.doubted_helpers, result.doubted_helpers)
  } except [simulate]

  claim if succeeds {
    result.plan.avoids(result.doubted_helpers)
      and every trial in result.trials { trial.plan.avoids(result.doubted_helpers) }
  }

  // A bad run is never skipped.
  claim if succeeds { model.evaluate never failed } except [simulate]

  claim if succeeds {
    result.estimate.is_finite() and result.standard_error.is_finite()
  }

  split = budget.split(setup.budget, setup.pilot_runs)
  if setup.helper_means.find_where(mean => not mean.is_finite()) is some(helper) {
    fail Problem.helper_mean_not_finite(helper)
  }

  shape = model.Shape { inputs: setup.inputs, helper_means: setup.helper_means }

  // Each phase has its own generator, so the final runs are independent of the plan.
  var pilot_rng = random.stream(setup.seed, 0), final_rng = random.stream(setup.seed, 1)
  findings = pilot.run(
    shape,
    [1.0],
    split.pilot_pairs,
    split.slice_count(),
    edit pilot_rng,
    inputs => model.Run.of_one(simulate(inputs)),
  )
  trials = findings.trials

  // `must only panic explicitly` can't use claims in a generic function, and every importer would
  // have to prove a `proved require` again. So a step shows that each call meets its `require`.
  prove trials.size > 0
  winner = plan.best(trials)
  chosen = trials[winner].plan

  // This is the `require` of `measure`.
  prove final_runs.can_follow(chosen, shape, split.final_runs)
  measurement = final_runs.measure(
    chosen,
    shape,
    split.final_runs,
    edit final_rng,
    inputs => model.Run.of_one(simulate(inputs)),
  )
  average = measurement.values[0]
  pilot_runs = 2 * split.pilot_pairs
  Report {
    estimate: average.estimate,
    standard_error: average.standard_error,
    runs_saved: average.equivalent_plain_runs - (F64(pilot_runs) + F64(measurement.runs)),
    plan: chosen.for_value(0),
    trials: trials.map(alone),
    doubted_helpers: findings.doubted_helpers,
    pilot_runs,
    final_runs: measurement.runs,
  }
}

fn alone(trial: plan.JointTrial) -> Trial {
  require trial.plan.corrections.size == 1

  Trial { plan: trial.plan.for_value(0), relative_variance: trial.relative_variance }
}

// Turns one of a model's inputs into a standard normal number. It keeps the inputs' order, so a
// mirrored input gives the opposite number, and a slice gives a range of numbers.
pub fn normal(input: F64) -> F64 {
  require 0.0 < input < 1.0

  gaussian.quantile(input)
}
