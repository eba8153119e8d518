// Estimates the averages of a simulation's values, with their standard errors.
//
// `must only panic explicitly` can't use claims in a generic function, so where `stet check` can't
// show that a call meets its `require`, a `prove` step does. See "Working on the package" in
// README.md.

pub module

must terminate

import random
import ./budget
import ./final_runs
import ./gaussian
import ./model { Run, WrongValueCount }
import ./pilot
import ./plan
import ./problem
import ./retrying { Retries }
import ./weighting

pub type RetryCount = Int where it >= 0
pub type SliceCount = plan.SliceCount

pub type Correction = plan.Correction
pub type JointOutput = model.JointOutput
pub type JointPlan = plan.JointPlan
pub type JointProblem = problem.JointProblem
pub type JointTrial = plan.JointTrial
pub type Output = model.Output
pub type Plan = plan.Plan
pub type Problem = problem.Problem
pub type Slicing = plan.Slicing
pub type Trial = plan.Trial

pub data Setup {
  // How many random inputs one run of the model takes.
  inputs: Size,
  // The most times that the model may be called, pilot and retries included.
  budget: Int,
  // The same seed gives the same inputs, and different seeds give independent estimates.
  seed: Int,
  // The true average of each helper that the model returns. A wrong one biases the estimate,
  // unless it's so far off that the helper is doubted.
  helper_means: List<F64> = [],
  // How much of the budget goes to the pilot. By default it's a tenth, from 32 to 10,000 runs.
  pilot_runs: Int? = none,
  // How many more times each run is tried, with the same inputs, while the model fails. Each retry
  // comes out of the budget, and one that the budget can't cover isn't made. If enough final runs
  // are finished, the run is then given up, and the answer comes from those.
  retries_per_run: RetryCount = 0,
}

pub data Report {
  estimate: F64,
  standard_error: F64,
  // About how many more runs a plain average would need for the same standard error, after paying
  // for the pilot, the retries and any runs given up. It's negative if the plan didn't earn those
  // back, and infinite if it removed all the error.
  runs_saved: F64,
  // What the final runs did.
  plan: Plan,
  // Every plan that the pilot tried, starting with plain runs.
  trials: List<Trial>,
  // The positions of the helpers whose means the pilot contradicted, in rising order and counted
  // from 0. No trial or plan uses them.
  doubted_helpers: List<Int>,
  // These count only the runs that gave an output and weren't given up.
  pilot_runs: Int,
  final_runs: Int,
  // How many calls failed and were made again, in the pilot and the final runs together.
  retries: Int = 0,
  // 1 if the last run failed and the budget couldn't cover its retry, or 2 if that was a pair's
  // second run, which takes the first with it. They play no part in the estimate or its error.
  runs_given_up: Int = 0,
}

// The fields are as in `Report`, and all but `values` are the same for every value.
pub data JointReport {
  // Each value's own figures, in the order of the weights.
  values: List<Figures>,
  is_mirrored: Bool,
  slicing: Slicing?,
  trials: List<JointTrial>,
  doubted_helpers: List<Int>,
  pilot_runs: Int,
  final_runs: Int,
  retries: Int = 0,
  runs_given_up: Int = 0,
}

// One of several values' figures, which are as in `Report`.
pub data Figures {
  estimate: F64,
  standard_error: F64,
  // This is less every call that was made, as if no other value had shared them.
  runs_saved: F64,
  corrections: List<Correction>,
}

// Estimates the average of the model's value. The model gets `setup.inputs` independent numbers,
// each uniform and strictly between 0 and 1. If a run fails and can't be retried or given up, so
// does this call, with the same failure.
pub fn estimate<E>(setup: Setup, simulate: fn([F64]) -> Output fails E) -> Report
    fails E | Problem {
  // The budget is never exceeded.
  claim model.attempt.calls.size <= max(setup.budget, 0) except [simulate]

  // All the runs are made by one call of `estimate_runs`, so what's claimed of them there holds
  // here too. The report says the same as that call's.
  claim never uses model.attempt except [estimate_runs, simulate]
  claim before estimate_runs(given) {
    identical(given, setup) and estimate_runs never called
  } except [simulate]

  claim if succeeds {
    last estimate_runs returned joint and result.says_the_same_as(joint)
  } except [simulate]

  // The rest repeat claims of `estimate_runs`, because they're about a `JointReport` there, and
  // this function builds a `Report` from it. `estimate_jointly` builds nothing, so it needn't
  // repeat them.
  claim if succeeds {
    calls = result.pilot_runs + result.final_runs + result.retries + result.runs_given_up
    setup.budget - 1 <= calls <= setup.budget and 0 <= result.runs_given_up <= 2
  }

  // A technique that looked worse is left out. The plans without it were tried, and are reported.
  claim if succeeds {
    plan.lists_all_without_helpers(result.trials, setup.inputs > 0)
      and plan.has_simpler_plans_first(result.trials)
  }

  claim if succeeds {
    any best in result.trials {
      identical(best.plan, result.plan) and plan.has_won(best, result.trials)
    }
  }

  // A helper that the report names as doubted is in no trial and no plan.
  claim if succeeds {
    result.plan.avoids(result.doubted_helpers)
      and every trial in result.trials { trial.plan.avoids(result.doubted_helpers) }
  }

  claim if succeeds {
    result.estimate.is_finite() and result.standard_error.is_finite()
  }

  joint = estimate_runs(
    setup,
    [1.0],
    inputs => Run.of_one(simulate(inputs)),
  ) catch WrongValueCount(_) {
    never  // One value is asked for, and an `Output` has just one.
  }

  // This proves that `for_value` won't panic at its `require`.
  prove every trial in joint.trials { trial.plan.corrections.size == 1 }
  trials = joint.trials.map(trial => Trial {
    plan: trial.plan.for_value(0),
    relative_variance: trial.relative_variance,
  })

  prove every at, trial in joint.trials { identical(trials[at].score(), trial.score()) }
  prove every at, trial in joint.trials {
    trials[at].uses_mirroring() == trial.uses_mirroring()
      and trials[at].uses_slices() == trial.uses_slices()
      and trials[at].uses_helpers() == trial.uses_helpers()
  }

  prove every at in 0..trials.size {
    plan.is_no_gain(at, trials) == plan.is_no_gain(at, joint.trials)
  }

  prove every at, trial in joint.trials {
    if plan.has_won(trial, joint.trials) { plan.has_won(trials[at], trials) }
  }

  Figures { estimate, standard_error, runs_saved, corrections } = joint.values[0]
  Report {
    estimate,
    standard_error,
    runs_saved,
    plan: Plan { is_mirrored: joint.is_mirrored, slicing: joint.slicing, corrections },
    trials,
    doubted_helpers: joint.doubted_helpers,
    pilot_runs: joint.pilot_runs,
    final_runs: joint.final_runs,
    retries: joint.retries,
    runs_given_up: joint.runs_given_up,
  }
}

// Estimates the averages of several values from the same runs. The model is as for `estimate`, but
// returns one value for each weight. The weights say how much each value counts in the choice of
// the plan, and only their ratios matter.
pub fn estimate_jointly<E>(
  setup: Setup,
  weights: [F64],
  simulate: fn([F64]) -> JointOutput fails E,
) -> JointReport fails E | Problem | JointProblem {
  // The budget is never exceeded, however many values there are.
  claim model.attempt.calls.size <= max(setup.budget, 0) except [simulate]

  // No run is made unless the weights are good.
  claim before Retries.try_run(_, _) { weighting.are_good(weights) } except [simulate]

  // All the runs are made by one call of `estimate_runs`, whose report is passed on as it is, so
  // all that's claimed there holds here too.
  claim never uses model.attempt except [estimate_runs, simulate]
  claim before estimate_runs(given, weighted) {
    identical(given, setup) and identical(weighted, weights) and estimate_runs never called
  } except [simulate]

  claim if succeeds {
    last estimate_runs returned joint and identical(joint, result)
  } except [simulate]

  weighting.check(weights)
  estimate_runs(
    setup,
    weights,
    inputs => Run.of_several(simulate(inputs)),
  ) catch WrongValueCount(wrong) {
    fail JointProblem.wrong_value_count(expected: wrong.expected, found: wrong.found)
  }
}

// Makes the pilot and the final runs, for both ways to ask.
fn estimate_runs<E>(
  setup: Setup,
  weights: [F64],
  simulate: fn([F64]) -> Run? fails E,
) -> JointReport fails E | Problem | WrongValueCount {
  // The budget is never exceeded, and the report says how much of it was spent.
  claim model.attempt.calls.size <= max(setup.budget, 0) except [simulate]
  claim if succeeds {
    runs = result.pilot_runs + result.final_runs + result.runs_given_up
    Retries.try_run.calls.size == runs
      and model.attempt.calls.size == runs + result.retries
      and runs + result.retries >= setup.budget - 1
  } except [simulate]

  claim before Retries.try_run(_, inputs) {
    inputs.size == setup.inputs and every input in inputs { 0.0 < input < 1.0 }
  } except [simulate]

  // The model is only called to make a run, and no run gets more retries than the setup allows.
  claim never uses model.attempt except [Retries.try_run, simulate]
  claim before Retries.try_run(retries) { retries.per_run == setup.retries_per_run } except [
    simulate,
  ]

  // The plan is the pilot's, and none of its trials looked better.
  claim before final_runs.measure(followed) {
    last pilot.run returned found
      and identical(followed, found.chosen)
      and followed.keeps_choice_of(found.trials[plan.best(found.trials)].plan, weights)
  } except [simulate]

  // The final runs are made once, after the pilot. Only the plan reaches them from it, and their
  // inputs come from a generator that it never had.
  claim before pilot.run(_, _, _, _, rng) {
    identical(rng, random.stream(setup.seed, 0))
      and pilot.run never called
      and final_runs.measure never called
  } except [simulate]

  claim before final_runs.measure(_, shape, _, _, rng) {
    identical(rng, random.stream(setup.seed, 1))
      and shape.inputs == setup.inputs
      and identical(shape.helper_means, setup.helper_means)
      and final_runs.measure never called
  } except [simulate]

  // A technique that looked worse is left out. The plans without it were tried, and are reported.
  claim if succeeds {
    plan.lists_all_without_helpers(result.trials, setup.inputs > 0)
      and plan.has_simpler_plans_first(result.trials)
      and last pilot.run returned found
      and identical(found.trials, result.trials)
  } except [simulate]

  claim if succeeds {
    any best in result.trials {
      result.keeps_choice_of(best.plan, weights) and plan.has_won(best, result.trials)
    }
  }

  // The report has each value's own figures from the final runs, and the plan that they followed.
  claim if succeeds {
    last final_runs.measure(followed) returned measured
      and result.follows(followed)
      and measured.runs == result.final_runs
      and measured.runs_given_up == result.runs_given_up
      and measured.values.size == result.values.size
      and every at, figures in result.values {
        identical(figures.estimate, measured.values[at].estimate)
          and identical(figures.standard_error, measured.values[at].standard_error)
          and identical(
            figures.runs_saved,
            measured.values[at].equivalent_plain_runs - (
              F64(result.pilot_runs) + F64(result.final_runs) + F64(result.retries)
                + F64(result.runs_given_up)
            ),
          )
      }
  } except [simulate]

  // A helper that the pilot doubts is in no trial and no plan, and the report names it.
  claim before pilot.run(shape, weighted) {
    shape.inputs == setup.inputs
      and identical(shape.helper_means, setup.helper_means)
      and identical(weighted, weights)
  } except [simulate]

  claim if succeeds {
    last pilot.run returned found and identical(found.doubted_helpers, result.doubted_helpers)
  } except [simulate]

  claim if succeeds {
    (every figures in result.values {
      every correction in figures.corrections { not result.doubted_helpers.has(correction.helper) }
    }) and every trial in result.trials { trial.plan.avoids(result.doubted_helpers) }
  }

  // A bad run is never skipped, and one that's given up is reported.
  claim if succeeds { model.check never failed } except [simulate]
  claim if succeeds {
    0 <= result.runs_given_up <= 2 and (result.runs_given_up > 0) == (Retries.try_run failed)
  } except [simulate]

  claim if succeeds {
    result.values.size == weights.size
      and (every trial in result.trials { trial.plan.corrections.size == weights.size })
      and every figures in result.values {
        figures.estimate.is_finite() and figures.standard_error.is_finite()
      }
  }

  split = budget.split(setup.budget, setup.pilot_runs)
  if setup.helper_means.find_where(mean => not mean.is_finite()) is some(helper) {
    fail Problem.helper_mean_not_finite(helper)
  }

  shape = model.Shape {
    inputs: setup.inputs,
    values: weights.size,
    helper_means: setup.helper_means,
  }

  // Each phase has its own generator, so the final runs are independent of the plan.
  var pilot_rng = random.stream(setup.seed, 0), final_rng = random.stream(setup.seed, 1)
  findings = pilot.run(shape, weights, split, setup.retries_per_run, edit pilot_rng, simulate)
  chosen = findings.chosen

  // This proves that `after` won't panic at its `require`.
  prove 0 <= findings.retries <= split.spare_calls()
  calls_left = split.after(findings.retries).final_calls

  // This proves that `measure` won't panic at its `require`.
  prove final_runs.can_follow(chosen, shape, calls_left)
  measurement =
    final_runs.measure(chosen, shape, calls_left, setup.retries_per_run, edit final_rng, simulate)
  pilot_runs = 2 * split.pilot_pairs
  retries = findings.retries + measurement.retries
  calls_made =
    F64(pilot_runs) + F64(measurement.runs) + F64(retries) + F64(measurement.runs_given_up)
  JointReport {
    values: List.filled_by(weights.size, at => Figures {
      estimate: measurement.values[at].estimate,
      standard_error: measurement.values[at].standard_error,
      runs_saved: measurement.values[at].equivalent_plain_runs - calls_made,
      corrections: chosen.corrections[at],
    }),
    is_mirrored: chosen.is_mirrored,
    slicing: chosen.slicing,
    trials: findings.trials,
    doubted_helpers: findings.doubted_helpers,
    pilot_runs,
    final_runs: measurement.runs,
    retries,
    runs_given_up: measurement.runs_given_up,
  }
}

// Whether this is the plan that the report gives.
spec fn JointReport.follows(self, followed: JointPlan) -> Bool {
  @is_mirrored == followed.is_mirrored
    and @slicing == followed.slicing
    and @values.size == followed.corrections.size
    and every at, figures in @values { identical(figures.corrections, followed.corrections[at]) }
}

// The same, apart from the corrections of values that have no weight.
spec fn JointReport.keeps_choice_of(self, tried: JointPlan, weights: [F64]) -> Bool {
  @is_mirrored == tried.is_mirrored
    and @slicing == tried.slicing
    and @values.size == weights.size
    and tried.corrections.size == weights.size
    and every at, weight in weights {
      if weight > 0.0 { identical(@values[at].corrections, tried.corrections[at]) }
    }
}

spec fn Report.says_the_same_as(self, joint: JointReport) -> Bool {
  joint.values.size == 1
    and identical(@estimate, joint.values[0].estimate)
    and identical(@standard_error, joint.values[0].standard_error)
    and identical(@runs_saved, joint.values[0].runs_saved)
    and identical(@plan.corrections, joint.values[0].corrections)
    and @plan.is_mirrored == joint.is_mirrored
    and @plan.slicing == joint.slicing
    and @doubted_helpers == joint.doubted_helpers
    and @pilot_runs == joint.pilot_runs
    and @final_runs == joint.final_runs
    and @retries == joint.retries
    and @runs_given_up == joint.runs_given_up
    and @trials.size == joint.trials.size
    and every at, trial in joint.trials {
      trial.plan.corrections.size == 1
        and identical(@trials[at].plan, trial.plan.for_value(0))
        and identical(@trials[at].relative_variance, trial.relative_variance)
    }
}

// Turns one of a model's inputs into a standard normal number. It keeps the inputs' order, so a
// mirrored input gives the opposite number, and a slice gives a range of numbers.
pub fn normal(input: F64) -> F64 {
  require 0.0 < input < 1.0

  gaussian.quantile(input)
}
