// Works out which calls a failing model should get, from the calls of one that never fails. It
// shares no code with the package, and mustn't, or one slip would be in both.

import sharpen { JointOutput, Output, Setup }
import ./common { TimedOut }
import ./recording { Mixture, Recording }

// The model fails on each call, counted from 1, whose place in the repeated pattern is below
// `rate`.
type Faults { pattern: [u8; 23], rate: u8, first_call: u8 }

fn Faults.hits(self, call: Int) -> Bool { call >= @first_call and @pattern[call % 23] < @rate / 2 }

// The inputs of every call, and what those calls were for. `runs` are those that gave an output and
// weren't given up.
type Walk { calls: List<List<F64>> = [], runs: Int = 0, retries: Int = 0, given_up: Int = 0 }

type Ending = worked | out_of_retries | out_of_budget

// Tries one run. `needed` is how many runs there have to be in all.
fn Walk.try_run(edit self, inputs: [F64], needed: Int, setup: Setup, faults: Faults) -> Ending {
  for tried in 0..=setup.retries_per_run {
    if @calls.size + needed - @runs > setup.budget { return :out_of_budget }
    @calls.push(inputs)
    if tried > 0 { @retries += 1 }
    if not faults.hits(@calls.size) {
      @runs += 1
      return :worked
    }
  }

  :out_of_retries
}

// Returns the call without failures that should have the same plan, or none if this one should
// fail.
fn Walk.follow(edit self, mixture: Mixture, setup: Setup, faults: Faults) -> Recording? {
  pilot_runs = setup.pilot_runs else panic("the pilot has no size")
  pilot = recording.record(mixture, setup.budget, pilot_runs, setup.seed).pilot
  for run in pilot {
    if @try_run(run.inputs, pilot.size + 8, setup, faults) != :worked { return none }
  }

  clean = recording.record(mixture, setup.budget - @retries, pilot_runs, setup.seed)
  plan = clean.report.plan
  least = pilot.size + max(8, 2 * (plan.slicing?.slices else 0))
  for observation in clean.final.chunks(if plan.is_mirrored { 2 } else { 1 }) {
    if @calls.size + observation.size > setup.budget { break }
    finished = @runs
    for at, run in observation {
      match @try_run(run.inputs, max(least, finished + observation.size), setup, faults) {
        :worked => {}
        :out_of_budget if finished >= least => {
          @runs = finished
          @given_up = at + 1
          return clean
        }
        :out_of_budget | :out_of_retries => return none
      }
    }
  }

  clean
}

type Allowance = Int where 0 <= it <= 6

test "any failures get just the calls that the rules give, within the budget" (
  mixture: Mixture,
  faults: Faults,
  retries_per_run: Allowance,
  extra_pilot_runs: u8,
  extra_final_runs: u8,
  seed: Int,
) {
  pilot_runs = 32 + Int(extra_pilot_runs) / 4
  budget = pilot_runs + 8 + Int(extra_final_runs)
  helper_means = recording.helper_means
  setup = Setup { inputs: 4, budget, seed, helper_means, pilot_runs, retries_per_run }
  var walk = Walk {}, calls = List<List<F64>>()
  expected = walk.follow(mixture, setup, faults)
  report = sharpen.estimate(setup, u => {
    calls.push(u)
    expect calls.size <= budget
    if faults.hits(calls.size) { fail TimedOut { call: calls.size } }
    mixture.output(u)
  }) catch TimedOut(failure) {
    expect expected is none and calls == walk.calls and failure.call == calls.size
    return
  }

  clean = expected else panic("the call should have failed")
  expect calls == walk.calls and report.retries == walk.retries
  expect report.runs_given_up == walk.given_up
  expect report.pilot_runs + report.final_runs + report.retries + report.runs_given_up == calls.size
  expect report.pilot_runs == clean.pilot.size
    and report.pilot_runs + report.final_runs == walk.runs
  expect report.plan == clean.report.plan and report.trials == clean.report.trials
}

test "allowing retries changes no figure of a model that never fails" (
  mixtures: [Mixture; 2],
  retries: u32,
  extra_runs: u8,
  seed: Int,
) {
  helper_means = recording.helper_means
  setup = Setup { inputs: 4, budget: 40 + Int(extra_runs), seed, helper_means }
  allowing = Setup { ..setup, retries_per_run: Int(retries) }
  expect sharpen.estimate(allowing, u => mixtures[0].output(u))
    == sharpen.estimate(setup, u => mixtures[0].output(u))
  expect sharpen.estimate_jointly(allowing, [1.0, 2.0], u => both(mixtures, u))
    == sharpen.estimate_jointly(setup, [1.0, 2.0], u => both(mixtures, u))
}

fn both(mixtures: [Mixture; 2], u: [F64]) -> JointOutput {
  Output { value, helpers } = mixtures[0].output(u)
  JointOutput { values: [value, mixtures[1].output(u).value], helpers }
}
