// Estimates the average of a simulation, with its standard error.

pub module

import random
import ./final_runs
import ./model
import ./problem

pub type Output = model.Output
pub type Problem = problem.Problem

pub data Setup {
  // How many random inputs one run of the model takes.
  inputs: Size,
  // The most times that the model may be called.
  budget: Int,
  // The same seed gives the same inputs, and different seeds give independent estimates.
  seed: Int,
}

pub data Report { estimate: F64, standard_error: F64, final_runs: Int }

// Estimates the average of the model's value. The model gets `setup.inputs` independent numbers,
// each uniform and strictly between 0 and 1. If it fails, so does this call, with the same failure.
pub fn estimate<E>(setup: Setup, simulate: fn([F64]) -> Output fails E) -> Report
    fails E | problem.Problem {
  if setup.budget < 2 { fail Problem.budget_too_small(2) }

  var rng = random.new(setup.seed)
  measurement = final_runs.measure(setup.inputs, setup.budget, edit rng, simulate)
  Report {
    estimate: measurement.estimate,
    standard_error: measurement.standard_error,
    final_runs: measurement.runs,
  }
}
