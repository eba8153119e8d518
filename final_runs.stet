// The runs that make up the final average.

import random { Rng }
import ./model { Output, Shape }
import ./moments { Moments }
import ./plan { Plan }
import ./problem { Problem }
import ./uniform

pub data Measurement {
  estimate: F64,
  standard_error: F64,
  runs: Int,
  // About how many plain runs would give the same standard error.
  equivalent_plain_runs: F64,
}

// Follows the plan for as many whole observations as fit in `most_runs`.
pub fn measure<E>(
  plan: Plan,
  shape: Shape,
  most_runs: Int,
  edit rng: Rng,
  simulate: fn([F64]) -> Output fails E,
) -> Measurement {
  require most_runs >= 0
  claim model.evaluate.calls.size <= most_runs except [simulate]
  claim if succeeds {
    model.evaluate.calls.size == result.runs and result.runs >= most_runs - 1
  } except [simulate]

  claim if succeeds {
    result.estimate.is_finite() and result.standard_error.is_finite()
  }

  // A mirrored pair counts as one observation, and any other run as one by itself.
  claim before combine(strata) {
    strata.sum(stratum => stratum.count) * (if plan.is_mirrored { 2 } else { 1 })
      == model.evaluate.calls.size
  } except [simulate]

  observations = most_runs / plan.runs_per_observation()
  var inputs = List.filled(shape.inputs, 0.0), strata = List.filled(plan.stratum_count(), Moments())

  // Taken together, the runs are spread as plain ones would be, until they're paired or corrected.
  // Their values are halved here, so that no two are too far apart to subtract.
  var halves = Moments()
  for observation in 0..observations {
    stratum = observation % strata.size
    uniform.fill(edit inputs, edit rng)
    if plan.slicing is some(slicing) {
      inputs[slicing.input] = uniform.draw_in_slice(stratum, slicing.slices, edit rng)
    }

    var output = model.evaluate(shape, inputs, simulate)
    halves.add(output.value / 2.0)
    if plan.is_mirrored {
      uniform.mirror(edit inputs)
      second = model.evaluate(shape, inputs, simulate)
      halves.add(second.value / 2.0)
      output = model.average(output, second)
    }

    strata[stratum].add(corrected(output, plan, shape))
  }

  (estimate, standard_error) = combine(strata)
  if not (estimate.is_finite() and standard_error.is_finite()) { fail Problem.overflow }

  runs = observations * plan.runs_per_observation()
  equivalent_plain_runs = plain_runs_for(standard_error, halves)
  Measurement { estimate, standard_error, runs, equivalent_plain_runs }
}

// Returns infinity if the plan removed all the error from values that did vary.
fn plain_runs_for(standard_error: F64, halves: Moments) -> F64 {
  half_deviation = halves.standard_deviation()

  // Nothing varied, so nothing was gained or lost.
  if half_deviation == 0.0 and standard_error == 0.0 { return F64(halves.count) }
  4.0 * (half_deviation / standard_error).powi(2)
}

fn corrected(output: Output, plan: Plan, shape: Shape) -> F64 {
  var value = output.value
  for correction in plan.corrections {
    surplus = output.helpers[correction.helper] - shape.helper_means[correction.helper]
    value -= correction.coefficient * surplus
  }

  value
}

// Returns the average and its standard error. The strata are equally likely, so they count equally,
// even if some got one more observation than the others.
fn combine(strata: [Moments]) -> (F64, F64) {
  var means = Moments(), error = 0.0
  for stratum in strata {
    means.add(stratum.mean())
    error = error.hypot(stratum.standard_error() / F64(strata.size))
  }

  (means.mean(), error)
}
