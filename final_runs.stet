// The runs that make up the final average.

import random { Rng }
import ./model { Output, Shape }
import ./moments { Moments }
import ./plan { Plan }
import ./problem { Problem }
import ./uniform

pub data Measurement { estimate: F64, standard_error: F64, runs: Int }

// Follows the plan for as many whole observations as fit in `most_runs`.
pub fn measure<E>(
  plan: Plan,
  shape: Shape,
  most_runs: Int,
  edit rng: Rng,
  simulate: fn([F64]) -> Output fails E,
) -> Measurement {
  observations = most_runs / plan.runs_per_observation()
  var inputs = List.filled(shape.inputs, 0.0), strata = List.filled(plan.stratum_count(), Moments())
  for observation in 0..observations {
    stratum = observation % strata.size
    uniform.fill(edit inputs, edit rng)
    if plan.slicing is some(slicing) {
      inputs[slicing.input] = uniform.draw_in_slice(stratum, slicing.slices, edit rng)
    }

    var output = model.evaluate(shape, inputs, simulate)
    if plan.is_mirrored {
      uniform.mirror(edit inputs)
      output = model.average(output, model.evaluate(shape, inputs, simulate))
    }

    strata[stratum].add(corrected(output, plan, shape))
  }

  (estimate, standard_error) = combine(strata)
  if not (estimate.is_finite() and standard_error.is_finite()) { fail Problem.overflow }
  Measurement { estimate, standard_error, runs: observations * plan.runs_per_observation() }
}

fn corrected(output: Output, plan: Plan, shape: Shape) -> F64 {
  var value = output.value
  for correction in plan.corrections {
    surplus = output.helpers[correction.helper] - shape.helper_means[correction.helper]
    value -= correction.coefficient * surplus
  }

  value
}

// Returns the average and its standard error. The strata are equally likely, so they count equally,
// even if some got one more observation than the others.
fn combine(strata: [Moments]) -> (F64, F64) {
  var means = Moments(), error = 0.0
  for stratum in strata {
    means.add(stratum.mean)
    error = error.hypot(stratum.standard_error() / F64(strata.size))
  }

  (means.mean, error)
}
