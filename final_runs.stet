// The runs that make up the final average.

import random { Rng }
import ./model { Output }
import ./moments { Moments }
import ./plan { Plan }
import ./problem { Problem }
import ./uniform

pub data Measurement { estimate: F64, standard_error: F64, runs: Int }

// Follows the plan for as many whole observations as fit in `most_runs`.
pub fn measure<E>(
  plan: Plan,
  input_count: Size,
  most_runs: Int,
  edit rng: Rng,
  simulate: fn([F64]) -> Output fails E,
) -> Measurement {
  observations = most_runs / plan.runs_per_observation()
  var inputs = List.filled(input_count, 0.0), values = Moments()
  for _ in 0..observations {
    uniform.fill(edit inputs, edit rng)
    var output = model.evaluate(inputs, simulate)
    if plan.is_mirrored {
      uniform.mirror(edit inputs)
      output = model.average(output, model.evaluate(inputs, simulate))
    }

    values.add(output.value)
  }

  standard_error = values.standard_error()
  if not (values.mean.is_finite() and standard_error.is_finite()) { fail Problem.overflow }
  Measurement {
    estimate: values.mean,
    standard_error,
    runs: observations * plan.runs_per_observation(),
  }
}
