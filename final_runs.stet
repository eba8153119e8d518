// The runs that make up the final average.

import random { Rng }
import ./model { Output }
import ./moments { Moments }
import ./problem { Problem }
import ./uniform

pub data Measurement { estimate: F64, standard_error: F64, runs: Int }

pub fn measure<E>(
  input_count: Size,
  runs: Int,
  edit rng: Rng,
  simulate: fn([F64]) -> Output fails E,
) -> Measurement {
  require runs >= 2

  var inputs = List.filled(input_count, 0.0), values = Moments()
  for _ in 0..runs {
    uniform.fill(edit inputs, edit rng)
    values.add(model.evaluate(inputs, simulate).value)
  }

  standard_error = values.standard_error()
  if not (values.mean.is_finite() and standard_error.is_finite()) { fail Problem.overflow }
  Measurement { estimate: values.mean, standard_error, runs }
}
