// The pilot's runs, as they're kept for choosing the plan.

must only panic explicitly

import ./model { Run }
import ./uniform

// `inputs` are those of the first run.
pub data Pair { inputs: List<F64>, first: Run, second: Run }

pub fn Pair.has_shape(self, input_count: Int, value_count: Int, helper_count: Int) -> Bool {
  uniform.are_inputs(@inputs, input_count)
    and @first.has_shape(value_count, helper_count)
    and @second.has_shape(value_count, helper_count)
}

// There's a pair for each fold, and they're all from one model.
pub fn is_pilot(pairs: [Pair]) -> Bool {
  pairs.size >= 4 and pairs.all(pair => {
    pair.has_shape(pairs[0].inputs.size, pairs[0].first.value_count(), pairs[0].first.helpers.size)
  })
}

// allow(slow-guard): it goes through the same list anyway.
pub fn has_varied(value: Int, pairs: [Pair]) -> Bool {
  require is_pilot(pairs) and 0 <= value < pairs[0].first.value_count()

  start = pairs[0].first.value(value)
  pairs.any(pair => pair.first.value(value) != start or pair.second.value(value) != start)
}
