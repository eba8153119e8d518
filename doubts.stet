// Finds the helpers whose stated means the pilot's runs contradict.

must only panic explicitly

import ./moments { Moments }
import ./trials { Pair, is_pilot }

// Returns their positions, in rising order.
// allow(slow-guard): it goes through the same list anyway.
pub fn doubted_helpers(pairs: [Pair], means: [F64]) -> List<Int> {
  require is_pilot(pairs) and pairs[0].first.helpers.size == means.size

  var doubted = List<Int>()
  for helper, mean in means {
    var values = List<F64>()
    for pair in pairs {
      values.push(pair.first.helpers[helper])
      values.push(pair.second.helpers[helper])
    }

    if contradicts(values, mean) { doubted.push(helper) }
  }

  doubted
}

// Whether a helper's values, two from each pair, are too far from its mean to put down to luck.
fn contradicts(values: [F64], mean: F64) -> Bool {
  require values.size >= 2

  if values.all(value => value == values[0]) { return false }

  // Scaling by a power of two loses no digits, and keeps the differences from overflowing.
  var largest = mean.abs()
  for value in values { largest = max(largest, value.abs()) }
  (_, exponent) = largest.frexp()

  // The mean is subtracted before the values are averaged, so a large offset can't hide the gap.
  var gaps = Moments()
  for value in values { gaps.add(value.ldexp(-exponent) - mean.ldexp(-exponent)) }

  // A pair's two runs may be just alike, so only the pairs count as independent.
  gaps.mean().abs() > 5.0 * gaps.standard_deviation() / F64(values.size / 2).sqrt()
}
