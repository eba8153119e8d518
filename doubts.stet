// Finds the helpers whose stated means the pilot's runs contradict.

must only panic explicitly

import ./moments { Moments }
import ./pairs { Pair, is_pilot }

// Returns their positions, in rising order.
// allow(slow-guard): it goes through the same list anyway.
pub fn doubted_helpers(pairs: [Pair], means: [F64]) -> List<Int> {
  require is_pilot(pairs) and pairs[0].first.helpers.size == means.size
  claim every at, helper in result {
    0 <= helper < means.size and (at == 0 or result[at - 1] < helper)
  }

  claim every helper, mean in means {
    result.has(helper) == contradicts(values_of(helper, pairs), mean)
  }

  var doubted = List<Int>()
  for helper, mean in means {
    if contradicts(values_of(helper, pairs), mean) { doubted.push(helper) }
  }

  doubted
}

// allow(slow-guard): it goes through the same list anyway.
fn values_of(helper: Int, pairs: [Pair]) -> List<F64> {
  require is_pilot(pairs) and 0 <= helper < pairs[0].first.helpers.size
  claim result.size == 2 * pairs.size
  claim every at, pair in pairs {
    identical(result[2 * at], pair.first.helpers[helper])
      and identical(result[2 * at + 1], pair.second.helpers[helper])
  }

  var values = List<F64>()
  for pair in pairs {
    values.push(pair.first.helpers[helper])
    values.push(pair.second.helpers[helper])
  }

  values
}

// Whether a helper's values, two from each pair, are too far from its mean to put down to luck.
fn contradicts(values: [F64], mean: F64) -> Bool {
  require values.size >= 2

  if values.all(value => value == values[0]) { return false }

  // Scaling by a power of two loses no digits, and keeps the differences from overflowing.
  var largest = mean.abs()
  for value in values { largest = max(largest, value.abs()) }
  (_, exponent) = largest.frexp()

  // The mean is subtracted before the values are averaged, so a large offset can't hide the gap.
  var gaps = Moments()
  for value in values { gaps.add(value.ldexp(-exponent) - mean.ldexp(-exponent)) }

  // A pair's two runs may be just alike, so only the pairs count as independent.
  gaps.mean().abs() > 5.0 * gaps.standard_deviation() / F64(values.size / 2).sqrt()
}
