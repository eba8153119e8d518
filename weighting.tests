test "the first bad weight is named" {
  bad = each(-1.0, -5e-324, F64.nan(), F64.infinity(), -F64.infinity())
  expect check([0.0, bad, bad]) fails :bad_weight(1)
}

test "some weight has to be above 0, however slightly" {
  expect check([]) fails :no_weight
  expect check([0.0, -0.0]) fails :no_weight
  check([-0.0, 5e-324])
}

test "only the ratios matter, up to the largest and the smallest floats" {
  unit = each(1.0, 5e-324, 1.0.ldexp(1022))
  expect average(shares([3.0 * unit, unit], [true, true]), [1.0, 5.0]).is_near(2.0, 1e-15)
}

test "a value that never varied has no say, however much it weighs" {
  expect shares([1e308, 1e-308, 0.0], [false, true, true]) == [0.0, 1.0, 0.0]
}

test "a value of weight 0 has no say, even if it's the only one that varied" {
  expect shares([0.0, 2.0, 1.0], [true, false, false]) == [0.0, 1.0, 0.5]
}

test "a lone weighted score is the average to the last digit" (
  weight: F64,
  score: F64,
  other: F64,
) {
  if weight.is_finite() and weight > 0.0 and not score.is_nan() {
    expect average(shares([0.0, weight], [true, true]), [other, score]) == score
  }
}
