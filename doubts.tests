// These average 0 and have a standard deviation of 2. They're four pairs, so the limit is 5.
const spread: List<F64> = [3.0, -3.0, 2.0, -2.0, 1.0, -1.0, 0.0, 0.0]

test "the limit is the same on both sides, in any unit and with any offset" {
  (unit, offset) = each((1.0, 0.0), (8.0.ldexp(-1074), 0.0), (1.0.ldexp(1021), 0.0), (1.0, 1e15))
  values = spread.map(value => offset + unit * value)
  side = each(-1.0, 1.0)
  expect contradicts(values, offset + side * unit * 5.125)
  expect not contradicts(values, offset + side * unit * 4.875)
}

test "a mean that's just on the limit isn't contradicted" {
  expect not contradicts(spread, each(-5.0, 5.0))
}

test "values too far apart to subtract can still contradict a mean" {
  values = [-F64.max_value()] + List.filled(199, F64.max_value())
  expect contradicts(values, 0.0) and not contradicts(values, F64.max_value())
}

test "a gap of less than the last digit counts" {
  // Floats near 1e15 are an eighth apart, and the average is a quarter of that from the mean.
  expect contradicts([1e15, 1e15, 1e15, 1e15 + 0.125].repeat(100), 1e15)
}

expect contradicts([0.0, 5e-324], F64.max_value())
expect not contradicts([0.0, -0.0], 1.0)
