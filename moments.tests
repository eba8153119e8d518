fn moments_of(xs: [F64]) -> Moments {
  var moments = Moments()
  for x in xs { moments.add(x) }
  moments
}

test "the moments agree with the textbook's two passes" (first: i16, second: i16, rest: List<i16>) {
  xs = ([first, second] + rest).map(x => F64(x))
  mean = xs.sum() / F64(xs.size)
  variance = xs.sum(x => (x - mean) * (x - mean)) / F64(xs.size - 1)

  moments = moments_of(xs)
  expect moments.mean().is_near(mean, 1e-9)
  expect moments.standard_deviation().is_near(variance.sqrt(), 1e-9)
  expect moments.standard_error().is_near((variance / F64(xs.size)).sqrt(), 1e-9)
}

test "a tiny or a huge unit keeps its spread" {
  unit = each(1e-200, 1e200)
  moments = moments_of([unit, 3.0 * unit, 5.0 * unit])
  expect (moments.standard_deviation() / unit).is_near(2.0, 1e-12)
}

expect moments_of([1e12 + 1.0, 1e12 + 3.0, 1e12 + 5.0]).standard_deviation().is_near(2.0, 1e-12)
expect moments_of([0.1, 0.1, 0.1]).standard_deviation() == 0.0

test "the mean keeps moving when each step is too small for its last digit" {
  // Floats near 1e15 are an eighth apart, and after the first few no step is half that large.
  xs = List.filled(100, 1e15) + List.filled(300, 1e15 + 1.0)
  moments = moments_of(xs)
  expect moments.mean() == 1e15 + 0.75
  expect moments.standard_deviation().is_near((75.0 / 399.0).sqrt(), 1e-12)
}
