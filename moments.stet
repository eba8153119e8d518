// The running mean and spread of a stream of numbers, by Welford's method.

must only panic explicitly

pub type Moments {
  pub readonly count: Size = 0,
  // The mean is kept as an offset from the first number. If it were kept whole, a mean that's large
  // beside the spread would stop moving, once each step was too small to change its last digit.
  first: F64 = 0.0,
  offset: F64 = 0.0,
  // The squared deviations add up to `squares * scale * scale`. Without the scale, numbers near
  // 1e-200 would seem to have no spread, and numbers near 1e200 an infinite one.
  scale: F64 = 0.0,
  squares: F64 = 0.0,
  // All that was added, so that a claim can say what an average was made from.
  pub readonly numbers: ProofOnly<List<F64>> = proof_only([]),
}
  claim @count == @numbers.size

pub fn Moments.new() -> Moments { Moments {} }

pub fn Moments.add(edit self, x: F64) {
  claim identical(@numbers, old @numbers + [x])

  @numbers = proof_only(@numbers + [x])
  @count += 1
  if @count == 1 { @first = x }
  share = 1.0 / F64(@count)
  deviation = x - @first - @offset
  @offset += share * deviation
  if deviation == 0.0 { return }

  if deviation.abs() > @scale {
    @squares *= (@scale / deviation).powi(2)
    @scale = deviation.abs()
  }

  @squares += (deviation / @scale).powi(2) * (1.0 - share)
}

pub fn Moments.mean(self) -> F64 { @first + @offset }

pub fn Moments.standard_deviation(self) -> F64 {
  require @count >= 2

  @scale * (@squares / F64(@count - 1)).sqrt()
}

// The standard error of the mean, if the numbers were independent.
pub fn Moments.standard_error(self) -> F64 {
  require @count >= 2

  @standard_deviation() / F64(@count).sqrt()
}
