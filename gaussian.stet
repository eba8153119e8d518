// Turns a uniform number into a normal one, by Wichura's algorithm AS 241 (Applied Statistics,
// 1988). It has a ratio of two polynomials for each of three ranges.

must only panic explicitly

// The coefficients start from the constant term.
type Ratio { above: [F64; 8], below: [F64; 8] }

const center = Ratio {
  above: [
    3.3871328727963666080, 133.14166789178437745, 1971.5909503065514427, 13731.693765509461125,
    45921.953931549871457, 67265.770927008700853, 33430.575583588128105, 2509.0809287301226727,
  ],
  below: [
    1.0, 42.313330701600911252, 687.18700749205790830, 5394.1960214247511077,
    21213.794301586595867, 39307.895800092710610, 28729.085735721942674, 5226.4952788528545610,
  ],
}

const near_tail = Ratio {
  above: [
    1.42343711074968357734, 4.63033784615654529590, 5.76949722146069140550, 3.64784832476320460504,
    1.27045825245236838258, 0.241780725177450611770, 2.27238449892691845833e-2,
    7.74545014278341407640e-4,
  ],
  below: [
    1.0, 2.05319162663775882187, 1.67638483018380384940, 0.689767334985100004550,
    0.148103976427480074590, 1.51986665636164571966e-2, 5.47593808499534494600e-4,
    1.05075007164441684324e-9,
  ],
}

const far_tail = Ratio {
  above: [
    6.65790464350110377720, 5.46378491116411436990, 1.78482653991729133580, 0.296560571828504891230,
    2.65321895265761230930e-2, 1.24266094738807843860e-3, 2.71155556874348757815e-5,
    2.01033439929228813265e-7,
  ],
  below: [
    1.0, 0.599832206555887937690, 0.136929880922735805310, 1.48753612908506148525e-2,
    7.86869131145613259100e-4, 1.84631831751005468180e-5, 1.42151175831644588870e-7,
    2.04426310338993978564e-15,
  ],
}

fn Ratio.at(self, x: F64) -> F64 {
  var above = 0.0, below = 0.0
  for power in reverse 0..8 {
    above = above * x + @above[power]
    below = below * x + @below[power]
  }

  above / below
}

// Returns the number that a standard normal variable is below with this probability.
pub fn quantile(probability: F64) -> F64 {
  require 0.0 < probability < 1.0

  offset = probability - 0.5
  if offset.abs() <= 0.425 { return offset * center.at(0.180625 - offset * offset) }

  depth = (-min(probability, 1.0 - probability).ln()).sqrt()
  distance = if depth <= 5.0 { near_tail.at(depth - 1.6) } else { far_tail.at(depth - 5.0) }
  distance.copysign(offset)
}
