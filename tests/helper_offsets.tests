// A helper can be measured from any zero. The further off that is, the more of the helper and of
// its mean is lost to rounding, and the standard error has to own up to it.

import sharpen { Output, Setup }

// The helper is `10^power * (1 + digits / 256)` plus a part of the value, which it's in `amount`
// times.
data Part { power: Power, digits: u8, is_negative: Bool, amount: i8 }
type Power = Int where 0 <= it <= 15

fn Part.offset(self) -> F64 {
  size = 10.0.pow(F64(@power)) * (1.0 + F64(@digits) / 256.0)
  if @is_negative { -size } else { size }
}

// The second part has just two values, so its rounding errors don't average out either.
const part_means: List<F64> = [1.0 / 6.0, 0.35]

fn parts_of(u: [F64]) -> List<F64> {
  [(u[0] - u[1]).powi(2), if (u[2] - 0.5) * (u[3] - 0.5) > 0.0 { 0.7 } else { 0.0 }]
}

test "the estimate is within a few standard errors, whatever is added to the helpers" (
  parts: [Part; 2],
  slope: i8,
  valley: i8,
  seed: Int,
) {
  helper_means = List.filled_by(2, at => parts[at].offset() + part_means[at])
  report = sharpen.estimate(Setup { inputs: 5, budget: 4000, seed, helper_means }, u => {
    found = parts_of(u)
    helped = List.filled_by(2, at => F64(parts[at].amount) * found[at]).sum()

    // Mirroring removes the slope, and slices remove the steps of the valley.
    rest = F64(slope) * (u[0] - 0.5) + F64(valley) * ((u[4] - 0.5).abs() - 0.25).sign()
    Output {
      value: helped + rest,
      helpers: List.filled_by(2, at => parts[at].offset() + found[at]),
    }
  })

  // The 1e-12 is for the rounding of the value itself, which the standard error leaves out.
  exact = List.filled_by(2, at => F64(parts[at].amount) * part_means[at]).sum()
  expect report.estimate.is_near(exact, 6.0 * report.standard_error + 1e-12)
}
