import random
import ./uniform

test "the normal distribution function undoes the quantile, far into the tail" {
  is_tail = each(false, true)
  for step in 1..2000 {
    probability = if is_tail { 0.75.powi(step) } else { F64(step) / 2000.0 }
    undone = (-quantile(probability) / 2.0.sqrt()).erfc() / 2.0
    expect (undone / probability).is_near(1.0, 1e-11)
  }
}

test "a mirrored input gives exactly the opposite number" (seed: Int) {
  var rng = random.new(seed), inputs = List.filled(50, 0.0)
  uniform.fill(edit inputs, edit rng)
  for input in inputs { expect quantile(1.0 - input) == -quantile(input) }
}

expect quantile(0.5) == 0.0
expect quantile(0.975).is_near(1.959963984540054, 1e-14)
