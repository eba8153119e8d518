// Draws a model's inputs.

import random { Rng }

// An input is the midpoint of one of this many equal cells, so it's never 0 or 1, and its
// mirror image is exactly another midpoint.
const cells = 1 << 52

fn midpoint(cell: Int) -> F64 { (F64(cell) + 0.5) / F64(cells) }

pub fn fill(edit inputs: [F64], edit rng: Rng) {
  for edit input in inputs { input = midpoint(rng.below(cells)) }
}

pub fn mirror(edit inputs: [F64]) {
  for edit input in inputs { input = 1.0 - input }
}

expect 1.0 - midpoint(0) == midpoint(cells - 1)
expect midpoint(0) > 0.0 and midpoint(cells - 1) < 1.0
