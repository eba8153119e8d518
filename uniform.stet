// Draws a model's inputs.

must only panic explicitly

import random { Rng }
import ./plan { SliceCount }

// An input is the midpoint of one of this many equal cells, so it's never 0 or 1, and its
// mirror image is exactly another midpoint.
const cells = 1 << 52

// The first and the last midpoints are this far from 0 and 1.
const margin = 0.5 / F64(cells)

pub fn is_input(number: F64) -> Bool { margin <= number <= 1.0 - margin }

pub fn are_inputs(numbers: [F64], count: Int) -> Bool {
  numbers.size == count and numbers.all(number => is_input(number))
}

pub spec fn mirrors(second: [F64], first: [F64]) -> Bool {
  second.size == first.size and every at, input in second { identical(input, 1.0 - first[at]) }
}

fn midpoint(cell: Int) -> F64 {
  claim if 0 <= cell < cells { is_input(result) }

  (F64(cell) + 0.5) / F64(cells)
}

pub fn fill(edit inputs: [F64], edit rng: Rng) {
  claim are_inputs(inputs, (old inputs).size)

  for edit input in inputs { input = midpoint(rng.below(cells)) }
}

// Draws an input from one slice. The slices are numbered from 0.
pub fn draw_in_slice(slice: Int, slices: SliceCount, edit rng: Rng) -> F64 {
  require 0 <= slice < slices
  claim is_input(result)

  width = cells / slices
  midpoint(slice * width + rng.below(width))
}

pub fn slice_of(input: F64, slices: SliceCount) -> Int {
  require is_input(input)
  claim 0 <= result < slices

  (input * F64(slices)).floor().to_int(0, slices - 1) else never
}

pub fn mirror(edit inputs: [F64]) {
  claim mirrors(inputs, old inputs)
  claim if are_inputs(old inputs, inputs.size) { are_inputs(inputs, inputs.size) }

  for edit input in inputs { input = 1.0 - input }
}

expect 1.0 - midpoint(0) == midpoint(cells - 1)
expect midpoint(0) > 0.0 and midpoint(cells - 1) < 1.0

test "a draw lands in its slice, and its mirror image in the opposite one" (seed: Int) {
  var rng = random.new(seed)
  slices: SliceCount = each(4, 128)
  for slice in 0..slices {
    input = draw_in_slice(slice, slices, edit rng)
    expect slice_of(input, slices) == slice and slice_of(1.0 - input, slices) == slices - 1 - slice
  }
}
