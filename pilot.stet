// The runs that choose the plan. They're all mirrored pairs, since each half of a pair is also a
// plain run, so the same runs can try every plan.

import random { Rng }
import ./model { Output }
import ./plan { SliceCount, Trial }
import ./trials { Pair }
import ./uniform

pub fn run<E>(
  input_count: Size,
  pair_count: Int,
  slices: SliceCount,
  edit rng: Rng,
  simulate: fn([F64]) -> Output fails E,
) -> List<Trial> {
  var inputs = List.filled(input_count, 0.0), pairs = List<Pair>()
  for _ in 0..pair_count {
    uniform.fill(edit inputs, edit rng)
    first = model.evaluate(inputs, simulate)
    var mirrored = copy inputs
    uniform.mirror(edit mirrored)
    second = model.evaluate(mirrored, simulate)
    pairs.push(Pair { inputs, first, second })
  }

  trials.try_plans(pairs, input_count, slices)
}
