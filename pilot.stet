// The runs that choose the plan. They're all mirrored pairs, since each half of a pair is also a
// plain run, so the same runs can try every plan.

import random { Rng }
import ./model { Output, Shape }
import ./plan { SliceCount, Trial }
import ./trials { Pair }
import ./uniform

pub fn run<E>(
  shape: Shape,
  pair_count: Int,
  slices: SliceCount,
  edit rng: Rng,
  simulate: fn([F64]) -> Output fails E,
) -> List<Trial> {
  require pair_count >= 0
  claim model.evaluate.calls.size <= 2 * pair_count except [simulate]
  claim if succeeds { model.evaluate.calls.size == 2 * pair_count } except [simulate]

  var inputs = List.filled(shape.inputs, 0.0), pairs = List<Pair>()
  for _ in 0..pair_count {
    uniform.fill(edit inputs, edit rng)
    first = model.evaluate(shape, inputs, simulate)
    var mirrored = copy inputs
    uniform.mirror(edit mirrored)
    second = model.evaluate(shape, mirrored, simulate)
    pairs.push(Pair { inputs, first, second })
  }

  trials.try_plans(pairs, slices)
}
