// Works out from the pilot's runs how well each plan would do.

import ./model { Output }
import ./moments { Moments }
import ./plan { Plan, SliceCount, Slicing, Trial }
import ./uniform

// `inputs` are those of the first run.
pub data Pair { inputs: List<F64>, first: Output, second: Output }

// Returns a trial of each plan, with every plan after those that leave out one of its techniques.
pub fn try_plans(pairs: [Pair], input_count: Size, slices: SliceCount) -> List<Trial> {
  singles = pairs.flat_map(pair => [pair.first.value, pair.second.value])
  averages = pairs.map(pair => model.average(pair.first, pair.second).value)
  var plain = Moments()
  for value in singles { plain.add(value) }

  var slicings: List<Slicing?> = [none]
  for input in 0..input_count { slicings.push(Slicing { input, slices }) }

  var trials = List<Trial>()
  for slicing in slicings {
    for is_mirrored in [false, true] {
      plan = Plan { is_mirrored, slicing }
      values = if is_mirrored { averages[..] } else { singles[..] }
      variance = variance_within(values, strata_of(pairs, plan), plan, plain.standard_deviation())

      // A pair costs two runs, so it has to halve the variance just to break even.
      trials.push(Trial { plan, relative_variance: variance * F64(plan.runs_per_observation()) })
    }
  }

  trials
}

// Returns the stratum that each of the plan's observations happened to fall in.
fn strata_of(pairs: [Pair], plan: Plan) -> List<Int> {
  slicing = plan.slicing else return List.filled(2 * pairs.size / plan.runs_per_observation(), 0)
  var strata = List<Int>()
  for pair in pairs {
    slice = uniform.slice_of(pair.inputs[slicing.input], slicing.slices)
    strata.push(plan.stratum_of(slice))
    if not plan.is_mirrored { strata.push(plan.stratum_of(slicing.slices - 1 - slice)) }
  }

  strata
}

// The variance of the values around their own strata's means, with `unit` as one deviation.
fn variance_within(values: [F64], strata: [Int], plan: Plan, unit: F64) -> F64 {
  if unit == 0.0 { return 1.0 }

  var groups = List.filled(plan.stratum_count(), Moments())
  for at, value in values { groups[strata[at]].add(value) }
  groups.retain(group => group.count >= 2)
  squares = groups.sum(group => (group.standard_deviation() / unit).powi(2) * F64(group.count - 1))
  squares / F64(groups.sum(group => group.count - 1))
}
