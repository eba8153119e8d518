// The runs that make up the final average.

import random { Rng }
import ./model { Output, Shape }
import ./moments { Moments }
import ./outcomes { Outcomes }
import ./plan { Correction, Plan }
import ./problem { Problem }
import ./uniform

pub data Measurement {
  estimate: F64,
  standard_error: F64,
  runs: Int,
  // About how many plain runs would give the same standard error.
  equivalent_plain_runs: F64,
}

// With fewer than two observations, a stratum would have no standard error.
pub fn can_follow(plan: Plan, shape: Shape, most_runs: Int) -> Bool {
  most_runs / plan.runs_per_observation() >= 2 * plan.stratum_count()
    and (plan.slicing?.input else -1) < shape.inputs
    and plan.corrections.all(correction => correction.helper < shape.helper_means.size)
}

// Follows the plan for as many whole observations as fit in `most_runs`.
pub fn measure<E>(
  plan: Plan,
  shape: Shape,
  most_runs: Int,
  edit rng: Rng,
  simulate: fn([F64]) -> Output fails E,
) -> Measurement {
  require can_follow(plan, shape, most_runs)
  claim model.evaluate.calls.size <= most_runs except [simulate]
  claim if succeeds { model.evaluate never failed } except [simulate]
  claim if succeeds {
    model.evaluate.calls.size == result.runs and result.runs >= most_runs - 1
  } except [simulate]

  claim if succeeds {
    result.estimate.is_finite() and result.standard_error.is_finite()
  }

  // A mirrored pair counts as one observation, and any other run as one by itself.
  claim before combine(strata) {
    strata.sum(stratum => stratum.count) * (if plan.is_mirrored { 2 } else { 1 })
      == model.evaluate.calls.size
  } except [simulate]

  claim before model.evaluate(_, inputs) { uniform.are_inputs(inputs, shape.inputs) } except [
    simulate,
  ]

  // The second run of a pair mirrors the first.
  claim before model.evaluate(_, inputs) {
    if plan.is_mirrored and model.evaluate.calls.size % 2 == 1 {
      last model.evaluate(_, first) returned _ and uniform.mirrors(inputs, first)
    }
  } except [simulate]

  // The slices are visited in turn. A mirrored plan starts its pairs in the lower half, and their
  // second runs cover the upper half.
  claim before model.evaluate(_, inputs) {
    runs_in_one = if plan.is_mirrored { 2 } else { 1 }
    made = model.evaluate.calls.size
    if plan.slicing is some(slicing) and made % runs_in_one == 0 {
      last uniform.draw_in_slice(slice, slices) returned drawn
        and identical(inputs[slicing.input], drawn)
        and slices == slicing.slices
        and slice == made / runs_in_one % (slices / runs_in_one)
    }
  } except [simulate]

  // Each observation is made from the run or the pair that this call has just made, and no run is
  // in two of them.
  claim before corrected(output, followed, known) {
    runs = model.evaluate.calls
    identical(followed, plan)
      and identical(known, shape)
      and runs.size == (corrected.calls.size + 1) * (if plan.is_mirrored { 2 } else { 1 })
      and runs[runs.size - 1].result is some(latest)
      and if plan.is_mirrored {
        runs[runs.size - 2].result is some(first) and output.is_between(first, latest)
      } else {
        identical(output, latest)
      }
  } except [simulate]

  // The average is made from those observations alone, so no pilot run can be in it.
  claim before combine(strata) {
    every at, stratum in strata {
      identical(stratum.numbers, dealt_to(at, strata.size, corrected.calls))
    }
  } except [simulate]

  claim if succeeds {
    last combine returned (estimate, sampling_error)
      and identical(result.estimate, estimate)
      and last Outcomes.least_error returned least
      and identical(
        result.standard_error,
        max(sampling_error.hypot(rounding_error(plan, shape)), least),
      )
  } except [simulate]

  // The least error goes by every run's own value, before any pairing or correction.
  claim before Outcomes.least_error(outcomes, runs) {
    runs == model.evaluate.calls.size and are_values_of(outcomes.values, model.evaluate.calls)
  } except [simulate]

  claim if succeeds {
    last Outcomes.least_error returned least and result.standard_error >= least
  } except [simulate]

  observations = most_runs / plan.runs_per_observation()
  var inputs = List.filled(shape.inputs, 0.0), strata = List.filled(plan.stratum_count(), Moments())

  // Taken together, the runs are spread as plain ones would be, until they're paired or corrected.
  // Their values are halved here, so that no two are too far apart to subtract.
  var halves = Moments(), outcomes = Outcomes()
  for observation in 0..observations {
    invariant corrected.calls.size == observation
    invariant model.evaluate.calls.size == observation * (if plan.is_mirrored { 2 } else { 1 })
    invariant are_values_of(outcomes.values, model.evaluate.calls)
    invariant every at, part in strata {
      identical(part.numbers, dealt_to(at, strata.size, corrected.calls))
    }

    invariant every at, part in strata {
      part.count
        >= (if observation > at + strata.size { 2 } else if observation > at { 1 } else { 0 })
    }

    stratum = observation % strata.size
    uniform.fill(edit inputs, edit rng)
    if plan.slicing is some(slicing) {
      inputs[slicing.input] = uniform.draw_in_slice(stratum, slicing.slices, edit rng)
    }

    var output = model.evaluate(shape, inputs, simulate)
    halves.add(output.value / 2.0)
    outcomes.add(output.value)
    if plan.is_mirrored {
      uniform.mirror(edit inputs)
      second = model.evaluate(shape, inputs, simulate)
      halves.add(second.value / 2.0)
      outcomes.add(second.value)
      output = model.average(output, second)
    }

    strata[stratum].add(corrected(output, plan, shape))
  }

  // These are the `require`s of `combine` and `plain_runs_for`.
  prove halves.count >= 2 and every stratum in strata { stratum.count >= 2 }
  (estimate, sampling_error) = combine(strata)
  runs = observations * plan.runs_per_observation()
  measured_error = sampling_error.hypot(rounding_error(plan, shape))
  standard_error = max(measured_error, outcomes.least_error(runs))
  if not (estimate.is_finite() and standard_error.is_finite()) { fail Problem.overflow }

  equivalent_plain_runs = plain_runs_for(standard_error, halves)
  Measurement { estimate, standard_error, runs, equivalent_plain_runs }
}

// The observations that one stratum gets, when they're dealt out in turn.
spec fn dealt_to(stratum: Int, strata: Int, observations: [CallOf<corrected>]) -> [F64] {
  newest = observations.last() else return []
  earlier = dealt_to(stratum, strata, observations[..observations.size - 1])
  if strata > 0 and (observations.size - 1) % strata == stratum and newest.result is some(value) {
    earlier + [value]
  } else {
    earlier
  }
}

spec fn are_values_of(values: [F64], runs: [CallOf<model.evaluate>]) -> Bool {
  values.size == runs.size and every at, run in runs {
    run.result is some(output) and identical(output.value, values[at])
  }
}

// Returns infinity if the plan removed all the error from values that did vary.
fn plain_runs_for(standard_error: F64, halves: Moments) -> F64 {
  require halves.count >= 2

  half_deviation = halves.standard_deviation()

  // Nothing varied, so nothing was gained or lost.
  if half_deviation == 0.0 and standard_error == 0.0 { return F64(halves.count) }
  4.0 * (half_deviation / standard_error).powi(2)
}

fn corrected(output: Output, plan: Plan, shape: Shape) -> F64 {
  require output.helpers.size == shape.helper_means.size
  require plan.corrections.all(correction => correction.helper < shape.helper_means.size)
  claim identical(result, less_all(plan.corrections, output, shape.helper_means))

  var value = output.value
  for correction in plan.corrections {
    surplus = output.helpers[correction.helper] - shape.helper_means[correction.helper]
    value -= correction.coefficient * surplus
  }

  value
}

// The value, less each of the corrections.
spec fn less_all(corrections: [Correction], output: Output, means: [F64]) -> F64 {
  Correction { helper, coefficient } = corrections.last() else return output.value
  surplus = (output.helpers.get(helper) else F64.nan()) - (means.get(helper) else F64.nan())
  less_all(corrections[..corrections.size - 1], output, means) - coefficient * surplus
}

// About how far the corrections move the estimate because the helpers and their means are rounded.
// That can be the same in every observation, so their spread doesn't show it, and more runs don't
// shrink it.
fn rounding_error(plan: Plan, shape: Shape) -> F64 {
  require plan.corrections.all(correction => correction.helper < shape.helper_means.size)

  var error = 0.0
  for correction in plan.corrections {
    last_digit = shape.helper_means[correction.helper] * F64.epsilon() / 2.0
    error = error.hypot(correction.coefficient * last_digit)
  }

  error
}

// Returns the average and its standard error. The strata are equally likely, so they count equally,
// even if some got one more observation than the others.
fn combine(strata: [Moments]) -> (F64, F64) {
  require strata.all(stratum => stratum.count >= 2)

  var means = Moments(), error = 0.0
  for stratum in strata {
    means.add(stratum.mean())
    error = error.hypot(stratum.standard_error() / F64(strata.size))
  }

  (means.mean(), error)
}
