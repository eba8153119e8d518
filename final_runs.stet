// The runs that make up the final average.

import random { Rng }
import ./final_budget { FinalBudget }
import ./model { ModelOutput, Run, Shape }
import ./moments { Moments }
import ./outcomes { Outcomes }
import ./plan { Correction, JointPlan, Sampling }
import ./problem { Problem }
import ./retrying { Retries }
import ./uniform

// The figures of each value, in order.
pub data Measurement { values: List<Average>, runs: Int, retries: Int, runs_given_up: Int }

pub data Average {
  estimate: F64,
  standard_error: F64,
  // About how many plain runs would give the same standard error.
  equivalent_plain_runs: F64,
}

// One value's runs, before they're paired or corrected. Taken together, they're spread as plain
// ones would be. The values are halved, so that no two are too far apart to subtract.
type Spread { halves: Moments, outcomes: Outcomes }
  claim @halves.count == @outcomes.values.size

// With fewer than two observations, a stratum would have no standard error.
pub fn can_follow(plan: JointPlan, shape: Shape, most_runs: Int) -> Bool {
  sampling = Sampling.of(plan)
  most_runs / sampling.runs_per_observation() >= 2 * sampling.stratum_count()
    and (plan.slicing?.input else -1) < shape.inputs
    and plan.corrections.size == shape.values
    and plan.corrections.all(own => can_correct(own, shape))
}

fn can_correct(corrections: [Correction], shape: Shape) -> Bool {
  corrections.all(correction => correction.helper < shape.helper_means.size)
}

// Follows the plan for as many whole observations as fit in `most_calls`, along with their retries.
// Each run may be retried `retries_each` times, so long as its observation can still be finished.
// If that's all that stops a retry, and enough runs are finished, the observation is given up.
//
// That doesn't bias the average, even if the largest values fail most often. The finished
// observations would have fitted in any order, so each is as likely to be large as its stratum's
// first, which is never given up. Going on to another observation would spoil that.
pub fn measure<O: ModelOutput, E>(
  plan: JointPlan,
  shape: Shape,
  most_calls: Int,
  retries_each: Int,
  edit rng: Rng,
  simulate: fn([F64]) -> O fails E,
) -> Measurement {
  require can_follow(plan, shape, most_calls) and O.suits(shape.values)
  claim model.attempt.calls.size <= most_calls except [simulate]
  claim before Retries.try_run(retries) { retries.per_run == retries_each } except [simulate]
  claim if succeeds { make_run never failed and model.check never failed } except [simulate]
  claim if succeeds {
    Retries.try_run.calls.size == result.runs + result.runs_given_up
      and model.attempt.calls.size == result.runs + result.retries + result.runs_given_up
      and result.runs + result.retries + result.runs_given_up >= most_calls - 1
  } except [simulate]

  // Only the last observation can be given up, and no call is made after that.
  claim before Retries.try_run(_) { Retries.try_run never failed } except [simulate]
  claim if succeeds {
    0 <= result.runs_given_up <= runs_in_one(plan)
      and (result.runs_given_up > 0) == (Retries.try_run failed)
  } except [simulate]

  // Enough runs are finished for one to be given up just if there are 8, and two for each slice.
  claim before make_run(_, _, budget) {
    finished = corrected.calls.size * runs_in_one(plan)
    has_enough = finished >= 8 and finished >= 2 * (plan.slicing?.slices else 0)
    (budget.runs >= budget.least_runs) == has_enough
  } except [simulate]

  // One more retry wouldn't have left the calls to finish its observation.
  claim if succeeds and result.runs_given_up > 0 {
    unmade = if plan.is_mirrored and result.runs_given_up == 1 { 1 } else { 0 }
    model.attempt.calls.size + unmade == most_calls
  } except [simulate]

  claim if succeeds {
    result.values.size == shape.values and every average in result.values {
      average.estimate.is_finite() and average.standard_error.is_finite()
    }
  }

  // A mirrored pair counts as one observation, and any other run as one by itself.
  claim before average_of(strata) {
    strata.sum(stratum => stratum.count) * runs_in_one(plan) == finished_runs(plan)
  } except [simulate]

  claim before make_run(_, inputs) { uniform.are_inputs(inputs, shape.inputs) } except [simulate]

  // The second run of a pair mirrors the first.
  claim before make_run(_, inputs) {
    if plan.is_mirrored and make_run.calls.size % 2 == 1 {
      last make_run(_, first) returned _ and uniform.mirrors(inputs, first)
    }
  } except [simulate]

  // The slices are visited in turn. A mirrored plan starts its pairs in the lower half, and their
  // second runs cover the upper half.
  claim before make_run(_, inputs) {
    made = make_run.calls.size
    if plan.slicing is some(slicing) and made % runs_in_one(plan) == 0 {
      last uniform.draw_in_slice(slice, slices) returned drawn
        and identical(inputs[slicing.input], drawn)
        and slices == slicing.slices
        and slice == made / runs_in_one(plan) % (slices / runs_in_one(plan))
    }
  } except [simulate]

  // Each observation is made from the run or the pair that this call has just made, and no run is
  // in two of them.
  claim before corrected(output, followed, known) {
    runs = make_run.calls
    identical(followed, plan)
      and identical(known, shape)
      and runs.size == (corrected.calls.size + 1) * runs_in_one(plan)
      and runs[runs.size - 1].result is some(some(latest))
      and if plan.is_mirrored {
        runs[runs.size - 2].result is some(some(first)) and output.is_between(first, latest)
      } else {
        identical(output, latest)
      }
  } except [simulate]

  // Each value's average is made from those observations alone, so no pilot run can be in it.
  claim before average_of(strata, _, corrections, known) {
    value = average_of.calls.size
    value < shape.values
      and identical(corrections, plan.corrections[value])
      and identical(known, shape)
      and every at, stratum in strata {
        identical(stratum.numbers, dealt_to(at, strata.size, value, corrected.calls))
      }
  } except [simulate]

  // Its least error goes by its own value in every finished run, before any pairing or correction.
  claim before average_of(_, spread) {
    spread.outcomes.values.size == finished_runs(plan)
      and are_values_of(spread.outcomes.values, average_of.calls.size, make_run.calls)
  } except [simulate]

  claim if succeeds { are_results_of(result.values, average_of.calls) } except [simulate]

  sampling = Sampling.of(plan)
  stratum_count = sampling.stratum_count()
  var budget = FinalBudget(sampling, most_calls, retries_each)
  var inputs = List.filled(shape.inputs, 0.0), observation = 0, runs_given_up = 0
  var strata = List.filled(shape.values, List.filled(stratum_count, Moments()))
  var spreads = List.filled(shape.values, Spread { halves: Moments(), outcomes: Outcomes() })
  while budget.covers_an_observation() {
    decreases most_calls - budget.runs
    invariant budget.runs == make_run.calls.size and budget.runs == Retries.try_run.calls.size
    invariant model.attempt.calls.size == budget.runs + budget.retries.made <= most_calls
    invariant 0 <= budget.retries.made <= max(most_calls - budget.least_runs, 0)
    invariant corrected.calls.size == observation
    invariant make_run.calls.size == observation * runs_in_one(plan)
    invariant every value, spread in spreads {
      spread.outcomes.values.size == budget.runs
        and are_values_of(spread.outcomes.values, value, make_run.calls)
    }

    invariant every own in strata {
      own.size == stratum_count and own.sum(part => part.count) == observation
    }

    invariant every value, own in strata {
      every at, part in own {
        identical(part.numbers, dealt_to(at, stratum_count, value, corrected.calls))
      }
    }

    invariant every own in strata {
      every at, part in own {
        part.count
          >= (if observation > at + stratum_count { 2 } else if observation > at { 1 } else { 0 })
      }
    }

    stratum = observation % stratum_count
    uniform.fill(edit inputs, edit rng)
    if plan.slicing is some(slicing) {
      inputs[slicing.input] = uniform.draw_in_slice(stratum, slicing.slices, edit rng)
    }

    var output = make_run(shape, inputs, edit budget, simulate) else {
      runs_given_up = 1
      break
    }

    // This is the `require` of `note`.
    prove spreads.size == output.value_count()
    if plan.is_mirrored {
      uniform.mirror(edit inputs)
      second = make_run(shape, inputs, edit budget, simulate) else {
        runs_given_up = 2
        break
      }

      // The first run is only noted now, since it would have been given up with the second.
      note(edit spreads, output)

      // This is the `require` of `note`.
      prove spreads.size == second.value_count()
      note(edit spreads, second)
      output = model.average(output, second)
    } else {
      note(edit spreads, output)
    }

    budget.finish_observation()
    left = corrected(output, plan, shape)

    // This is the `require` of `deal`.
    prove strata.size == left.value_count() and every own in strata { 0 <= stratum < own.size }
    deal(edit strata, stratum, left)
    observation += 1
  }

  var values = List<Average>()
  for value, corrections in plan.corrections {
    // This is the `require` of `average_of`.
    prove spreads[value].halves.count >= 2
      and strata[value].all(part => part.count >= 2)
      and can_correct(corrections, shape)
    values.push(average_of(strata[value], spreads[value], corrections, shape))
  }

  Measurement { values, runs: budget.runs, retries: budget.retries.made, runs_given_up }
}

// Returns none if the run is given up. If it weren't inline, the package's cost for each run would
// be about half as much again.
inline fn make_run<O: ModelOutput, E>(
  shape: Shape,
  inputs: [F64],
  edit budget: FinalBudget,
  simulate: fn([F64]) -> O fails E,
) -> Run? {
  require O.suits(shape.values)
  claim if succeeds and result is some(run) { run.is_good(shape) }
  claim before Retries.try_run(_, given) {
    identical(given, inputs) and Retries.try_run never called
  } except [simulate]

  // A run that gave an output is never given up, even if that's a bad one.
  claim if succeeds { (result is none) == (Retries.try_run failed) } except [simulate]

  // One that gave none is given up just if it has a retry left, and enough runs are finished.
  claim if Retries.try_run failed {
    has_retry_left = budget.retries.made - old budget.retries.made < budget.retries.per_run
    succeeds == (has_retry_left and budget.runs >= budget.least_runs)
  } except [simulate]

  may_give_up = budget.may_give_up()
  spare_calls = budget.spare_calls()
  output = budget.retries.try_run(inputs, spare_calls, simulate) catch failure {
    if may_give_up { return none }
    fail failure
  }

  model.check(output, inputs, shape)
}

// Adds each of a run's values to its own spread.
fn note(edit spreads: [Spread], run: Run) {
  require spreads.size == run.value_count()
  claim every value, spread in spreads {
    identical(spread.outcomes.values, (old spreads)[value].outcomes.values + [run.value(value)])
  }

  for value in 0..run.value_count() {
    spreads[value].halves.add(run.value(value) / 2.0)
    spreads[value].outcomes.add(run.value(value))
  }
}

// Adds each of an observation's values to this one of the value's own strata.
fn deal(edit strata: [List<Moments>], stratum: Int, observation: Run) {
  require strata.size == observation.value_count()
  require strata.all(own => 0 <= stratum < own.size)
  claim every value, own in strata {
    earlier = (old strata)[value]
    own.size == earlier.size
      and own.sum(part => part.count) == earlier.sum(part => part.count) + 1
      and identical(own[stratum].numbers, earlier[stratum].numbers + [observation.value(value)])
      and every at, part in own { at == stratum or identical(part, earlier[at]) }
  }

  for value in 0..observation.value_count() {
    // This shows that the index fits.
    prove 0 <= stratum < strata[value].size
    strata[value][stratum].add(observation.value(value))
  }
}

// Works out one value's figures.
fn average_of(
  strata: [Moments],
  spread: Spread,
  corrections: [Correction],
  shape: Shape,
) -> Average {
  require spread.halves.count >= 2 and strata.all(stratum => stratum.count >= 2)
  require can_correct(corrections, shape)
  claim if succeeds {
    result.estimate.is_finite() and result.standard_error.is_finite()
  }

  claim before combine(combined) { identical(combined, strata) }
  claim before Outcomes.least_error(outcomes, runs) {
    identical(outcomes, spread.outcomes) and runs == outcomes.values.size
  }

  claim if succeeds {
    last combine returned (estimate, sampling_error)
      and identical(result.estimate, estimate)
      and last Outcomes.least_error returned least
      and identical(
        result.standard_error,
        max(sampling_error.hypot(rounding_error(corrections, shape)), least),
      )
  }

  claim if succeeds {
    last Outcomes.least_error returned least and result.standard_error >= least
  }

  (estimate, sampling_error) = combine(strata)
  measured_error = sampling_error.hypot(rounding_error(corrections, shape))
  standard_error = max(measured_error, spread.outcomes.least_error(spread.halves.count))
  if not (estimate.is_finite() and standard_error.is_finite()) { fail Problem.overflow }

  equivalent_plain_runs = plain_runs_for(standard_error, spread.halves)
  Average { estimate, standard_error, equivalent_plain_runs }
}

// What one stratum gets of one value, when the observations are dealt out in turn.
spec fn dealt_to(
  stratum: Int,
  strata: Int,
  value: Int,
  observations: [CallOf<corrected>],
) -> [F64] {
  newest = observations.last() else return []
  earlier = dealt_to(stratum, strata, value, observations[..observations.size - 1])
  is_its_turn = strata > 0 and (observations.size - 1) % strata == stratum
  if is_its_turn and newest.result is some(run) and 0 <= value < run.value_count() {
    earlier + [run.value(value)]
  } else {
    earlier
  }
}

// How many runs make one observation. The claims don't ask the plan, whose answer they check.
spec fn runs_in_one(plan: JointPlan) -> Int {
  if plan.is_mirrored { 2 } else { 1 }
}

// How many runs there have been, apart from any that were given up.
spec fn finished_runs(plan: JointPlan) -> Int {
  made = make_run.calls.size
  if not (make_run returned none) {
    made
  } else if plan.is_mirrored and made % 2 == 0 {
    made - 2
  } else {
    made - 1
  }
}

// Whether these are one value's numbers in the earliest of the runs.
spec fn are_values_of(numbers: [F64], value: Int, runs: [CallOf<make_run>]) -> Bool {
  numbers.size <= runs.size and every at, number in numbers {
    runs[at].result is some(some(output))
      and 0 <= value < output.value_count()
      and identical(output.value(value), number)
  }
}

spec fn are_results_of(averages: [Average], calls: [CallOf<average_of>]) -> Bool {
  averages.size == calls.size
    and every at, call in calls { identical(call.result, some(averages[at])) }
}

// Returns infinity if the plan removed all the error from values that did vary.
fn plain_runs_for(standard_error: F64, halves: Moments) -> F64 {
  require halves.count >= 2

  half_deviation = halves.standard_deviation()

  // Nothing varied, so nothing was gained or lost.
  if half_deviation == 0.0 and standard_error == 0.0 { return F64(halves.count) }
  4.0 * (half_deviation / standard_error).powi(2)
}

// Takes each value's own corrections from it. The first is set by its name, because setting it by
// its position would keep the run out of the processor's registers.
fn corrected(take output: Run, plan: JointPlan, shape: Shape) -> Run {
  require output.has_shape(plan.corrections.size, shape.helper_means.size)
  require plan.corrections.all(own => can_correct(own, shape))
  claim result.value_count() == plan.corrections.size
  claim every value, own in plan.corrections {
    identical(
      result.value(value),
      less_all(own, (old output).value(value), (old output).helpers, shape.helper_means),
    )
  }

  output.first_value = subtract(plan.corrections[0], output.first_value, output.helpers, shape)
  for at in 0..output.other_values.size {
    output.other_values[at] =
      subtract(plan.corrections[at + 1], output.other_values[at], output.helpers, shape)
  }

  output
}

fn subtract(corrections: [Correction], value: F64, helpers: [F64], shape: Shape) -> F64 {
  require helpers.size == shape.helper_means.size and can_correct(corrections, shape)
  claim identical(result, less_all(corrections, value, helpers, shape.helper_means))

  var left = value
  for correction in corrections {
    surplus = helpers[correction.helper] - shape.helper_means[correction.helper]
    left -= correction.coefficient * surplus
  }

  left
}

// The value, less each of the corrections.
spec fn less_all(corrections: [Correction], value: F64, helpers: [F64], means: [F64]) -> F64 {
  Correction { helper, coefficient } = corrections.last() else return value
  surplus = (helpers.get(helper) else F64.nan()) - (means.get(helper) else F64.nan())
  less_all(corrections[..corrections.size - 1], value, helpers, means) - coefficient * surplus
}

// About how far the corrections move the estimate because the helpers and their means are rounded.
// That can be the same in every observation, so their spread doesn't show it, and more runs don't
// shrink it.
fn rounding_error(corrections: [Correction], shape: Shape) -> F64 {
  require can_correct(corrections, shape)

  var error = 0.0
  for correction in corrections {
    last_digit = shape.helper_means[correction.helper] * F64.epsilon() / 2.0
    error = error.hypot(correction.coefficient * last_digit)
  }

  error
}

// Returns the average and its standard error. The strata are equally likely, so they count equally,
// even if some got one more observation than the others.
fn combine(strata: [Moments]) -> (F64, F64) {
  require strata.all(stratum => stratum.count >= 2)

  var means = Moments(), error = 0.0
  for stratum in strata {
    means.add(stratum.mean())
    error = error.hypot(stratum.standard_error() / F64(strata.size))
  }

  (means.mean(), error)
}
