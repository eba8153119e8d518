// The runs that make up the final average.
//
// `must only panic explicitly` can't use claims in a generic function, so where `stet check` can't
// show that a call meets its `require`, a `prove` step does. See "Working on the package" in
// README.md.

import random { Rng }
import ./averages { Average }
import ./correcting { can_correct, subtract_corrections }
import ./final_budget { FinalBudget }
import ./model { Run, Shape }
import ./plan { JointPlan, Sampling, Slicing }
import ./retrying { Retries }
import ./tally { Tally }
import ./uniform

// The figures of each value, in order.
pub data Measurement { values: List<Average>, runs: Int, retries: Int, runs_given_up: Int }

// With fewer than two observations, a stratum would have no standard error.
pub fn can_follow(plan: JointPlan, shape: Shape, most_calls: Int) -> Bool {
  sampling = Sampling.of(plan)
  most_calls / sampling.runs_per_observation() >= 2 * sampling.stratum_count()
    and (plan.slicing?.input else -1) < shape.inputs
    and plan.corrections.size == shape.values
    and plan.corrections.all(own => can_correct(own, shape))
}

// Follows the plan for as many whole observations as fit in `most_calls`, along with their retries.
// Each run may be retried `retries_each` times, so long as its observation can still be finished.
// If that's all that stops a retry, and enough runs are finished, the observation is given up.
//
// That doesn't bias the average, even if the largest values fail most often. The finished
// observations would have fitted in any order, so each is as likely to be large as its stratum's
// first, which is never given up. Going on to another observation would spoil that.
pub fn measure<E>(
  plan: JointPlan,
  shape: Shape,
  most_calls: Int,
  retries_each: Int,
  edit rng: Rng,
  simulate: fn([F64]) -> Run? fails E,
) -> Measurement {
  require can_follow(plan, shape, most_calls)
  claim model.attempt.calls.size <= most_calls except [simulate]
  claim before Retries.try_run(retries) { retries.per_run == retries_each } except [simulate]
  claim if succeeds { make_run never failed and model.check never failed } except [simulate]
  claim if succeeds {
    Retries.try_run.calls.size == result.runs + result.runs_given_up
      and model.attempt.calls.size == result.runs + result.retries + result.runs_given_up
      and result.runs + result.retries + result.runs_given_up >= most_calls - 1
  } except [simulate]

  // Only the last observation can be given up, and no call is made after that.
  claim before Retries.try_run(_) { Retries.try_run never failed } except [simulate]
  claim if succeeds {
    0 <= result.runs_given_up <= runs_in_one(plan)
      and (result.runs_given_up > 0) == (Retries.try_run failed)
  } except [simulate]

  // Enough runs are finished for one to be given up just if there are 8, and two for each slice.
  claim before make_run(_, _, budget) {
    finished = subtract_corrections.calls.size * runs_in_one(plan)
    has_enough = finished >= 8 and finished >= 2 * (plan.slicing?.slices else 0)
    (budget.runs() >= budget.least_runs) == has_enough
  } except [simulate]

  // One more retry wouldn't have left the calls to finish its observation.
  claim if succeeds and result.runs_given_up > 0 {
    unmade = if plan.is_mirrored and result.runs_given_up == 1 { 1 } else { 0 }
    model.attempt.calls.size + unmade == most_calls
  } except [simulate]

  claim if succeeds {
    result.values.size == shape.values and every average in result.values {
      average.estimate.is_finite() and average.standard_error.is_finite()
    }
  }

  // A mirrored pair counts as one observation, and any other run as one by itself.
  claim before Tally.averages(tally) {
    tally.observations.size * runs_in_one(plan) == finished_runs(plan)
  } except [simulate]

  claim before Retries.try_run(_, inputs) {
    uniform.are_inputs(inputs, shape.inputs)
      and mirrors_if_second(inputs, plan)
      and is_in_next_slice_if_first(inputs, plan)
  } except [simulate]

  claim before subtract_corrections(output, followed, known) {
    identical(followed, plan) and identical(known, shape) and is_latest_observation(output, plan)
  } except [simulate]

  // Each value's average is made from those observations alone, so no pilot run can be in it. Its
  // least error goes by its own value in every finished run, before any pairing or correction.
  claim before Tally.averages(tally, followed, known) {
    identical(followed, plan)
      and identical(known, shape)
      and has_observations(tally, subtract_corrections.calls)
      and has_runs(tally, finished_runs(plan), make_run.calls)
  } except [simulate]

  claim if succeeds {
    last Tally.averages returned values and identical(values, result.values)
  } except [simulate]

  sampling = Sampling.of(plan)
  var budget = FinalBudget(sampling, most_calls, retries_each)
  var tally = Tally(shape.values, sampling.stratum_count())
  var inputs = List.filled(shape.inputs, 0.0), runs_given_up = 0
  while budget.covers_an_observation() {
    decreases most_calls - budget.runs()
    invariant budget.runs_per_observation == runs_in_one(plan)
    invariant Retries.try_run.calls.size == make_run.calls.size
    invariant budget.runs() == make_run.calls.size
    invariant model.attempt.calls.size == budget.runs() + budget.retries.made <= most_calls
    invariant 0 <= budget.retries.made <= max(most_calls - budget.least_runs, 0)
    invariant tally.strata.size == shape.values and tally.stratum_count == sampling.stratum_count()
    invariant budget.observations == tally.observations.size
    invariant make_run.calls.size == tally.observations.size * runs_in_one(plan)
    invariant has_runs(tally, budget.runs(), make_run.calls)
    invariant has_observations(tally, subtract_corrections.calls)

    // This proves that `observe` won't panic at its `require`.
    prove can_draw(plan.slicing, tally.next_stratum, inputs.size)
    runs_given_up = observe(plan, shape, edit inputs, edit budget, edit tally, edit rng, simulate)
    if runs_given_up > 0 { break }
  }

  // This proves that `averages` won't panic at its `require`.
  prove tally.has_enough()
    and plan.corrections.size == tally.strata.size
    and plan.corrections.all(own => can_correct(own, shape))
  values = tally.averages(plan, shape)
  Measurement { values, runs: budget.runs(), retries: budget.retries.made, runs_given_up }
}

// Makes one run or one mirrored pair, and adds it to the tally. Returns how many runs were given up
// instead.
inline fn observe<E>(
  plan: JointPlan,
  shape: Shape,
  edit inputs: [F64],
  edit budget: FinalBudget,
  edit tally: Tally,
  edit rng: Rng,
  simulate: fn([F64]) -> Run? fails E,
) -> Int {
  require can_draw(plan.slicing, tally.next_stratum, inputs.size)
  require tally.spreads.size == shape.values and tally.strata.size == shape.values

  draw_inputs(edit inputs, plan.slicing, tally.next_stratum, edit rng)
  var output = make_run(shape, inputs, edit budget, simulate) else return 1

  if plan.is_mirrored {
    uniform.mirror(edit inputs)
    second = make_run(shape, inputs, edit budget, simulate) else return 2

    // The first run is only noted now, since it would have been given up with the second.
    tally.note(output)

    tally.note(second)
    output = model.average(output, second)
  } else {
    tally.note(output)
  }

  budget.finish_observation()
  observation = subtract_corrections(output, plan, shape)

  tally.deal(observation)
  0
}

// Draws the inputs of an observation's first run. If one is sliced, it's drawn from this slice.
fn draw_inputs(edit inputs: [F64], slicing: Slicing?, slice: Int, edit rng: Rng) {
  require can_draw(slicing, slice, inputs.size)

  uniform.fill(edit inputs, edit rng)
  if slicing is some(sliced) {
    inputs[sliced.input] = uniform.draw_in_slice(slice, sliced.slices, edit rng)
  }
}

fn can_draw(slicing: Slicing?, slice: Int, input_count: Int) -> Bool {
  if slicing is some(sliced) {
    sliced.input < input_count and 0 <= slice < sliced.slices
  } else {
    true
  }
}

// Returns none if the run is given up. If it weren't inline, the package's cost for each run would
// be about half as much again.
inline fn make_run<E>(
  shape: Shape,
  inputs: [F64],
  edit budget: FinalBudget,
  simulate: fn([F64]) -> Run? fails E,
) -> Run? {
  claim if succeeds and result is some(run) { run.is_good(shape) }
  claim before Retries.try_run(_, given) {
    identical(given, inputs) and Retries.try_run never called
  } except [simulate]

  // Its retries are counted and stay within the spare calls. Nothing else in the budget changes.
  spec most = max((old budget).spare_calls() - old budget.retries.made, 0)
  claim 0 <= budget.retries.made - old budget.retries.made <= most
  claim model.attempt.calls.size <= 1 + most except [simulate]
  claim model.attempt.calls.size == 1 + budget.retries.made - old budget.retries.made
    and Retries.try_run.calls.size == 1 except [simulate]
  claim identical(budget, FinalBudget { ..old budget, retries: budget.retries })
    and budget.retries.per_run == old budget.retries.per_run

  // A run that gave an output is never given up, even if that's a bad one.
  claim if succeeds {
    (result is none) == (Retries.try_run failed) and model.check never failed
  } except [simulate]

  // One that gave none is given up just if it has a retry left, and enough runs are finished.
  claim if Retries.try_run failed {
    has_retry_left = budget.retries.made - old budget.retries.made < old budget.retries.per_run
    succeeds == (has_retry_left and (old budget).runs() >= old budget.least_runs)
  } except [simulate]

  claim if succeeds and result is none {
    budget.retries.made - old budget.retries.made == most
      and (old budget).runs() >= old budget.least_runs
  }

  earlier_retries = budget.retries.made
  spare_calls = budget.spare_calls()
  output = budget.retries.try_run(inputs, spare_calls, simulate) catch failure {
    if budget.may_give_up(budget.retries.made - earlier_retries) { return none }
    fail failure
  }

  model.check(output, inputs, shape)
}

// The second run of a pair mirrors the first.
spec fn mirrors_if_second(inputs: [F64], plan: JointPlan) -> Bool {
  if plan.is_mirrored and Retries.try_run.calls.size % 2 == 1 {
    last Retries.try_run(_, first) returned _ and uniform.mirrors(inputs, first)
  }
}

// The slices are visited in turn. A mirrored plan starts its pairs in the lower half, and their
// second runs cover the upper half.
spec fn is_in_next_slice_if_first(inputs: [F64], plan: JointPlan) -> Bool {
  made = Retries.try_run.calls.size
  if plan.slicing is some(slicing) and made % runs_in_one(plan) == 0 {
    last uniform.draw_in_slice(slice, slices) returned drawn
      and slicing.input < inputs.size
      and identical(inputs[slicing.input], drawn)
      and slices == slicing.slices
      and slice == made / runs_in_one(plan) % (slices / runs_in_one(plan))
  }
}

// Each observation is made from the run or the pair that has just been made, and no run is in two
// of them.
spec fn is_latest_observation(output: Run, plan: JointPlan) -> Bool {
  runs = make_run.calls
  runs.size == (subtract_corrections.calls.size + 1) * runs_in_one(plan)
    and runs[runs.size - 1].result is some(some(latest))
    and if plan.is_mirrored {
      runs[runs.size - 2].result is some(some(first)) and output.is_between(first, latest)
    } else {
      identical(output, latest)
    }
}

// Whether the tally was dealt just the results of these calls.
spec fn has_observations(tally: Tally, calls: [CallOf<subtract_corrections>]) -> Bool {
  tally.observations.size == calls.size
    and every at, call in calls { identical(call.result, some(tally.observations[at])) }
}

// How many runs make one observation. The claims don't ask the plan, whose answer they check.
spec fn runs_in_one(plan: JointPlan) -> Int {
  if plan.is_mirrored { 2 } else { 1 }
}

// How many runs there have been, apart from any that were given up.
spec fn finished_runs(plan: JointPlan) -> Int {
  made = make_run.calls.size
  if not (make_run returned none) {
    made
  } else if plan.is_mirrored and made % 2 == 0 {
    made - 2
  } else {
    made - 1
  }
}

// Whether each value's spread holds its number from each of the first `count` runs.
spec fn has_runs(tally: Tally, count: Int, runs: [CallOf<make_run>]) -> Bool {
  every value, spread in tally.spreads {
    spread.outcomes.values.size == count and are_values_of(spread.outcomes.values, value, runs)
  }
}

// Whether these are one value's numbers in the earliest of the runs.
spec fn are_values_of(numbers: [F64], value: Int, runs: [CallOf<make_run>]) -> Bool {
  numbers.size <= runs.size and every at, number in numbers {
    runs[at].result is some(some(output))
      and 0 <= value < output.value_count()
      and identical(output.value(value), number)
  }
}
