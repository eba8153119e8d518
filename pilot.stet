// The runs that choose the plan. They're all mirrored pairs, since each half of a pair is also a
// plain run, so the same runs can try every plan.
//
// `must only panic explicitly` can't use claims in a generic function, so where `stet check` can't
// show that a call meets its `require`, a `prove` step does. See "Working on the package" in
// README.md.

import random { Rng }
import ./budget { Split }
import ./doubts
import ./model { Run, Shape }
import ./pairs { Pair, is_pilot }
import ./plan { JointPlan, JointTrial }
import ./retrying { Retries }
import ./trials
import ./uniform
import ./unweighted

pub data Findings {
  trials: List<JointTrial>,
  chosen: JointPlan,
  doubted_helpers: List<Int>,
  retries: Int,
}

// Each run may be retried `retries_each` times, for as long as the split has calls to spare. None
// is given up.
pub fn run<E>(
  shape: Shape,
  weights: [F64],
  split: Split,
  retries_each: Int,
  edit rng: Rng,
  simulate: fn([F64]) -> Run? fails E,
) -> Findings {
  require weights.size == shape.values
  claim model.attempt.calls.size <= 2 * split.pilot_pairs + split.spare_calls() except [simulate]
  claim if succeeds {
    model.attempt.calls.size == 2 * split.pilot_pairs + result.retries
      and 0 <= result.retries <= split.spare_calls()
  } except [simulate]

  claim before Retries.try_run(retries) { retries.per_run == retries_each } except [simulate]
  claim if succeeds { Retries.try_run.calls.size == 2 * split.pilot_pairs } except [simulate]
  claim if succeeds { Retries.try_run never failed and model.check never failed } except [simulate]
  claim if succeeds {
    last trials.try_plans returned tried and identical(tried, result.trials)
  } except [simulate]

  claim if succeeds {
    plan.has_simpler_plans_first(result.trials)
      and plan.lists_all_without_helpers(result.trials, shape.inputs > 0)
  }

  claim if succeeds {
    every trial in result.trials {
      trial.plan.fits(
        shape.inputs,
        shape.values,
        shape.helper_means.size,
        split.after(result.retries).slice_count(),
      )
    }
  }

  // The plan is the one that looked best, and whatever is added to it comes from the same runs.
  claim if succeeds {
    result.trials.size > 0
      and result.chosen.keeps_choice_of(result.trials[plan.best(result.trials)].plan, weights)
      and result.chosen.fits(
        shape.inputs,
        shape.values,
        shape.helper_means.size,
        split.after(result.retries).slice_count(),
      )
      and result.chosen.avoids(result.doubted_helpers)
  }

  claim before unweighted.add_helpers(_, pairs) {
    pairs.size == split.pilot_pairs
      and every at, pair in pairs { is_made_by(pair, 2 * at, model.check.calls) }
  } except [simulate]

  claim if succeeds {
    last unweighted.add_helpers returned helped and identical(helped, result.chosen)
  } except [simulate]

  // Each helper is judged on the pilot's own runs, against its stated mean.
  claim before doubts.doubted_helpers(pairs, means) {
    identical(means, shape.helper_means)
      and pairs.size == split.pilot_pairs
      and every at, pair in pairs { is_made_by(pair, 2 * at, model.check.calls) }
  } except [simulate]

  claim if succeeds {
    last doubts.doubted_helpers returned doubted and identical(doubted, result.doubted_helpers)
  } except [simulate]

  claim if succeeds {
    every trial in result.trials { trial.plan.avoids(result.doubted_helpers) }
  }

  claim before Retries.try_run(_, inputs) { uniform.are_inputs(inputs, shape.inputs) } except [
    simulate,
  ]

  // The second run of a pair mirrors the first.
  claim before Retries.try_run(_, inputs) {
    if Retries.try_run.calls.size % 2 == 1 {
      last Retries.try_run(_, first) returned _ and uniform.mirrors(inputs, first)
    }
  } except [simulate]

  // The plans are tried on the pilot's own runs, and each of those is there once.
  claim before trials.try_plans(pairs, _, _, given) {
    identical(given, weights)
      and pairs.size == split.pilot_pairs
      and every at, pair in pairs { is_made_by(pair, 2 * at, model.check.calls) }
  } except [simulate]

  var inputs = List.filled(shape.inputs, 0.0), pairs = List<Pair>()
  var retries = Retries { per_run: retries_each }
  for made in 0..split.pilot_pairs {
    invariant pairs.size == made and retries.per_run == retries_each
    invariant Retries.try_run.calls.size == 2 * made and model.check.calls.size == 2 * made
    invariant model.attempt.calls.size == 2 * made + retries.made
      and 0 <= retries.made <= split.spare_calls()
    invariant inputs.size == shape.inputs and every pair in pairs {
      pair.has_shape(shape.inputs, shape.values, shape.helper_means.size)
    }

    // The pairs hold the runs in the order that they were made.
    invariant every at, pair in pairs { is_made_by(pair, 2 * at, model.check.calls) }

    uniform.fill(edit inputs, edit rng)
    first = make_run(shape, inputs, split, edit retries, simulate)
    var mirrored = copy inputs
    uniform.mirror(edit mirrored)
    second = make_run(shape, mirrored, split, edit retries, simulate)
    pairs.push(Pair { inputs, first, second })
  }

  // This proves that `after` won't panic at its `require`.
  prove 0 <= retries.made <= split.spare_calls()
  slices = split.after(retries.made).slice_count()

  // This proves that `doubted_helpers` and `try_plans` won't panic at their `require`s.
  prove is_pilot(pairs) and pairs[0].first.has_shape(weights.size, shape.helper_means.size)
  doubted_helpers = doubts.doubted_helpers(pairs, shape.helper_means)
  tried = trials.try_plans(pairs, slices, doubted_helpers, weights)

  // This proves that `best` won't panic at its `require`.
  prove tried.size > 0
  winner = tried[plan.best(tried)].plan

  // With the step on the pairs, this proves that `add_helpers` won't panic at its `require`.
  prove winner.corrections.size == weights.size
    and (winner.slicing?.input else -1) < pairs[0].inputs.size
  chosen = unweighted.add_helpers(winner, pairs, doubted_helpers, weights)
  Findings { trials: tried, chosen, doubted_helpers, retries: retries.made }
}

// A run that's out of retries fails the estimate, since the pilot has to be finished.
inline fn make_run<E>(
  shape: Shape,
  inputs: [F64],
  split: Split,
  edit retries: Retries,
  simulate: fn([F64]) -> Run? fails E,
) -> Run {
  model.check(retries.try_run(inputs, split.spare_calls(), simulate), inputs, shape)
}

// Whether the pair holds the outputs of the run at this position and the next.
spec fn is_made_by(pair: Pair, at: Int, runs: [CallOf<model.check>]) -> Bool {
  0 <= at < runs.size - 1
    and identical(runs[at].result, some(pair.first))
    and identical(runs[at + 1].result, some(pair.second))
}
