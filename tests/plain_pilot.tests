// Works the pilot's scores and coefficients out again from its runs, in the slowest and plainest
// way. It shares no code with the package, and mustn't, or one slip would be in both.

import sharpen { Correction, JointPlan, Plan, Slicing, Trial }
import ./recording { Asked, JointRecording, Mixture, Recording, Run, corrected, is_close, mean }

// An observation, less the mean of those in the same stratum and the same quarter of the pilot.
data Deviation { quarter: Int, value: F64, helpers: List<F64> }
data Sample { deviations: List<Deviation>, freedom: F64 }

// The quarters are made of whole pairs, even if the plan takes each run by itself.
fn sample(pilot: [Run], plan: Plan) -> Sample {
  pairs = pilot.size / 2
  var groups = Map<(Int, Int), List<List<F64>>>()
  for quarter in 0..4 {
    runs = pilot[2 * (pairs * quarter / 4)..2 * (pairs * (quarter + 1) / 4)]
    for observation in runs.chunks(if plan.is_mirrored { 2 } else { 1 }) {
      rows = observation.map(run => run.output.helpers + [corrected(plan, run)])
      key = (quarter, recording.stratum(plan, observation))
      groups.get_or_insert(key, []).push(column_means(rows))
    }
  }

  var deviations = List<Deviation>()
  for (quarter, _), rows in groups {
    means = column_means(rows)
    for row in rows {
      helpers = List.filled_by(4, helper => row[helper] - means[helper])
      deviations.push(Deviation { quarter, value: row[4] - means[4], helpers })
    }
  }

  Sample { deviations, freedom: F64(deviations.size - groups.size) }
}

fn column_means(rows: [List<F64>]) -> List<F64> {
  List.filled_by(5, column => mean(rows.map(row => row[column])))
}

// Solves the normal equations by Gauss-Jordan elimination.
fn least_squares(deviations: [Deviation], helpers: [Int]) -> List<F64> {
  var equations = helpers.map(i => {
    products = helpers.map(j => deviations.sum(d => d.helpers[i] * d.helpers[j]))
    products + [deviations.sum(d => d.helpers[i] * d.value)]
  })

  for i in 0..helpers.size {
    unit = equations[i].map(x => x / equations[i][i])
    equations = equations.map(row => List.filled_by(row.size, k => row[k] - row[i] * unit[k]))
    equations[i] = unit
  }

  equations.map(row => row[helpers.size])
}

// Each quarter is corrected by coefficients that were fitted to the other three.
fn Sample.variance(self, helpers: [Int]) -> F64 {
  var squares = 0.0
  for quarter in 0..4 {
    fitted = least_squares(@deviations.filter(d => d.quarter != quarter), helpers)
    for d in @deviations.filter(d => d.quarter == quarter) {
      explained = List.filled_by(helpers.size, at => fitted[at] * d.helpers[helpers[at]]).sum()
      squares += (d.value - explained).powi(2)
    }
  }

  squares / @freedom
}

fn expect_plain_coefficients(pilot: [Run], plan: Plan) {
  found = sample(pilot, Plan { ..plan, corrections: [] })
  helpers = plan.corrections.map(correction => Int(correction.helper))
  for at, coefficient in least_squares(found.deviations, helpers) {
    expect is_close(plan.corrections[at].coefficient, coefficient)
  }
}

fn expect_plain_score(pilot: [Run], trial: Trial) {
  plan = trial.plan
  expect_plain_coefficients(pilot, plan)

  found = sample(pilot, Plan { ..plan, corrections: [] })
  helpers = plan.corrections.map(correction => Int(correction.helper))
  var score = found.variance(helpers) / sample(pilot, Plan {}).variance([])
  if plan.is_mirrored { score *= 2.0 }

  // This is the allowance for the luckiest of four inputs.
  if plan.slicing is some(slicing) {
    score *= 1.0 + 4.0 * F64(slicing.slices).sqrt() / F64(pilot.size) * (1.0 + 16.0.ln().sqrt())
  }

  expect is_close(trial.relative_variance, score)
}

// Each helper that's kept pays its margin, and no other would, unless it's doubted.
fn expect_best_helpers(pilot: [Run], plan: Plan) {
  found = sample(pilot, Plan { ..plan, corrections: [] })
  kept = plan.corrections.map(correction => Int(correction.helper))
  margin = 1.0 + 4.0 / found.freedom
  doubted = recording.doubted(pilot, recording.helper_means)
  for helper in 0..4 {
    others = kept.filter(other => other != helper)
    pays = found.variance(others + [helper]) * margin < found.variance(others)
    expect kept.has(helper) == (pays and not doubted.has(helper))
  }
}

// The sliced input has to be the best for what the unsliced plan's helpers leave of the value.
fn expect_best_input(recorded: Recording, plan: Plan, slicing: Slicing) {
  unsliced = recorded.report.trials.first_where(trial => {
    trial.plan.slicing is none
      and trial.plan.is_mirrored == plan.is_mirrored
      and trial.plan.corrections.is_empty() == plan.corrections.is_empty()
  })

  corrections: List<Correction> = unsliced?.plan.corrections else []
  variances = List.filled_by(4, input => {
    sliced = Plan { ..plan, slicing: Slicing { ..slicing, input }, corrections }
    sample(recorded.pilot, sliced).variance([])
  })

  expect variances.find_min_by(variance => variance) == slicing.input
}

fn expect_plain_trials(recorded: Recording) {
  for trial in recorded.report.trials {
    expect_plain_score(recorded.pilot, trial)
    if not trial.plan.corrections.is_empty() { expect_best_helpers(recorded.pilot, trial.plan) }
    if trial.plan.slicing is some(slicing) { expect_best_input(recorded, trial.plan, slicing) }
  }
}

test "every kind of plan gets the plain version's score, coefficients and sliced input" {
  // There are 75 pairs, so quarters that were cut by runs would split a pair.
  recorded = recording.record(each(recording.every_mixture()), 500, 150, 2)
  expect_plain_trials(recorded)
}

test "the sliced input is the one that the helpers leave, and not the one that they remove" {
  recorded =
    recording.record(Mixture { slope: 0, valley: 12, helpers: [0, 127, 0, 0] }, 500, 400, 1)
  sliced = recorded.report.trials.filter_map(trial => trial.plan.slicing?.input)
  expect sliced == [0, 0, 3, 3]
}

test "any mixture and pilot gets the plain version's trials" (
  mixture: Mixture,
  extra_pilot_runs: u8,
  seed: Int,
) {
  expect_plain_trials(recording.record(mixture, 600, 32 + Int(extra_pilot_runs), seed))
}

fn weighted_average(weights: [F64], score: fn(Int) -> F64) -> F64 {
  List.filled_by(weights.size, value => weights[value] * score(value)).sum() / weights.sum()
}

fn uses_helpers(plan: JointPlan) -> Bool { plan.corrections.any(own => not own.is_empty()) }

// The sliced input has to be the best on average, for what each value's unsliced helpers leave.
fn expect_best_shared_input(joint: JointRecording, plan: JointPlan, slicing: Slicing) {
  unsliced = joint.report.trials.first_where(trial => {
    trial.plan.slicing is none
      and trial.plan.is_mirrored == plan.is_mirrored
      and uses_helpers(trial.plan) == uses_helpers(plan)
  })

  scores = List.filled_by(4, input => weighted_average(joint.weights, value => {
    corrections: List<Correction> = unsliced.map(trial => trial.plan.corrections[value]) else []
    sliced = Plan {
      is_mirrored: plan.is_mirrored,
      slicing: Slicing { ..slicing, input },
      corrections,
    }

    pilot = joint.values[value].pilot
    sample(pilot, sliced).variance([]) / sample(pilot, Plan {}).variance([])
  }))

  expect scores.find_min_by(score => score) == slicing.input
}

fn expect_plain_joint_trials(joint: JointRecording) {
  for at, trial in joint.report.trials {
    for recorded in joint.values {
      own = recorded.report.trials[at]
      expect_plain_score(recorded.pilot, own)
      if uses_helpers(trial.plan) { expect_best_helpers(recorded.pilot, own.plan) }
    }

    average = weighted_average(joint.weights, value => trial.own_variances[value])
    expect is_close(trial.relative_variance, average)
    if trial.plan.slicing is some(slicing) { expect_best_shared_input(joint, trial.plan, slicing) }
  }
}

// The last trial to gain over a millionth on all before it wins, and a value of weight 0 then gets
// whichever helpers pay for it.
fn expect_plain_choice(joint: JointRecording) {
  var winner = joint.report.trials[0], lowest = F64.infinity()
  for trial in joint.report.trials {
    if 1.0 - trial.relative_variance / lowest > 1e-6 { winner = trial }
    lowest = min(lowest, trial.relative_variance)
  }

  expect joint.report.is_mirrored == winner.plan.is_mirrored
    and joint.report.slicing == winner.plan.slicing
  for value, recorded in joint.values {
    if joint.weights[value] > 0.0 {
      expect recorded.report.plan.corrections == winner.plan.corrections[value]
    } else {
      expect_best_helpers(recorded.pilot, recorded.report.plan)
      expect_plain_coefficients(recorded.pilot, recorded.report.plan)
    }
  }
}

test "any values and weights get the plain version's trials and plan" (
  asked: [Asked; 4],
  count: u8,
  extra_pilot_runs: u8,
  seed: Int,
) {
  joint =
    recording.record_jointly(recording.some_of(asked, count), 600, 32 + Int(extra_pilot_runs), seed)
  expect_plain_joint_trials(joint)
  expect_plain_choice(joint)
}

test "each kind of value beside each other kind gets the plain version's trials and plan" {
  mixtures = recording.every_mixture()
  asked = [
    Asked { mixture: each(mixtures), weight: 1 },
    Asked { mixture: each(mixtures), weight: each(0, 2) },
  ]
  joint = recording.record_jointly(asked, 500, 150, 2)
  expect_plain_joint_trials(joint)
  expect_plain_choice(joint)
}
