// Records every run of an estimate, so that a test can work the report out again by itself.

import sharpen { JointOutput, JointReport, Output, Plan, Report, Setup, Trial }

pub data Run { inputs: List<F64>, output: Output }
pub data Recording { report: Report, pilot: List<Run>, final: List<Run> }

// A model whose value is a mix of parts. Each field says how much there is of a part that one
// technique could remove.
pub data Mixture { slope: i8, valley: i8, helpers: [i8; 4] }

pub const helper_means: List<F64> = [0.0, 1.0 / 12.0, 2.0 / 3.0, 1.0 / 4.0]

// Mirroring changes the last two helpers, but cancels none. No technique removes `rest`, so no
// variance is near its rounding errors.
pub fn Mixture.output(self, u: [F64]) -> Output {
  centered = u.map(input => input - 0.5)
  helpers: List<F64> = [
    centered[1] * centered[2],
    centered[0].powi(2),
    (u[2] - u[3]).powi(2) + u[3],
    u[0] * u[3],
  ]
  helped = List.filled_by(4, at => F64(@helpers[at]) * helpers[at]).sum()
  slope = F64(@slope) * (u[1] + u[2])
  valley = F64(@valley) * centered[3].abs()
  rest = 4.0 * centered[0] * centered[2]
  Output { value: slope + valley + helped + rest, helpers }
}

pub fn record(mixture: Mixture, budget: Int, pilot_runs: Int, seed: Int) -> Recording {
  setup = Setup { inputs: 4, budget, seed, helper_means, pilot_runs }
  record_model(setup, inputs => mixture.output(inputs))
}

// `setup` has to give its `pilot_runs`.
pub fn record_model(setup: Setup, simulate: fn([F64]) -> Output) -> Recording {
  pilot_runs = setup.pilot_runs else panic("the pilot has no size")
  var runs = List<Run>()
  report = sharpen.estimate(setup, inputs => {
    output = simulate(inputs)
    runs.push(Run { inputs, output })
    output
  })

  Recording { report, pilot: runs[..pilot_runs / 2 * 2], final: runs[pilot_runs / 2 * 2..] }
}

// One of several values, and its weight. Small weights make zeros and ties common.
pub data Asked { mixture: Mixture, weight: Weight }
pub type Weight = Int where 0 <= it <= 3

// `values` has the same runs and report as each value sees them.
pub data JointRecording { weights: List<F64>, report: JointReport, values: List<Recording> }

// Returns from one to four values, and at least one of them has a weight.
pub fn some_of(asked: [Asked; 4], count: u8) -> List<Asked> {
  var kept = copy asked[..1 + count % 4]
  if kept.all(value => value.weight == 0) { kept[0].weight = 1 }
  kept
}

pub fn record_jointly(asked: [Asked], budget: Int, pilot_runs: Int, seed: Int) -> JointRecording {
  weights = asked.map(value => F64(value.weight))
  setup = Setup { inputs: 4, budget, seed, helper_means, pilot_runs }
  var seen = List<List<F64>>()
  report = sharpen.estimate_jointly(setup, weights, inputs => {
    seen.push(inputs)
    outputs = asked.map(value => value.mixture.output(inputs))
    JointOutput { values: outputs.map(output => output.value), helpers: outputs[0].helpers }
  })

  values = List.filled_by(asked.size, at => {
    runs = seen.map(inputs => Run { inputs, output: asked[at].mixture.output(inputs) })
    Recording {
      report: own_report(report, at),
      pilot: runs[..pilot_runs / 2 * 2],
      final: runs[pilot_runs / 2 * 2..],
    }
  })

  JointRecording { weights, report, values }
}

// All that a report of several values says of one of them, with that one's own scores.
pub fn own_report(joint: JointReport, value: Int) -> Report {
  figures = joint.values[value]
  Report {
    estimate: figures.estimate,
    standard_error: figures.standard_error,
    runs_saved: figures.runs_saved,
    plan: Plan {
      is_mirrored: joint.is_mirrored,
      slicing: joint.slicing,
      corrections: figures.corrections,
    },
    trials: joint.trials.map(trial => Trial {
      plan: trial.plan.for_value(value),
      relative_variance: trial.own_variances[value],
    }),
    doubted_helpers: joint.doubted_helpers,
    pilot_runs: joint.pilot_runs,
    final_runs: joint.final_runs,
    retries: joint.retries,
    runs_given_up: joint.runs_given_up,
  }
}

// Each technique either pays off or doesn't, in every combination.
pub fn every_mixture() -> List<Mixture> {
  List.filled_by(8, n => Mixture {
    slope: if n % 2 == 1 { 40 } else { 0 },
    valley: if n / 2 % 2 == 1 { 12 } else { 0 },
    helpers: if n / 4 == 1 { [30, 90, -20, 25] } else { [0; 4] },
  })
}

pub fn mean(numbers: [F64]) -> F64 { numbers.sum() / F64(numbers.size) }

pub fn variance(numbers: [F64]) -> F64 {
  center = mean(numbers)
  numbers.sum(x => (x - center).powi(2)) / F64(numbers.size - 1)
}

// The positions of the helpers that README.md's rule doubts, by the textbook's formulas.
pub fn doubted(pilot: [Run], stated_means: [F64]) -> List<Int> {
  List.filled_by(stated_means.size, helper => helper).filter(helper => {
    values = pilot.map(run => run.output.helpers[helper])
    limit = 5.0 * variance(values).sqrt() / F64(pilot.size / 2).sqrt()
    values.any(x => x != values[0]) and (mean(values) - stated_means[helper]).abs() > limit
  })
}

// What the plan's corrections leave of a run's value.
pub fn corrected(plan: Plan, run: Run) -> F64 {
  run.output.value - plan.corrections.sum(correction => {
    surplus = run.output.helpers[correction.helper] - helper_means[correction.helper]
    correction.coefficient * surplus
  })
}

// Names the stratum of an observation, which is one run or a pair, by the lowest slice that it's
// in.
pub fn stratum(plan: Plan, observation: [Run]) -> Int {
  slicing = plan.slicing else return 0
  lowest = observation.map(run => run.inputs[slicing.input]).min() else panic("there's no run")
  (lowest * F64(slicing.slices)).to_int() else panic("an input isn't finite")
}

pub fn is_close(found: F64, expected: F64) -> Bool {
  found.is_near(expected, 1e-9 * (1.0 + expected.abs()))
}
