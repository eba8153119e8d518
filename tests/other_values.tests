// What a value's figures can and can't owe to the other values that are asked for with it.

import sharpen { JointOutput, JointReport, Output, Setup }
import ./recording { Mixture, Weight, own_report }

// Values that get different plans, or that are awkward to score.
type Kind = mixed(Mixture) | constant | slope | chance | rare | helper | huge | tiny

fn Kind.value(self, u: [F64]) -> F64 {
  match self {
    :mixed(mixture) => mixture.output(u).value
    :constant => 3.0
    :slope => u[2]
    :chance => if u[0] * u[3] < 0.26 { 1.0 } else { 0.0 }
    :rare => if u[1] < 0.02 { 1.0 } else { 0.0 }
    :helper => u[0] * u[3]
    :huge => 1e300 * u[0] * u[3]
    :tiny => 1e-310 * (u[3] - 0.5).abs()
  }
}

fn helpers(u: [F64]) -> List<F64> {
  Mixture { slope: 0, valley: 0, helpers: [0; 4] }.output(u).helpers
}

fn setup_of(extra_pilot_runs: u8, seed: Int) -> Setup {
  pilot_runs = 32 + Int(extra_pilot_runs)
  Setup { inputs: 4, budget: 600, seed, helper_means: recording.helper_means, pilot_runs }
}

fn ask(setup: Setup, asked: [(Kind, Weight)]) -> JointReport {
  sharpen.estimate_jointly(setup, asked.map(((_, weight)) => F64(weight)), u => {
    JointOutput { values: asked.map(((kind, _)) => kind.value(u)), helpers: helpers(u) }
  })
}

fn scores(report: JointReport) -> List<F64> { report.trials.map(trial => trial.relative_variance) }

test "a list of one value gives the same figures as that value alone" (
  kind: Kind,
  extra_pilot_runs: u8,
  seed: Int,
) {
  setup = setup_of(extra_pilot_runs, seed)
  alone = sharpen.estimate(setup, u => Output { value: kind.value(u), helpers: helpers(u) })
  listed = sharpen.estimate_jointly(setup, [each(0.3, 1e308)], u => {
    JointOutput { values: [kind.value(u)], helpers: helpers(u) }
  })

  expect own_report(listed, 0) == alone
  expect scores(listed) == alone.trials.map(trial => trial.relative_variance)
}

// Adds a value that should have no say, and expects no other figure to change in its last digit.
fn expect_no_say(setup: Setup, asked: [(Kind, Weight)], added: (Kind, Weight), place: Int) {
  var more = copy asked
  more.insert(place, added)
  (before, after) = (ask(setup, asked), ask(setup, more))
  expect scores(after) == scores(before)
  for at in 0..asked.size {
    expect own_report(after, if at < place { at } else { at + 1 }) == own_report(before, at)
  }
}

test "a value of weight 0 changes nothing else, wherever it comes" (
  first: Kind,
  others: [(Kind, Weight); 2],
  added: Kind,
  extra_pilot_runs: u8,
  seed: Int,
) {
  asked: List<(Kind, Weight)> = [(first, 1), others[0], others[1]]
  count = each(1, 3)
  expect_no_say(setup_of(extra_pilot_runs, seed), asked[..count], (added, 0), each(0, count))
}

test "a value that never varied changes nothing else, beside one that did" (
  varied: Mixture,
  weight: Weight,
  extra_pilot_runs: u8,
  seed: Int,
) {
  expect_no_say(
    setup_of(extra_pilot_runs, seed),
    [(:mixed(varied), 1)],
    (:constant, weight),
    each(0, 1),
  )
}

test "a value that varied in just one pilot run has its say" {
  odd_run = each(1, 2, 99, 100)
  var calls = 0
  report = sharpen.estimate_jointly(Setup { inputs: 1, budget: 1000, seed: 1 }, [1.0, 9.0], u => {
    calls += 1
    JointOutput { values: [u[0], if calls == odd_run { 1.0 } else { 0.0 }] }
  })

  // Alone, the first value would score next to nothing with mirroring.
  expect report.trials[2].plan.is_mirrored and report.trials[2].relative_variance > 0.5
}

test "a value that only varies after the pilot has no say, and a standard error of its own" {
  var calls = 0
  report = sharpen.estimate_jointly(Setup { inputs: 1, budget: 1000, seed: 1 }, [1.0, 9.0], u => {
    calls += 1
    JointOutput { values: [u[0], if calls <= 100 { 0.0 } else { (u[0] - 0.5).abs() }] }
  })

  expect report.is_mirrored and report.slicing is none
  expect report.values[1].standard_error.is_near((1.0 / 48.0 / 450.0).sqrt(), 0.001)
}

// Estimates two values that are replaced once the pilot's 232 runs are over.
fn with_final_runs(seed: Int, final: fn([F64]) -> JointOutput) -> JointReport {
  var calls = 0
  sharpen.estimate_jointly(setup_of(200, seed), [1.0, 0.0], u => {
    calls += 1
    if calls > 232 { return final(u) }
    JointOutput { values: [Kind.chance.value(u), Kind.helper.value(u)], helpers: helpers(u) }
  })
}

test "only the pilot makes each value's plan, and only the final runs make its average" (
  seed: Int,
) {
  fixed =
    with_final_runs(seed, _ => JointOutput { values: [7.0, 8.0], helpers: recording.helper_means })
  varied = with_final_runs(seed, u => JointOutput { values: [u[1], u[2]], helpers: helpers(u) })
  expect fixed.values.map(value => value.estimate) == [7.0, 8.0]
  expect fixed.trials == varied.trials
  for at in 0..2 {
    expect own_report(fixed, at).plan == own_report(varied, at).plan
  }
}
