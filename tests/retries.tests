// Trying a failed run again, on README.md's examples. Calls of the model are counted from 1.

import sharpen { JointOutput, JointProblem, JointReport, Output, Problem, Report, Setup }
import ./common { TimedOut, chance, share_price, shown }

// Keeps the inputs of every call, and fails on the calls that it's told to.
type Solver { failing: List<Int> = [], calls: List<List<F64>> = [] }

fn Solver.price(edit self, u: [F64]) -> F64 {
  @calls.push(u)
  if @failing.has(@calls.size) { fail TimedOut { call: @calls.size } }
  share_price(u[0])
}

fn Solver.payoff(edit self, u: [F64]) -> Output {
  price = @price(u)
  Output { value: max(price - 100.0, 0.0), helpers: [price] }
}

fn Solver.payoffs(edit self, u: [F64]) -> JointOutput {
  price = @price(u)
  (low, high) = (max(price - 90.0, 0.0), max(price - 110.0, 0.0))
  JointOutput { values: [low, high, low - high], helpers: [price] }
}

fn Solver.estimate_jointly(edit self, setup: Setup) -> JointReport {
  sharpen.estimate_jointly(setup, [1.0, 1.0, 0.0], u => @payoffs(u))
}

fn Solver.estimate(edit self, setup: Setup) -> Report { sharpen.estimate(setup, u => @payoff(u)) }
fn Solver.inputs_of(self, call: Int) -> List<F64> { @calls[call - 1] }

const usual = Setup { inputs: 1, budget: 10_000, seed: 1, helper_means: [100.0] }

fn without_failures(setup: Setup) -> Report {
  var solver = Solver {}
  solver.estimate(setup)
}

fn calls_from(first: Int, last: Int) -> List<Int> {
  List.filled_by(last - first + 1, at => first + at)
}

fn counts(report: Report) -> (Int, Int, Int) {
  (report.pilot_runs, report.final_runs, report.retries)
}

test "allowing retries changes nothing if the model never fails" {
  report = without_failures(Setup { ..usual, retries_per_run: each(3, Int.max_value()) })
  expect shown(report, 4) == "7.9642 ± 0.0032"
  expect report.runs_saved.to_fixed(0) == "16117212" and counts(report) == (1000, 9000, 0)
  expect report == without_failures(usual)
}

test "a pilot run that works on its second try is used like any other" {
  var solver = Solver { failing: [2] }
  report = solver.estimate(Setup { ..usual, budget: 10_001, retries_per_run: 1 })
  expect solver.inputs_of(3) == solver.inputs_of(2)
  expect report.runs_saved.to_fixed(0) == "16117211" and counts(report) == (1000, 9000, 1)
  expect report == Report { ..without_failures(usual), runs_saved: report.runs_saved, retries: 1 }
}

test "only the run that failed is repeated in a final pair, with several values too" {
  var solver = Solver { failing: [5000] }
  report = solver.estimate_jointly(Setup { ..usual, budget: 10_001, retries_per_run: 2 })
  expect solver.inputs_of(5001) == solver.inputs_of(5000)
  expect solver.inputs_of(5000) == solver.inputs_of(4999).map(u => 1.0 - u)
  expect report.values.map(value => shown(value, 4))
    == ["13.5889 ± 0.0028", "4.2917 ± 0.0027", "9.2972 ± 0.0014"]
  expect report.retries == 1 and solver.calls.size == 10_001
}

test "without retries, the first failure fails the call" {
  var solver = Solver { failing: [5] }
  setup = each(usual, Setup { ..usual, retries_per_run: 0 })
  expect solver.estimate(setup) fails TimedOut { call: 5 }
  expect solver.calls.size == 5
}

test "if the last try fails too, the call fails with that failure" {
  var solver = Solver { failing: calls_from(5000, 10_000) }
  expect solver.estimate(Setup { ..usual, retries_per_run: 2 }) fails TimedOut { call: 5002 }
  expect solver.calls.size == 5002
  expect solver.calls[4999..] == List.filled(3, solver.inputs_of(5000))
}

test "each run has its own allowance" {
  var solver = Solver { failing: [5, 7, 9, 10] }
  expect solver.estimate(Setup { ..usual, retries_per_run: 1 }) fails TimedOut { call: 10 }
  expect solver.calls.size == 10
}

test "a retry's output that isn't finite fails the call at once" {
  var solver = Solver { failing: [2000] }
  expect sharpen.estimate(Setup { ..usual, retries_per_run: 3 }, u => {
    output = solver.payoff(u)
    if solver.calls.size == 2001 { Output { ..output, value: F64.nan() } } else { output }
  }) fails :output_not_finite(_)

  expect solver.calls.size == 2001
}

test "a wrong number of values isn't retried" {
  var calls = 0
  expect sharpen.estimate_jointly(Setup { ..usual, retries_per_run: 3 }, [1.0, 1.0, 1.0], _ => {
    calls += 1
    JointOutput { values: [1.0, 2.0], helpers: [100.0] }
  }) fails :wrong_value_count(expected: 3, found: 2)

  expect calls == 1
}

test "a wrong number of helpers isn't retried" {
  var calls = 0
  expect sharpen.estimate(Setup { ..usual, retries_per_run: 3 }, _ => {
    calls += 1
    Output { value: 1.0 }
  }) fails :wrong_helper_count(expected: 1, found: 0)

  expect calls == 1
}

test "the model's own failure is retried even if its type is one of the package's" {
  var calls = 0
  report = sharpen.estimate_jointly(Setup { ..usual, retries_per_run: 2 }, [1.0], u => {
    calls += 1
    if calls == 1 { fail JointProblem.wrong_value_count(expected: 1, found: 2) }
    if calls == 2 { fail Problem.output_not_finite(u) }
    JointOutput { values: [u[0]], helpers: [100.0] }
  })

  expect report.retries == 2
}

test "the pilot's retries come out of the final runs" {
  var solver = Solver { failing: [1, 500] }
  report = solver.estimate(Setup { ..usual, retries_per_run: 1 })
  expect solver.calls.size == 10_000 and counts(report) == (1000, 8998, 2)
}

test "the pilot's retries may leave just 8 final runs, and the slices then fit those" {
  setup = Setup { ..usual, budget: 2000, pilot_runs: 1000, retries_per_run: Int.max_value() }
  expect without_failures(setup).plan.slicing?.slices == 16

  var solver = Solver { failing: calls_from(1, 992) }
  report = solver.estimate(setup)
  expect solver.calls.size == 2000 and counts(report) == (1000, 8, 992)
  expect report.plan.slicing?.slices == 4 and report.standard_error > 0.0
}

test "the pilot makes no retry that would leave fewer than 8 final runs" {
  (budget, last) = each((40, 5), (41, 6), (100, 65))
  var solver = Solver { failing: calls_from(5, last) }
  setup = Setup { ..usual, budget, retries_per_run: Int.max_value() }
  expect solver.estimate(setup) fails TimedOut { call: last }
  expect solver.calls.size == last
}

test "a late failure costs the last pair, and not the budget or the whole call" {
  var solver = Solver { failing: [each(9990, 9997, 9998)] }
  report = solver.estimate(Setup { ..usual, retries_per_run: 3 })
  expect solver.calls.size == 9999
    and counts(report) == (1000, 8998, 1)
    and report.runs_given_up == 0
  expect report.estimate
    == without_failures(Setup { ..usual, budget: 9998, pilot_runs: 1000 }).estimate
}

test "a failure in the budget's last pair costs that pair, and not the whole call" {
  (call, given_up, saved) = each((9999, 1, "16116656"), (10_000, 2, "16116655"))
  var solver = Solver { failing: [call] }
  report = solver.estimate(Setup { ..usual, retries_per_run: 3 })
  expect solver.calls.size == call and counts(report) == (1000, 8998, 0)
  expect shown(report, 5) == "7.96428 ± 0.00323"
  expect report.runs_given_up == given_up and report.runs_saved.to_fixed(0) == saved
}

test "the retries of a run that's given up still count" {
  var solver = Solver { failing: [9998, 9999, 10_000] }
  report = solver.estimate(Setup { ..usual, retries_per_run: 3 })
  expect shown(report, 5) == "7.96419 ± 0.00323"
  expect counts(report) == (1000, 8996, 2) and report.runs_given_up == 2
  expect report.runs_saved.to_fixed(0) == "16118170"
}

test "a run that has used up its allowance isn't given up" {
  retries_per_run = each(0, 2)
  var solver = Solver { failing: calls_from(10_000 - retries_per_run, 10_000) }
  expect solver.estimate(Setup { ..usual, retries_per_run }) fails TimedOut { call: 10_000 }
}

test "a run whose output is bad isn't given up" {
  bad_call = each(9999, 10_000)
  (values, helpers): (List<F64>, List<F64>) =
    each(([F64.nan()], [100.0]), ([1.0], []), ([], [100.0]))
  var solver = Solver {}
  _ = sharpen.estimate_jointly(Setup { ..usual, retries_per_run: 3 }, [1.0], u => {
    output = solver.payoff(u)
    if solver.calls.size == bad_call { return JointOutput { values, helpers } }
    JointOutput { values: [output.value], helpers: output.helpers }
  }) catch problem {
    expect problem is Problem(_) | JointProblem(_) and solver.calls.size == bad_call
    return
  }

  panic("the bad run was accepted")
}

test "a run isn't given up if that would leave too few final runs" {
  call = each(5, 40)
  var solver = Solver { failing: [call] }
  expect solver.estimate(Setup { ..usual, budget: 40, retries_per_run: 3 }) fails TimedOut { call }
}

test "a plan that isn't mirrored gives up just the run that failed" {
  var calls = 0
  report = sharpen.estimate(Setup { inputs: 2, budget: 10_000, seed: 1, retries_per_run: 3 }, u => {
    calls += 1
    if calls == 10_000 { fail TimedOut { call: calls } }
    Output { value: (u[0] - 0.5).powi(2) }
  })

  expect not report.plan.is_mirrored and counts(report) == (1000, 8999, 0)
  expect shown(report, 8) == "0.08336049 ± 0.00005476"
  expect report.runs_given_up == 1 and report.runs_saved.to_fixed(0) == "1846275"
}

test "several values give up the same pair" {
  var solver = Solver { failing: [10_000] }
  report = solver.estimate_jointly(Setup { ..usual, retries_per_run: 1 })
  expect report.values.map(value => value.estimate.to_fixed(5))
    == ["13.58901", "4.29174", "9.29721"]
  expect (report.final_runs, report.retries, report.runs_given_up) == (8998, 0, 2)
}

// Every pair averages a half, so only the least error is left. The last pair's first run gives
// `last`.
fn with_last_pair_given_up(last: F64) -> Report {
  var calls = 0
  sharpen.estimate(Setup { inputs: 2, budget: 100, seed: 1, retries_per_run: 1 }, u => {
    calls += 1
    if calls == 100 { fail TimedOut { call: calls } }
    Output { value: if calls == 99 { last } else if u[0] < u[1] { 1.0 } else { 0.0 } }
  })
}

test "the first run of a pair that's given up changes no figure, not even the least error" {
  report = with_last_pair_given_up(each(1.0, 0.5, -1e300))
  expect report.runs_given_up == 2 and report.standard_error == 1.0 / 66.0
  expect report == with_last_pair_given_up(0.0)
}

test "a failure in the budget's last pair is retried if an odd call is left" {
  var solver = Solver { failing: [each(9999, 10_000)] }
  report = solver.estimate(Setup { ..usual, budget: 10_001, retries_per_run: 3 })
  expect solver.calls.size == 10_001 and counts(report) == (1000, 9000, 1)
}

test "retries may leave just two final runs for each slice, and no fewer" {
  setup = Setup { ..usual, budget: 2000, pilot_runs: 1000, retries_per_run: Int.max_value() }
  var solver = Solver { failing: calls_from(1001, 1968) }
  report = solver.estimate(setup)
  expect report.plan.slicing?.slices == 16 and counts(report) == (1000, 32, 968)

  solver = Solver { failing: calls_from(1001, 1969) }
  expect solver.estimate(setup) fails TimedOut { call: 1969 }
  expect solver.calls.size == 1969
}

test "a pair is given up if two final runs for each slice are finished, and no fewer" {
  setup = Setup { ..usual, budget: 2000, pilot_runs: 1000, retries_per_run: Int.max_value() }
  var solver = Solver { failing: calls_from(1033, 2000) }
  report = solver.estimate(setup)
  expect report.plan.slicing?.slices == 16 and counts(report) == (1000, 32, 966)
  expect report.runs_given_up == 1

  solver = Solver { failing: calls_from(1032, 2000) }
  expect solver.estimate(setup) fails TimedOut { call: 2000 }
}

test "without slices, retries may leave just 8 final runs, and no fewer" {
  setup = Setup { inputs: 1, budget: each(40, 50), seed: 1, retries_per_run: 99 }
  spare = setup.budget - 40
  var solver = Solver { failing: calls_from(33, 32 + spare) }
  report = sharpen.estimate(setup, u => Output { value: 0.0 * solver.price(u) })
  expect report.plan.slicing is none and counts(report) == (32, 8, spare)

  solver = Solver { failing: calls_from(33, 33 + spare) }
  expect sharpen.estimate(setup, u => Output { value: 0.0 * solver.price(u) }) fails TimedOut {
    call: 33 + spare,
  }

  expect solver.calls.size == 33 + spare
}

test "a pair's first run is given up if the one call that's left couldn't finish the pair" {
  var solver = Solver { failing: [9999, 10_000] }
  report = solver.estimate(Setup { ..usual, budget: 10_001, retries_per_run: 3 })
  expect solver.calls.size == 10_000 and shown(report, 5) == "7.96428 ± 0.00323"
  expect counts(report) == (1000, 8998, 1) and report.runs_given_up == 1
  expect report.runs_saved.to_fixed(0) == "16116655"
}

test "a pilot run is retried and a final run is given up, beside a doubted helper" {
  var solver = Solver { failing: [2, 10_000] }
  report = solver.estimate(Setup { ..usual, helper_means: [110.0], retries_per_run: 3 })
  expect report.doubted_helpers == [0]
  expect report.plan.slicing?.slices == 32 and not report.plan.is_mirrored
  expect shown(report, 4) == "7.9903 ± 0.0241" and report.runs_saved.to_fixed(0) == "292849"
  expect counts(report) == (1000, 8998, 1) and report.runs_given_up == 1
}

test "a model that never varies loses its pilot, its retries and the run that's given up" {
  var calls = 0
  report = sharpen.estimate(Setup { inputs: 0, budget: 100, seed: 1, retries_per_run: 3 }, _ => {
    calls += 1
    if calls is 5 | 100 { fail TimedOut { call: calls } }
    Output { value: 3.0 }
  })

  expect report.estimate == 3.0 and report.standard_error == 0.0 and report.runs_saved == -34.0
  expect counts(report) == (32, 66, 1) and report.runs_given_up == 1
}

test "each value's least error goes by the runs that weren't given up" {
  var calls = 0
  setup = Setup { inputs: 1, budget: 100, seed: 3, retries_per_run: 1 }
  report = sharpen.estimate_jointly(setup, [1.0, 1.0, 0.0], u => {
    calls += 1
    if calls == 100 { fail TimedOut { call: calls } }
    tier = if u[0] < 0.26 { 20.0 } else if u[0] < 0.51 { 10.0 } else { 0.0 }
    JointOutput { values: [chance(u[0] < 0.26), tier, u[0]] }
  })

  expect report.final_runs == 67 and report.runs_given_up == 1
  expect report.values[0].estimate == 0.25 and report.values[0].standard_error == 1.0 / 67.0
  expect report.values[1].estimate == 7.5 and report.values[1].standard_error == 20.0 / 67.0
  expect shown(report.values[2], 4) == "0.5243 ± 0.0089"
}
