import ./tests/common { Crashed, product, shown }

test "the estimate is within a few standard errors of the true average" {
  report = estimate(Setup { inputs: 2, budget: 10_000, seed: each(0..5) }, product)
  expect report.estimate.is_near(0.25, 4.0 * report.standard_error)
  expect 0.0 < report.standard_error < 0.0025
}

test "a seed repeats its estimate, and another seed doesn't" {
  setup = Setup { inputs: 2, budget: 500, seed: 1 }
  expect estimate(setup, product) == estimate(setup, product)
  expect estimate(setup, product).estimate != estimate(Setup { ..setup, seed: 2 }, product).estimate
}

test "a budget that's too small is refused before any run" {
  setup = Setup { inputs: 1, budget: each(Int.min_value(), 0, 39), seed: 1 }
  expect estimate(setup, _ => panic("the model ran")) fails :budget_too_small(32, 8)
}

test "a value that isn't finite ends the estimate, and its inputs are reported" {
  bad = each(F64.nan(), F64.infinity(), -F64.infinity())
  setup = Setup { inputs: 1, budget: 1000, seed: 1 }
  _ = estimate(setup, u => Output { value: if u[0] > 0.9 { bad } else { 1.0 } }) catch problem {
    expect problem is :output_not_finite([input]) and input > 0.9
    return
  }

  panic("the bad value was accepted")
}

test "values too far apart to subtract are refused" {
  expect estimate(Setup { inputs: 2, budget: 1000, seed: 1 }, u => {
    Output { value: ((u[0] - 0.5) * (u[1] - 0.5)).sign() * F64.max_value() }
  }) fails :overflow
}

test "the largest values are accepted if each pair cancels them" {
  var sign = 1.0
  report = estimate(Setup { inputs: 1, budget: 1000, seed: 1 }, _ => {
    sign = -sign
    Output { value: sign * F64.max_value() }
  })

  // There are two values, and their range over the 900 final runs is the least error.
  expect report.estimate == 0.0 and report.standard_error == F64.max_value() / 450.0
}

test "the model's own failure reaches the caller" {
  setup = Setup { inputs: 1, budget: 1000, seed: 1 }
  expect estimate(setup, u => {
    if u[0] > 0.9 { fail Crashed {} }
    Output { value: u[0] }
  }) fails Crashed {}
}

test "mirroring is used when it helps" {
  report = estimate(Setup { inputs: 2, budget: 10_000, seed: each(0..5) }, product)
  expect report.plan.is_mirrored
}

test "mirroring is left out when a pair is just the same run twice" {
  setup = Setup { inputs: 2, budget: 10_000, seed: each(0..5) }
  report = estimate(setup, u => Output { value: (u[0] - 0.5) * (u[1] - 0.5) })
  expect not report.plan.is_mirrored
}

test "the input that matters most is the one that's sliced" {
  important = each(0..4)
  report = estimate(Setup { inputs: 4, budget: 10_000, seed: 1 }, u => {
    Output { value: 120.0 * (u[important] - 0.5).powi(2) + u.sum(x => (x - 0.5).abs()) }
  })

  expect report.plan.slicing == Slicing { input: important, slices: 32 }
  expect report.estimate.is_near(11.0, 4.0 * report.standard_error)
  expect report.standard_error < 0.01  // Plain runs would give 0.09.
}

test "the last of many inputs can be the one that's sliced, beside a helper that can't be used" {
  report = estimate(Setup { inputs: 50, budget: 4000, seed: 1, helper_means: [0.0] }, u => {
    Output { value: (u[49] - 0.5).abs(), helpers: [0.0] }
  })

  expect report.plan.slicing?.input == 49
}

test "every input is spread over its whole range, and none follows the one before it" {
  var seen = List<List<F64>>()
  _ = estimate(Setup { inputs: 20, budget: 10_000, seed: 1 }, u => {
    seen.push(u)
    Output { value: 0.0 }
  })

  // These runs are plain, and each tolerance is about 4 standard deviations.
  runs = seen[1000..]
  for input in 0..20 {
    expect (runs.sum(u => u[input]) / 9000.0).is_near(0.5, 0.012)
    expect (runs.sum(u => (u[input] - 0.5).powi(2)) / 9000.0).is_near(1.0 / 12.0, 0.003)
    expect (runs.sum(u => (u[input] - 0.5) * (u[(input + 1) % 20] - 0.5)) / 9000.0).abs() < 0.0035
  }

  expect runs.any(u => u.any(x => x < 1e-4)) and runs.any(u => u.any(x => x > 1.0 - 1e-4))
}

// Averages to 1/4 + 3/12. Neither mirroring nor slicing one input removes the second helper's part.
fn with_helpers(u: [F64]) -> Output {
  wobble = (u[2] - u[3]).powi(2) / 2.0
  Output { value: u[0] * u[1] + 3.0 * wobble, helpers: [u[4], wobble] }
}

fn helped_setup(seed: Int) -> Setup {
  Setup { inputs: 5, budget: 10_000, seed, helper_means: [0.5, 1.0 / 12.0] }
}

test "a helper corrects the estimate by its part in the value" {
  report = estimate(helped_setup(each(0..5)), with_helpers)
  expect report.plan.corrections.any(c => c.helper == 1 and c.coefficient.is_near(3.0, 0.1))
  expect report.estimate.is_near(0.5, 4.0 * report.standard_error)
  expect report.standard_error < 0.0015  // Plain runs would give 0.0037.
}

test "a helper that mirroring cancels gets no coefficient from its rounding errors" {
  // Such a coefficient would be huge, and would magnify any error in the last digits of the mean.
  offset = each(0.0, 1e6, 1e12)
  setup = Setup { inputs: 3, budget: 2000, seed: each(0..10), helper_means: [0.15 + offset] }
  report = estimate(setup, u => {
    Output { value: u[0] * u[1], helpers: [(1e6 + 0.3 * u[2]) - 1e6 + offset] }
  })

  expect report.trials.all(trial => not trial.plan.is_mirrored or trial.plan.corrections.is_empty())
}

test "a plan counts as exact once it leaves less than 1e-10 of the variance" {
  // Mirroring leaves a valley, with a quarter of `depth` squared as its share of the variance.
  (depth, is_sliced) = each((1e-4, true), (4e-6, false))
  report = estimate(Setup { inputs: 2, budget: 10_000, seed: 1 }, u => {
    Output { value: u[0] + depth * (u[1] - 0.5).abs() }
  })

  expect report.plan.is_mirrored and (report.plan.slicing is not none) == is_sliced
}

test "a helper is used if it varies in its twelfth digit, but not in just its last" {
  (step, is_used) = each((1e-12, true), (F64.epsilon(), false))

  // The first helper is constant, and mustn't lend its idea of noise to the second.
  setup = Setup { inputs: 2, budget: 2000, seed: 1, helper_means: [0.0, 1.0] }
  report = estimate(setup, u => {
    sign = ((u[0] - 0.5) * (u[1] - 0.5)).sign()
    Output { value: sign, helpers: [0.0, 1.0 + step * sign] }
  })

  expect report.plan.corrections.any(correction => correction.helper == 1) == is_used
}

test "a helper that repeats another to six digits is left out" {
  // Only their difference says anything about the value, and it's taken for rounding error.
  (step, used) = each((1e-4, 2), (1e-6, 0))
  setup = Setup { inputs: 4, budget: 10_000, seed: 1, helper_means: [0.0, 0.0, 0.0] }
  report = estimate(setup, u => {
    (common, value) = ((u[0] - 0.5) * (u[1] - 0.5), (u[2] - 0.5) * (u[3] - 0.5))
    Output { value, helpers: [0.0, common, common + step * value] }
  })

  expect report.plan.corrections.size == used
}

test "helpers that are much alike aren't taken to explain the value exactly" {
  // No polynomial follows a step, but one that tries has huge coefficients that nearly cancel.
  helper_means = List.filled_by(30, at => 1.0 / F64(at + 2))
  report = estimate(Setup { inputs: 1, budget: 1000, seed: each(0..50), helper_means }, u => {
    helpers = List.filled_by(30, at => u[0].pow(F64(at + 1)))
    Output { value: if u[0] < 0.3 { 1.0 } else { 0.0 }, helpers }
  })

  expect report.trials.all(
    trial => trial.plan.slicing is not none or trial.relative_variance > 1e-6
  )
}

test "changing the units changes nothing else" {
  (unit, helper_unit) = each(
    (1e-200, 1.0),
    (1e200, 1.0),
    (1.0, -1e-200),
    (1e200, 1e250),
    (1e-140, 1e140),
    (1e140, 1e-140),
  )
  setup = helped_setup(1)
  usual = estimate(setup, with_helpers)
  helper_means = setup.helper_means.map(mean => mean * helper_unit)
  scaled = estimate(Setup { ..setup, helper_means }, u => {
    output = with_helpers(u)
    Output { value: output.value * unit, helpers: output.helpers.map(x => x * helper_unit) }
  })

  expect (scaled.estimate / unit).is_near(usual.estimate, 1e-12)
  expect (scaled.standard_error / unit).is_near(usual.standard_error, 1e-12)
}

test "a helper whose coefficient wouldn't fit in a float is as good as none" {
  // Mirroring only pays off beside the helper, so it has to go too.
  (unit, helper_unit) = each((1e-200, 1e200), (1e200, 1e-200), (100.0, 1e-310))
  report = estimate(Setup { inputs: 3, budget: 2000, seed: 1, helper_means: [0.0] }, u => {
    saddle = (u[0] - 0.5) * (u[1] - 0.5)
    Output { value: unit * (saddle + 0.1 * u[2]), helpers: [helper_unit * saddle] }
  })

  expect report.plan == Plan {}
  expect (report.estimate / unit).is_near(0.05, 4.0 * report.standard_error / unit)
}

test "a large offset moves the estimate by just that much" {
  // A time in microseconds since 1970 is about this large, and floats there are a quarter apart.
  offset = 1.8e15
  setup = Setup { inputs: 2, budget: 20_000, seed: each(0..5) }
  report = estimate(setup, u => Output { value: offset + 1000.0 * (u[0] - 0.5) * (u[1] - 0.5) })
  expect (report.estimate - offset).abs() < 4.0 * report.standard_error
}

test "a helper with a large offset doesn't make the estimate seem more precise than it is" {
  // The helper is when a job ends, in milliseconds since 1970. Floats there are 0.00024 apart, so
  // none is quite its mean.
  start = 1.8e12
  setup = Setup { inputs: 2, budget: 10_000, seed: 1, helper_means: [start + 1.0 / 6.0] }
  report = estimate(setup, u => {
    duration = (u[0] - u[1]).powi(2)
    Output { value: duration, helpers: [start + duration] }
  })

  expect report.estimate.is_near(1.0 / 6.0, 4.0 * report.standard_error)
}

test "bad helpers and bad means are refused" {
  setup = Setup { inputs: 2, budget: 100, seed: 1, helper_means: [0.5] }
  expect estimate(setup, product) fails :wrong_helper_count(expected: 1, found: 0)

  bad_helper = Output { value: 1.0, helpers: [F64.nan()] }
  expect estimate(setup, _ => bad_helper) fails :output_not_finite(_)

  bad_mean = Setup { ..setup, helper_means: [0.5, each(F64.infinity(), F64.nan())] }
  expect estimate(bad_mean, _ => panic("the model ran")) fails :helper_mean_not_finite(1)
}

test "one bad run ends the estimate at once, wherever it comes" {
  // These are the first and the second runs of a pair, at both ends of the pilot and the final
  // runs.
  bad_run = each(1, 2, 31, 32, 33, 34, 99, 100)
  bad = each(
    Output { value: F64.nan(), helpers: [0.0] },
    Output { value: 0.0, helpers: [-F64.infinity()] },
    Output { value: 0.0, helpers: [] },
    Output { value: 0.0, helpers: [0.0, 0.0] },
  )

  var calls = 0, latest = List<F64>()
  _ = estimate(Setup { inputs: 1, budget: 100, seed: 1, helper_means: [0.0] }, u => {
    calls += 1
    latest = u
    if calls == bad_run { bad } else { Output { value: u[0], helpers: [0.0] } }
  }) catch problem {
    expect calls == bad_run
    expect problem
      == if bad.helpers.size == 1 {
        Problem.output_not_finite(latest)
      } else {
        Problem.wrong_helper_count(expected: 1, found: bad.helpers.size)
      }

    return
  }

  panic("the bad run was accepted")
}

test "a model that never varies gets plain runs and an exact answer" {
  value = each(0.0, 0.1, -1e300)
  report = estimate(Setup { inputs: each(0, 2), budget: 400, seed: 1 }, _ => Output { value })
  expect report.plan == Plan {} and report.estimate == value and report.standard_error == 0.0
}

test "the runs saved are those that plain runs would need, less all that were made" {
  report = estimate(Setup { inputs: 2, budget: 10_000, seed: each(0..5) }, product)
  plain_runs = (1.0 / 9.0 - 1.0 / 16.0) / report.standard_error.powi(2)
  expect (report.runs_saved + 10_000.0).is_near(plain_runs, 0.05 * plain_runs)
}

test "plain runs save nothing, and the pilot is lost" {
  // The pilot sees no variation, so it chooses plain runs.
  spread = each(0.0, 1.0)
  report = estimate_in_phases(
    1,
    _ => Output { value: 0.0, helpers: [0.0, 0.0] },
    u => { Output { value: spread * u[0], helpers: [0.0, 0.0] } },
  )

  expect report.plan == Plan {} and report.runs_saved.is_near(-200.0, 1e-6)
}

test "no number of plain runs would match an exact answer" {
  report = estimate(Setup { inputs: 1, budget: 100, seed: 1 }, u => Output { value: u[0] })
  expect report.plan == Plan { is_mirrored: true }
  expect report.estimate == 0.5 and report.runs_saved == F64.infinity()
}

type SmallBudget = Int where 40 <= it <= 3000

test "the budget is spent but never exceeded" (runs: SmallBudget, seed: Int, is_even: Bool) {
  var calls = 0
  report = estimate(Setup { inputs: 2, budget: runs, seed }, u => {
    calls += 1
    if is_even { Output { value: (u[0] - 0.5).abs() } } else { product(u) }
  })

  expect runs - 1 <= calls <= runs
  expect report.pilot_runs + report.final_runs == calls
}

// Each of these models gets a different plan, if the pilot is large enough to tell.
type Shaped = sloped | valley | both | neither

fn Shaped.output(self, u: [F64]) -> Output {
  slope = if self is :sloped | :both { 9.0 * (u[0] + u[1]) } else { 0.0 }
  valley = if self is :valley | :both { 3.0 * (u[0] - 0.5).abs() } else { 0.0 }
  Output { value: slope + valley + (u[0] - 0.5) * (u[1] - 0.5) }
}

// Returns the plan. A stratum with under two observations would have no standard error.
fn expect_split_kept(shaped: Shaped, pilot_runs: Int, final_runs: Int, seed: Int) -> Plan {
  made_in_pilot = pilot_runs / 2 * 2
  var calls = 0
  report = estimate(
    Setup { inputs: 2, budget: made_in_pilot + final_runs, seed, pilot_runs },
    u => {
      calls += 1
      shaped.output(u)
    },
  )

  unused = if report.plan.is_mirrored { final_runs % 2 } else { 0 }
  expect report.pilot_runs == made_in_pilot and report.final_runs == final_runs - unused
  expect calls == report.pilot_runs + report.final_runs
  expect report.final_runs >= 2 * (report.plan.slicing?.slices else 1)
  expect report.standard_error > 0.0
  report.plan
}

test "any split of the budget is kept, and gives a standard error" (
  shaped: Shaped,
  pilot_runs: SmallBudget,
  extra_final_runs: u8,
  seed: Int,
) {
  _ = expect_split_kept(shaped, pilot_runs - 8, 8 + Int(extra_final_runs), seed)
}

test "a large pilot gets no more slices than the final runs can fill" {
  (final_runs, slices) = each((8, 4), (9, 4), (255, 4), (256, 8), (4095, 64), (4096, 128))
  shaped = each(Shaped.valley, :both)
  plan = expect_split_kept(shaped, 2049, final_runs, 1)
  expect plan.slicing?.slices == slices and plan.is_mirrored == (shaped == :both)
}

test "each of 128 slices gets its share of the final runs" {
  var calls = 0, visits = List.filled(128, 0)
  report = estimate(Setup { inputs: 1, budget: 100_000, seed: 1 }, u => {
    calls += 1
    if calls > 10_000 {
      visits[(128.0 * u[0]).to_int() else panic("it isn't finite")] += 1
    }

    Output { value: u[0].exp() }
  })

  expect report.plan == Plan { is_mirrored: true, slicing: Slicing { input: 0, slices: 128 } }
  expect report.final_runs == 90_000 and visits.all(count => count is 703 | 704)
}

// Estimates a model that's `during` for the pilot's 200 runs, and `after` from then on.
fn estimate_in_phases(
  seed: Int,
  during: fn([F64]) -> Output,
  after: fn([F64]) -> Output,
) -> Report {
  var calls = 0
  estimate(Setup { ..helped_setup(seed), budget: 2000, pilot_runs: 200 }, u => {
    calls += 1
    if calls <= 200 { during(u) } else { after(u) }
  })
}

test "the final runs can't change the plan or its coefficients" (seed: Int) {
  usual = estimate_in_phases(seed, with_helpers, with_helpers)
  changed = estimate_in_phases(seed, with_helpers, u => {
    Output { ..with_helpers(u), value: (u[4] - 0.5).abs() }
  })

  expect changed.plan == usual.plan and changed.trials == usual.trials
}

test "no pilot run enters the average" (seed: Int) {
  report = estimate_in_phases(seed, with_helpers, _ => {
    Output { value: 7.0, helpers: [0.5, 1.0 / 12.0] }
  })

  // All that's left of the error is the rounding of the helpers' means.
  expect report.estimate == 7.0 and report.standard_error < 1e-16
}

test "the final runs don't repeat the pilot's inputs" {
  var seen = Set<u64>()
  _ = estimate(Setup { inputs: 2, budget: 2000, seed: each(0..5) }, u => {
    expect not seen.has(u[1].bits())
    seen.add(u[1].bits())
    product(u)
  })
}

test "luck seldom gets a useless slicing or a useless helper into the plan" {
  var sliced = 0, corrected = 0
  inputs: Size = each(6, 60)
  for seed in 0..100 {
    setup = Setup { inputs, budget: 1008, seed, pilot_runs: 1000, helper_means: [1.0 / 3.0] }

    // No one input says anything about this value's average, and nor does the helper.
    report = estimate(setup, u => {
      Output { value: (u[0] - 0.5) * (u[1] - 0.5), helpers: [u[2] * u[2]] }
    })

    if report.plan.slicing is not none { sliced += 1 }
    if not report.plan.corrections.is_empty() { corrected += 1 }
  }

  expect sliced <= 15 and corrected <= 15
}

test "each technique in the plan looked better than doing without it" (
  amounts: [i8; 4],
  seed: Int,
) {
  report = estimate(Setup { ..helped_setup(seed), budget: 1000 }, u => {
    output = with_helpers(u)
    parts = [u[4], (u[0] - 0.5).abs(), output.helpers[1], output.value]
    Output { ..output, value: List.filled_by(4, at => F64(amounts[at]) * parts[at]).sum() }
  })

  chosen =
    report.trials.first_where(trial => trial.plan == report.plan) else panic("it wasn't tried")
  for other in report.trials {
    is_simpler = techniques(other.plan).size < techniques(chosen.plan).size
      and techniques(other.plan).all(name => techniques(chosen.plan).has(name))
    expect chosen.relative_variance <= other.relative_variance
    expect not is_simpler or chosen.relative_variance < 0.999999 * other.relative_variance
  }

  // There was something to compare with. A plan may have no use for helpers, and isn't listed
  // twice.
  tried = report.trials.map(trial => techniques(trial.plan))
  for technique in techniques(report.plan) {
    others = techniques(report.plan).filter(name => name != technique)
    expect tried.has(others) or tried.has(others.filter(name => name != "helpers"))
  }
}

test "the report lists every combination that was tried, starting with plain runs" {
  report = estimate(helped_setup(1), with_helpers)
  expect report.trials.map(trial => techniques(trial.plan).join(" ")) == [
    "",
    "slices",
    "mirroring",
    "mirroring slices",
    "helpers",
    "slices helpers",
    "mirroring helpers",
    "mirroring slices helpers",
  ]
}

test "with no inputs and no helpers, only mirroring is tried" {
  report = estimate(Setup { inputs: 0, budget: 40, seed: 1 }, _ => Output { value: 1.0 })
  expect report.trials.map(trial => trial.plan) == [Plan {}, Plan { is_mirrored: true }]
}

fn techniques(used: Plan) -> List<Text> {
  var names = List<Text>()
  if used.is_mirrored { names.push("mirroring") }
  if used.slicing is not none { names.push("slices") }
  if not used.corrections.is_empty() { names.push("helpers") }
  names
}

test "a model can make an estimate of its own, with its own budget" {
  var outer_calls = 0, inner_calls = 0
  report = estimate(Setup { inputs: 1, budget: 100, seed: 1 }, u => {
    outer_calls += 1
    inner = estimate(Setup { inputs: 1, budget: 40, seed: outer_calls }, v => {
      inner_calls += 1
      Output { value: (u[0] * v[0]).exp() }
    })

    Output { value: inner.estimate }
  })

  expect outer_calls == 100 and inner_calls == 4000
  expect shown(report, 4) == "1.3165 ± 0.0022"
  expect report.pilot_runs == 32 and report.final_runs == 68
}
