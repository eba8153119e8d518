type Crashed {}

fn product(u: [F64]) -> Output { Output { value: u[0] * u[1] } }

test "the estimate is within a few standard errors of the true average" {
  report = estimate(Setup { inputs: 2, budget: 10_000, seed: each(0..5) }, product)
  expect report.estimate.is_near(0.25, 4.0 * report.standard_error)
  expect 0.0 < report.standard_error < 0.0025
}

test "a seed repeats its estimate, and another seed doesn't" {
  setup = Setup { inputs: 2, budget: 500, seed: 1 }
  expect estimate(setup, product) == estimate(setup, product)
  expect estimate(setup, product).estimate != estimate(Setup { ..setup, seed: 2 }, product).estimate
}

test "a budget that's too small is refused before any run" {
  setup = Setup { inputs: 1, budget: each(Int.min_value(), 0, 39), seed: 1 }
  expect estimate(setup, _ => panic("the model ran")) fails :budget_too_small(32, 8)
}

test "a value that isn't finite ends the estimate, and its inputs are reported" {
  bad = each(F64.nan(), F64.infinity(), -F64.infinity())
  setup = Setup { inputs: 1, budget: 1000, seed: 1 }
  _ = estimate(setup, u => Output { value: if u[0] > 0.9 { bad } else { 1.0 } }) catch problem {
    expect problem is :output_not_finite([input]) and input > 0.9
    return
  }

  panic("the bad value was accepted")
}

test "values too far apart to subtract are refused" {
  setup = Setup { inputs: 1, budget: 1000, seed: 1 }
  var sign = 1.0
  expect estimate(setup, _ => {
    sign = -sign
    Output { value: sign * F64.max_value() }
  }) fails :overflow
}

test "the model's own failure reaches the caller" {
  setup = Setup { inputs: 1, budget: 1000, seed: 1 }
  expect estimate(setup, u => {
    if u[0] > 0.9 { fail Crashed {} }
    Output { value: u[0] }
  }) fails Crashed {}
}

test "mirroring is used when it helps" {
  report = estimate(Setup { inputs: 2, budget: 10_000, seed: each(0..5) }, product)
  expect report.plan.is_mirrored
}

test "mirroring is left out when a pair is just the same run twice" {
  setup = Setup { inputs: 2, budget: 10_000, seed: each(0..5) }
  report = estimate(setup, u => Output { value: (u[0] - 0.5) * (u[1] - 0.5) })
  expect not report.plan.is_mirrored
}

test "the input that matters most is the one that's sliced" {
  important = each(0..4)
  report = estimate(Setup { inputs: 4, budget: 10_000, seed: 1 }, u => {
    Output { value: 120.0 * (u[important] - 0.5).powi(2) + u.sum(x => (x - 0.5).abs()) }
  })

  expect report.plan.slicing == Slicing { input: important, slices: 32 }
  expect report.estimate.is_near(11.0, 4.0 * report.standard_error)
  expect report.standard_error < 0.01  // Plain runs would give 0.09.
}

test "a model that never varies gets plain runs and an exact answer" {
  value = each(0.0, 0.1, -1e300)
  report = estimate(Setup { inputs: each(0, 2), budget: 400, seed: 1 }, _ => Output { value })
  expect report.plan == Plan {} and report.estimate == value and report.standard_error == 0.0
}

type SmallBudget = Int where 40 <= it <= 3000

test "the budget is spent but never exceeded" (runs: SmallBudget, seed: Int, is_even: Bool) {
  var calls = 0
  report = estimate(Setup { inputs: 2, budget: runs, seed }, u => {
    calls += 1
    if is_even { Output { value: (u[0] - 0.5).abs() } } else { product(u) }
  })

  expect runs - 1 <= calls <= runs
  expect report.pilot_runs + report.final_runs == calls
}

// Estimates a model that's `during` for the pilot's 200 runs, and `after` from then on.
fn estimate_in_phases(
  seed: Int,
  during: fn([F64]) -> Output,
  after: fn([F64]) -> Output,
) -> Report {
  var calls = 0
  estimate(Setup { inputs: 2, budget: 2000, seed, pilot_runs: 200 }, u => {
    calls += 1
    if calls <= 200 { during(u) } else { after(u) }
  })
}

test "the final runs can't change the plan" (seed: Int) {
  usual = estimate_in_phases(seed, product, product)
  changed = estimate_in_phases(seed, product, u => Output { value: (u[1] - 0.5).abs() })
  expect changed.plan == usual.plan and changed.trials == usual.trials
}

test "no pilot run enters the average" (seed: Int) {
  report = estimate_in_phases(seed, product, _ => Output { value: 7.0 })
  expect report.estimate == 7.0 and report.standard_error == 0.0
}

test "the final runs don't repeat the pilot's inputs" {
  var seen = Set<u64>()
  _ = estimate(Setup { inputs: 2, budget: 2000, seed: each(0..5) }, u => {
    expect not seen.has(u[1].bits())
    seen.add(u[1].bits())
    product(u)
  })
}
