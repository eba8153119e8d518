type Crashed {}

fn product(u: [F64]) -> Output { Output { value: u[0] * u[1] } }

test "the estimate is within a few standard errors of the true average" {
  report = estimate(Setup { inputs: 2, budget: 10_000, seed: each(0..5) }, product)
  expect report.estimate.is_near(0.25, 4.0 * report.standard_error)
  expect 0.0 < report.standard_error < 0.0025
}

test "a seed repeats its estimate, and another seed doesn't" {
  setup = Setup { inputs: 2, budget: 500, seed: 1 }
  expect estimate(setup, product) == estimate(setup, product)
  expect estimate(setup, product).estimate != estimate(Setup { ..setup, seed: 2 }, product).estimate
}

test "a budget that's too small is refused before any run" {
  setup = Setup { inputs: 1, budget: each(Int.min_value(), 0, 1), seed: 1 }
  expect estimate(setup, _ => panic("the model ran")) fails :budget_too_small(2)
}

test "a value that isn't finite ends the estimate, and its inputs are reported" {
  bad = each(F64.nan(), F64.infinity(), -F64.infinity())
  setup = Setup { inputs: 1, budget: 1000, seed: 1 }
  _ = estimate(setup, u => Output { value: if u[0] > 0.9 { bad } else { 1.0 } }) catch problem {
    expect problem is :output_not_finite([input]) and input > 0.9
    return
  }

  panic("the bad value was accepted")
}

test "values too far apart to subtract are refused" {
  setup = Setup { inputs: 1, budget: 1000, seed: 1 }
  var sign = 1.0
  expect estimate(setup, _ => {
    sign = -sign
    Output { value: sign * F64.max_value() }
  }) fails :overflow
}

test "the model's own failure reaches the caller" {
  setup = Setup { inputs: 1, budget: 1000, seed: 1 }
  expect estimate(setup, u => {
    if u[0] > 0.9 { fail Crashed {} }
    Output { value: u[0] }
  }) fails Crashed {}
}
