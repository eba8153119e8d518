// With only a few different values, a plan can make every observation agree by chance. The answer
// mustn't then be called exact.

import sharpen { Output, Report, Setup }
import ./common { chance }

// A budget of 100 leaves 68 final runs.
fn small_setup(seed: Int) -> Setup { Setup { inputs: 1, budget: 100, seed } }

fn chance_of_26_percent(seed: Int) -> Report {
  sharpen.estimate(small_setup(seed), u => Output { value: chance(u[0] < 0.26) })
}

test "a chance that flips just past a slice's edge isn't exact" {
  report = chance_of_26_percent(3)
  expect report.estimate == 0.25 and report.standard_error == 1.0 / 68.0
  expect report.runs_saved.round() == 780.0
}

test "no seed makes a chance of 26% more precise than one run" {
  for seed in 0..1000 {
    expect chance_of_26_percent(seed).standard_error >= 1.0 / 68.0
  }
}

test "a chance that a helper matches in every run isn't exact" {
  report = sharpen.estimate(Setup { ..small_setup(6), helper_means: [0.25] }, u => {
    Output { value: chance(u[0] < 0.26), helpers: [chance(u[0] < 0.25)] }
  })

  expect report.doubted_helpers.is_empty()
  expect report.estimate == 0.25 and report.standard_error == 1.0 / 68.0
}

test "the error of payout tiers is at least their whole range over the runs" {
  report = sharpen.estimate(small_setup(3), u => {
    Output { value: if u[0] < 0.26 { 20.0 } else if u[0] < 0.51 { 10.0 } else { 0.0 } }
  })

  expect report.estimate == 7.5 and report.standard_error == 20.0 / 68.0
}

test "an answer from many different values can still be exact" {
  setup = Setup { inputs: 1, budget: 1000, seed: 1 }
  report = sharpen.estimate(setup, u => Output { value: u[0] })
  expect report.estimate == 0.5 and report.standard_error == 0.0
  expect report.runs_saved == F64.infinity()
}

// The value flips just past the middle, so nearly every mirrored pair has one run of each kind.
fn expect_not_exact(below: F64, above: F64, seed: Int) {
  report = sharpen.estimate(small_setup(seed), u => {
    Output { value: if u[0] < 0.500001 { below } else { above } }
  })

  expect report.standard_error > 0.0 and report.standard_error.is_finite()
  expect report.runs_saved.is_finite()
}

test "a value that's one of two numbers is never called exact, whatever they are" (
  below: F64,
  above: F64,
  seed: Int,
) {
  // The average of numbers that are too far apart to subtract may be refused as an overflow.
  if (above - below).is_finite() and below != above { expect_not_exact(below, above, seed) }
}

test "two numbers aren't called exact if they're as near as can be, or as far as can be subtracted" {
  (below, above) = each((0.0, 5e-324), (1.0, 1.0.nextafter(2.0)), (0.0, F64.max_value()))
  expect_not_exact(below, above, 1)
}

test "a capped loss has no least error, so it seems all but exact if no run reaches the cap" {
  var largest = 0.0
  report = sharpen.estimate(Setup { inputs: 1, budget: 1000, seed: 1, helper_means: [1.0] }, u => {
    loss = -u[0].ln()
    largest = max(largest, loss)
    Output { value: min(loss, 7.0), helpers: [loss] }
  })

  expect largest < 7.0 and report.estimate.is_near(1.0, 1e-15)
  expect report.standard_error.is_near(1e-16, 0.5e-16) and report.runs_saved.is_near(8e31, 0.5e31)
}

test "a chance that only the pilot saw is reported as exactly 0" {
  var values = List<F64>()
  report = sharpen.estimate(small_setup(22), u => {
    values.push(chance(u[0] < 0.02))
    Output { value: chance(u[0] < 0.02) }
  })

  expect values[..32].sum() == 2.0 and values[32..].sum() == 0.0
  expect report.estimate == 0.0 and report.standard_error == 0.0 and report.runs_saved == -32.0
}
