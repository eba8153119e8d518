// A technique whose gain is no more than rounding is left out. If a value is flat over half of the
// sliced input's range, slices leave exactly as much variance per run with mirroring as without.

import sharpen { JointOutput, Output, Report, Setup }
import ./common { share_price, shown }

// A note that pays a share's price, but never less than 100.
fn note_in(unit: F64, seed: Int) -> Report {
  sharpen.estimate(Setup { inputs: 1, budget: 10_000, seed }, u => {
    Output { value: unit * max(share_price(u[0]), 100.0) }
  })
}

test "a note is worth the same in dollars and in cents" {
  expect shown(note_in(1.0, 0), 4) == "107.9882 ± 0.0237"
  expect shown(note_in(100.0, 0), 2) == "10798.82 ± 2.37"
}

test "no seed mirrors the note, in either unit" {
  unit = each(1.0, 100.0)
  for seed in 0..1000 {
    plan = note_in(unit, seed).plan
    expect plan.slicing is not none and not plan.is_mirrored
  }
}

// A value that's flat below the middle of the first input's range, or else above it. Its offset is
// up to about a billion, which makes the scores' rounding errors that much larger.
type Hinge { is_flipped: Bool, curve: u8, offset: i32, unit_digits: i8 }

fn Hinge.value(self, u: [F64]) -> F64 {
  past = if @is_flipped { 0.5 - u[0] } else { u[0] - 0.5 }
  rise = 100.0 * max(past, 0.0) * (1.0 + F64(@curve) * past) * (9.0 + u[1])
  (rise + F64(@offset)) * 10.0.pow(F64(@unit_digits))
}

test "no value that's flat over half of an input is mirrored as well as sliced by it" (
  hinges: [Hinge; 2],
  weight: u8,
  extra_runs: u8,
  seed: Int,
) {
  // The pilot is large enough for each quarter to have runs in every slice.
  setup = Setup { inputs: 2, budget: 2200 + Int(extra_runs), seed, pilot_runs: 2000 }
  alone = sharpen.estimate(setup, u => Output { value: hinges[0].value(u) })
  expect alone.plan.slicing?.input == 0 and not alone.plan.is_mirrored

  joint = sharpen.estimate_jointly(setup, [1.0, F64(weight)], u => {
    JointOutput { values: hinges.map(hinge => hinge.value(u)) }
  })

  expect joint.slicing?.input == 0 and not joint.is_mirrored
}

test "helpers are left out if they gain under a millionth of the score, and used if it's more" {
  // The helper makes the second value exact, and the first scores 1 with it or without it.
  (weight, is_used) = each((1e-15, false), (0.9e-6, false), (1.1e-6, true))
  setup = Setup { inputs: 4, budget: 10_000, seed: 1, helper_means: [0.0] }
  report = sharpen.estimate_jointly(setup, [1.0, weight], u => {
    (first, second) = ((u[0] - 0.5) * (u[1] - 0.5), (u[2] - 0.5) * (u[3] - 0.5))
    JointOutput { values: [first, second], helpers: [second] }
  })

  expect report.values.map(value => not value.corrections.is_empty()) == [false, is_used]
}
