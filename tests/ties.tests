// A technique whose gain is no more than rounding is left out. If a value is flat over half of the
// sliced input's range, slices leave exactly as much variance per run with mirroring as without.

import sharpen { Output, Report, Setup }

// A note that pays a share's price, but never less than 100.
fn note_in(unit: F64, seed: Int) -> Report {
  sharpen.estimate(Setup { inputs: 1, budget: 10_000, seed }, u => {
    Output { value: unit * max(100.0 * (0.2 * sharpen.normal(u[0]) - 0.02).exp(), 100.0) }
  })
}

fn shown(report: Report, places: Size) -> Text {
  "{report.estimate.to_fixed(places)} ± {report.standard_error.to_fixed(places)}"
}

test "a note is worth the same in dollars and in cents" {
  expect shown(note_in(1.0, 0), 4) == "107.9882 ± 0.0237"
  expect shown(note_in(100.0, 0), 2) == "10798.82 ± 2.37"
}

test "no seed mirrors the note, in either unit" {
  unit = each(1.0, 100.0)
  for seed in 0..1000 {
    plan = note_in(unit, seed).plan
    expect plan.slicing is not none and not plan.is_mirrored
  }
}
