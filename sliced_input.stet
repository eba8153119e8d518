// Picks the input to slice.

must only panic explicitly

import ./fitting { can_use }
import ./folds { Fit }
import ./pilot_table { Table }
import ./plan { Sampling, SliceCount, Slicing }
import ./scatter { Row, are_below }
import ./scoring { Scoring }
import ./weighting

// The inputs are compared on this many values at a time, so that their rows stay in the processor's
// cache and take little memory. It changes no figure.
pub const values_at_once = 128

// Adds the slicing that leaves the least variance, or returns none if there are no inputs. That's
// the weighted average, over the values, of what each one's helpers leave of its plain runs'.
// allow(slow-guard): it goes through the same list anyway.
pub fn best_slicing(
  table: Table,
  unsliced: Sampling,
  fits: [Fit],
  scoring: Scoring,
  slices: SliceCount,
) -> Sampling? {
  require can_use(table, fits) and scoring.weights.size == fits.size
  claim (result is none) == (table.input_count() == 0)
  claim if result is some(sliced) {
    sliced.is_mirrored == unsliced.is_mirrored
      and sliced.slicing is some(slicing)
      and slicing.input < table.input_count()
      and slicing.slices == slices
  }

  // A lone value's factor is exactly 1, so no rounding turns a narrow win into a tie.
  factors = weighting.over_largest(
    List.filled_by(fits.size, value => scoring.shares[value] / scoring.plain_variances[value])
  )

  scores = variances_by_input(table, unsliced, fits, factors, slices)
  input = try scores.find_min_by(score => score)
  Sampling { ..unsliced, slicing: Slicing { input, slices } }
}

// For each input, adds up the variances that slicing it would leave in the values, each times its
// factor.
// allow(slow-guard): it goes through the same list anyway.
fn variances_by_input(
  table: Table,
  unsliced: Sampling,
  fits: [Fit],
  factors: [F64],
  slices: SliceCount,
) -> List<F64> {
  require can_use(table, fits) and factors.size == fits.size
  claim result.size == table.input_count()

  // The folds are cut between pairs.
  claim before folds.variance_of_each(rows, rows_per_pair) {
    rows_per_pair * table.pairs.size == rows.size
  }

  var totals = List.filled(table.input_count(), 0.0)
  weighted = List.filled_by(fits.size, value => value).filter(value => factors[value] != 0.0)
  for values in weighted.chunks(values_at_once) {
    noise = values.map(value => table.noise[table.helpers.size + value])
    left = table.rows(unsliced)
      .map(row => values.map(value => left_by_fit(row, table.helpers.size + value, fits[value])))
    for input in 0..table.input_count() {
      sliced = Sampling { ..unsliced, slicing: Slicing { input, slices } }
      variances = folds.variance_of_each(
        left,
        2 / sliced.runs_per_observation(),
        table.strata_of(sliced),
        sliced.stratum_count(),
        noise,
      )
      for at, value in values { totals[input] += factors[value] * variances[at] }
    }
  }

  totals
}

// What the fit's helpers leave of this column.
// allow(slow-guard): it goes through the same list anyway.
fn left_by_fit(row: Row, column: Int, fit: Fit) -> F64 {
  require 0 <= column < row.size and are_below(fit.helpers, row.size)

  var value = row[column]
  for at, helper in fit.helpers { value -= fit.coefficients[at] * row[helper] }
  value
}
