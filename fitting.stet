// Fits each value's helpers to the pilot's runs, under a given mirroring and slicing.

must only panic explicitly

import ./folds { Fit, Folds }
import ./pilot_table { Table }
import ./plan { Correction, JointPlan, Sampling }
import ./scatter { are_below }

// A coefficient is scaled by the value's unit over its helper's. Past this ratio, either way up, it
// could overflow or be rounded to 0, and the final runs wouldn't get the plan that was scored.
const largest_unit_ratio = 1e290

// Returns a fit for each value, in order.
pub fn fit_each(table: Table, sampling: Sampling, uses_helpers: Bool) -> List<Fit> {
  require table.can_slice(sampling)
  claim can_use(table, result)
  claim uses_helpers or every fit in result { fit.helpers.is_empty() }
  claim every value, fit in result {
    any fit_one(_, fitted, tried, with_helpers) returned own {
      fitted == value
        and identical(tried, sampling)
        and with_helpers == uses_helpers
        and identical(own, fit)
    }
  }

  List.filled_by(table.value_count(), value => fit_one(table, value, sampling, uses_helpers))
}

// Fits one value, and reads no other's column.
pub fn fit_one(table: Table, value: Int, sampling: Sampling, uses_helpers: Bool) -> Fit {
  require 0 <= value < table.value_count() and table.can_slice(sampling)
  claim are_below(result.helpers, table.helpers.size)
  claim uses_helpers or result.helpers.is_empty()
  claim if uses_helpers {
    last Folds.with_best_helpers returned best and identical(best, result)
  }

  own = table.helpers.size + value
  columns = List.filled_by(table.helpers.size, column => column) + [own]

  // A helper that's all noise is never fitted.
  noise = columns.map(column => {
    ratio = table.units[own] / table.units[column]
    if max(ratio, 1.0 / ratio) > largest_unit_ratio { F64.infinity() } else { table.noise[column] }
  })

  folds = folds_for(table, sampling, columns, noise)
  if uses_helpers { folds.with_best_helpers() } else { folds.without_helpers() }
}

// Whether there's a fit for each value, by the table's helpers.
pub fn can_use(table: Table, fits: [Fit]) -> Bool {
  fits.size == table.value_count() and fits.all(fit => are_below(fit.helpers, table.helpers.size))
}

// The fit's helpers and coefficients, in the model's own units and positions.
// allow(slow-guard): it goes through the same list anyway.
pub fn corrections_of(table: Table, value: Int, fit: Fit) -> List<Correction> {
  require 0 <= value < table.value_count() and are_below(fit.helpers, table.helpers.size)
  claim result.size == fit.helpers.size
  claim every correction in result { table.helpers.has(correction.helper) }

  var corrections = List<Correction>()
  for at, column in fit.helpers {
    coefficient =
      fit.coefficients[at] * (table.units[table.helpers.size + value] / table.units[column])
    corrections.push(Correction { helper: table.helpers[column], coefficient })
  }

  corrections
}

pub spec fn has_helpers_of(table: Table, plan: JointPlan) -> Bool {
  every own in plan.corrections {
    every correction in own { table.helpers.has(correction.helper) }
  }
}

// allow(slow-guard): it goes through the same list anyway.
fn folds_for(table: Table, sampling: Sampling, columns: [Int], noise: [F64]) -> Folds {
  require table.can_slice(sampling) and not noise.is_empty() and columns.size == noise.size
  require are_below(columns, table.units.size)
  claim result.helper_count() == noise.size - 1

  // The folds are cut between pairs.
  claim before Folds.new(rows, _, rows_per_pair) { rows_per_pair * table.pairs.size == rows.size }

  Folds(
    table.rows(sampling),
    columns,
    2 / sampling.runs_per_observation(),
    table.strata_of(sampling),
    sampling.stratum_count(),
    noise,
  )
}
