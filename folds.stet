// Chooses helpers by cross-validation. On the runs that its coefficient was fitted to, even a
// useless helper seems to help, so each is judged on runs that the fit didn't see.

must only panic explicitly

import ./scatter { Row, Scatter, are_below, have_width, squares_of_each }

const fold_count = 4

// One part of the pilot, and all the rest of it.
type Fold { held_out: Scatter, rest: Scatter }

// `noise` has the variance below which each column is taken to hold only rounding errors.
pub type Folds { folds: List<Fold>, whole: Scatter, noise: List<F64> }
  claim @noise.size > 0 and @whole.width() == @noise.size
  claim every fold in @folds {
    fold.held_out.width() == @noise.size and fold.rest.width() == @noise.size
  }

// Some helpers in rising order, their coefficients, and the variance that an observation has left.
pub data Fit { helpers: List<Int>, coefficients: List<F64>, variance: F64 }
  where coefficients.size == helpers.size

// `columns` picks the helpers from each row, and then one value.
pub fn Folds.new(
  rows: [Row],
  columns: [Int],
  rows_per_pair: Int,
  strata: [Int],
  stratum_count: Size,
  noise: [F64],
) -> Folds {
  require 1 <= rows_per_pair <= 2 and rows.size >= fold_count * rows_per_pair
  require strata.size == rows.size and not noise.is_empty() and columns.size == noise.size
  require have_width(rows, rows[0].size) and are_below(columns, rows[0].size)
  require are_below(strata, stratum_count)
  claim result.helper_count() == noise.size - 1

  parts = List.filled_by(fold_count, part => {
    (start, end) = bounds(part, rows.size, rows_per_pair)
    Scatter.of(rows[start..end], columns, strata[start..end], stratum_count)
  })

  var folds = List<Fold>(), whole = Scatter.empty(noise.size)
  for at, held_out in parts {
    var rest = Scatter.empty(noise.size)
    for other, part in parts {
      if other != at { rest.add(part) }
    }

    folds.push(Fold { held_out, rest })
    whole.add(held_out)
  }

  Folds { folds, whole, noise }
}

// Where a fold's rows start and end. The rows of a pair stay in one fold, since either one gives
// away much about the other.
fn bounds(fold: Int, row_count: Size, rows_per_pair: Int) -> (Int, Int) {
  require 0 <= fold < fold_count and 1 <= rows_per_pair <= 2

  pairs = row_count / rows_per_pair
  (pairs * fold / fold_count * rows_per_pair, pairs * (fold + 1) / fold_count * rows_per_pair)
}

pub fn Folds.without_helpers(self) -> Fit { @fit([]) else never }

// The variance that `without_helpers` would give for each column, if that were the only value.
pub fn variance_of_each(
  rows: [Row],
  rows_per_pair: Int,
  strata: [Int],
  stratum_count: Size,
  noise: [F64],
) -> List<F64> {
  require 1 <= rows_per_pair <= 2 and rows.size >= fold_count * rows_per_pair
  require strata.size == rows.size and are_below(strata, stratum_count)
  require have_width(rows, noise.size)
  claim result.size == noise.size

  var totals = List.filled(noise.size, 0.0), freedom = 0
  for fold in 0..fold_count {
    (start, end) = bounds(fold, rows.size, rows_per_pair)
    (squares, own_freedom) = squares_of_each(rows[start..end], strata[start..end], stratum_count)
    for column, square in squares { totals[column] += square }
    freedom += own_freedom
  }

  List.filled_by(noise.size, column => max(totals[column] / F64(freedom), noise[column]))
}

// Returns a fit that looks worse without any one of its helpers, and not clearly better with one
// more.
pub fn Folds.with_best_helpers(self) -> Fit {
  claim terminates
  claim are_below(result.helpers, @helper_count())
  claim @fit(result.helpers) is some(fit) and identical(fit, result)
  claim result.helpers.is_empty() or @is_better(result, @without_helpers())
  claim every helper in 0..@helper_count() { not @would_improve(result, helper) }

  // Some helpers only work together, so the search starts from all of them, if that beats none.
  var best = @without_helpers(), all = @without_helpers()
  for helper in 0..@helper_count() {
    if @fit(toggled(all.helpers, helper)) is some(larger) { all = larger }
  }

  if @is_better(all, best) { best = all }

  // Each change lowers the cost. It's compared as an integer here, so that an importer's check sees
  // that the loop ends.
  var cost_bits = @cost(best).ordered_bits()
  loop {
    invariant are_below(best.helpers, @helper_count())
    invariant @fit(best.helpers) is some(same) and identical(same, best)
    invariant identical(best, @without_helpers()) or @is_better(best, @without_helpers())
    invariant cost_bits == @cost(best).ordered_bits()
    decreases cost_bits

    spec before = best
    for helper in reverse 0..@helper_count() {
      invariant are_below(best.helpers, @helper_count())
      invariant @fit(best.helpers) is some(same) and identical(same, best)
      invariant @is_better(best, before) or identical(best, before)
      invariant @is_better(best, before)
        or every tried in helper..@helper_count() { not @would_improve(best, tried) }

      if @fit(toggled(best.helpers, helper)) is some(fit) and @is_better(fit, best) { best = fit }
    }

    new_bits = @cost(best).ordered_bits()
    prove if @is_better(best, before) { new_bits < cost_bits }
    if new_bits >= cost_bits { return best }
    cost_bits = new_bits
  }
}

// Whether it would be better to drop this helper from the fit, or to add it.
spec fn Folds.would_improve(self, fit: Fit, helper: Int) -> Bool {
  @fit(toggled(fit.helpers, helper)) is some(changed) and @is_better(changed, fit)
}

pub fn Folds.helper_count(self) -> Int { @noise.size - 1 }

// Returns none if some helper can't be fitted without some fold. One that only varies in a single
// fold would never be judged there, and its coefficient could be wild.
// allow(slow-guard): it goes through the same list anyway.
fn Folds.fit(self, helpers: [Int]) -> Fit? {
  require are_below(helpers, @helper_count())
  claim if result is some(fit) { fit.helpers == helpers }
  claim if helpers.is_empty() { result is not none }

  var squares = 0.0
  for fold in @folds {
    squares += fold.held_out.residual(helpers, try fold.rest.fit(helpers, @noise))
  }

  // These are the coefficients that a plan gets, and no fold has judged them. They only leave more
  // than the folds' did if rounding has spoiled them.
  coefficients = try @whole.fit(helpers, @noise)
  squares = max(squares, @whole.residual(helpers, coefficients))

  // Differences below the noise aren't real, so those are made into ties.
  variance = max(squares / F64(@whole.freedom), @noise[@helper_count()])
  Fit { helpers, coefficients, variance }
}

fn Folds.is_better(self, fit: Fit, other: Fit) -> Bool { @cost(fit) < @cost(other) }

// Each helper has to win by more than luck usually would, since a useless one that has a long tail
// can add far more variance to the final runs than the pilot saw.
fn Folds.cost(self, fit: Fit) -> F64 {
  fit.variance.ln() + F64(fit.helpers.size) * (4.0 / F64(@whole.freedom)).log1p()
}

fn toggled(helpers: [Int], helper: Int) -> List<Int> {
  claim every other: Int {
    result.has(other) == (helpers.has(other) != (other == helper))
  }

  claim every other in result { other == helper or helpers.has(other) }

  if helpers.has(helper) { return helpers.filter(other => other != helper) }
  (helpers + [helper]).sorted()
}
