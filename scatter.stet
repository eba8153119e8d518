// Least squares on the pilot's observations, within their strata.

must only panic explicitly

import math

// An observation's helpers and values.
pub type Row = List<F64>

// The sums of the products of each two columns, with every row measured from its own stratum's
// mean. What differs between strata is left out, as it is from a sliced estimate's error.
pub type Scatter {
  // Only the upper triangle is filled in.
  sums: List<List<F64>>,
  // The degrees of freedom, which are the rows less the means that were taken from them.
  pub readonly freedom: Int,
}
  claim is_square(@sums, @sums.size)

fn is_square(rows: [Row], size: Int) -> Bool { rows.size == size and have_width(rows, size) }

pub fn have_width(rows: [Row], width: Int) -> Bool { rows.all(row => row.size == width) }

pub fn are_below(positions: [Int], limit: Int) -> Bool {
  positions.all(position => 0 <= position < limit)
}

pub fn Scatter.width(self) -> Size { @sums.size }

pub fn Scatter.empty(width: Size) -> Scatter {
  claim result.width() == width and result.freedom == 0

  Scatter { sums: List.filled(width, List.filled(width, 0.0)), freedom: 0 }
}

// `columns` picks the helpers from each row, and then one value. `strata[i]` is the stratum of
// `rows[i]`.
pub fn Scatter.of(rows: [Row], columns: [Int], strata: [Int], stratum_count: Size) -> Scatter {
  require not rows.is_empty() and strata.size == rows.size
  require have_width(rows, rows[0].size) and are_below(strata, stratum_count)
  require are_below(columns, rows[0].size)
  claim result.width() == columns.size
  claim rows.size - stratum_count <= result.freedom <= rows.size

  width = columns.size
  var scatter = Scatter.empty(width), deviations = List.filled(width, 0.0)
  var means = List.filled(stratum_count, List.filled(width, 0.0))
  var counts = List.filled(stratum_count, 0)
  for at, row in rows {
    // This is Welford's update, which loses no digits to a large mean.
    counts[strata[at]] += 1
    count = F64(counts[strata[at]])
    edit mean = means[strata[at]]
    for i, column in columns {
      deviations[i] = row[column] - mean[i]
      mean[i] += deviations[i] / count
    }

    for i in 0..width {
      add_scaled(edit scatter.sums[i][i..], deviations[i] * (count - 1.0) / count, deviations[i..])
    }
  }

  scatter.freedom = rows.size - counts.count(count => count > 0)
  scatter
}

// Returns each column's sum of squares within the strata, and their degrees of freedom. They're
// what `Scatter.of` gives for each column alone, to the last digit, but the columns are worked on
// side by side, which is many times faster.
pub simd fn squares_of_each(rows: [Row], strata: [Int], stratum_count: Size) -> (List<F64>, Int) {
  require not rows.is_empty() and strata.size == rows.size
  require have_width(rows, rows[0].size) and are_below(strata, stratum_count)
  claim result.0.size == rows[0].size
  claim rows.size - stratum_count <= result.1 <= rows.size

  width = rows[0].size
  var squares = List.filled(width, 0.0)
  var means = List.filled(stratum_count, List.filled(width, 0.0))
  var counts = List.filled(stratum_count, 0)
  for at, row in rows {
    counts[strata[at]] += 1
    count = F64(counts[strata[at]])
    edit mean = means[strata[at]]
    for column in 0..width {
      deviation = row[column] - mean[column]
      mean[column] += deviation / count
      squares[column] += deviation * (count - 1.0) / count * deviation
    }
  }

  (squares, rows.size - counts.count(count => count > 0))
}

pub fn Scatter.add(edit self, other: Scatter) {
  require other.width() == @width() and @freedom.checked_add(other.freedom) is not none
  claim @width() == (old self).width() and @freedom == old @freedom + other.freedom

  for i, sums in other.sums { add_scaled(edit @sums[i], 1.0, sums) }
  @freedom += other.freedom
}

// Returns the coefficients with which these helpers best predict the value. `helpers` has to be in
// rising order. Returns none if a helper's variance, beyond what the earlier ones explain, is no
// more than its `noise`, because its coefficient would then be fitted to rounding errors.
// allow(slow-guard): it goes through the same list anyway.
pub fn Scatter.fit(self, helpers: [Int], noise: [F64]) -> List<F64>? {
  require noise.size >= @width() - 1
  require @width() > 0 and are_below(helpers, @width() - 1)
  claim if result is some(fitted) { fitted.size == helpers.size }
  claim if helpers.is_empty() { result is not none }

  // This is Gaussian elimination, on the upper triangle of a symmetric system.
  var system = @select(helpers)
  for i, helper in helpers {
    pivot = system[i][i]
    if pivot <= noise[helper] * F64(@freedom) { return none }
    for j in i + 1..helpers.size {
      system.edit_two(
        i,
        j,
        (above, row) => add_scaled(edit row[j..], -above[j] / pivot, above[j..]),
      )
    }
  }

  var coefficients = List.filled(helpers.size, 0.0)
  for i in reverse 0..helpers.size {
    explained = math.dot(system[i][i + 1..helpers.size], coefficients[i + 1..])
    coefficients[i] = (system[i][helpers.size] - explained) / system[i][i]
  }

  coefficients
}

// The sum of squares that's left in the value, once these multiples of the helpers are subtracted.
// allow(slow-guard): it goes through the same list anyway.
pub fn Scatter.residual(self, helpers: [Int], coefficients: [F64]) -> F64 {
  require @width() > 0 and are_below(helpers, @width()) and coefficients.size == helpers.size

  weights = coefficients.map(coefficient => -coefficient) + [1.0]
  var total = 0.0, magnitude = 0.0
  for i, sums in @select(helpers) {
    total += weights[i] * (sums[i] * weights[i] + 2.0 * math.dot(sums[i + 1..], weights[i + 1..]))
    magnitude += weights[i] * sums[i] * weights[i]
  }

  // Where large terms cancel, their rounding errors could hide this much, and those grow with the
  // rows that were added up. Taking it for any less would favor the wildest coefficients.
  max(total, (1e-14 + F64.epsilon() * F64(@freedom).sqrt()) * magnitude)
}

// The sums for just these helpers and the value.
fn Scatter.select(self, helpers: [Int]) -> List<List<F64>> {
  require @width() > 0 and are_below(helpers, @width())
  claim is_square(result, helpers.size + 1)

  columns = helpers + [@sums.size - 1]
  columns.map(i => columns.map(j => @sums[i][j]))
}

fn add_scaled(edit totals: [F64], factor: F64, terms: [F64]) {
  require totals.size == terms.size

  for i in 0..totals.size { totals[i] += factor * terms[i] }
}
