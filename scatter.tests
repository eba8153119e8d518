import random

fn Scatter.variance(self, column: Int) -> F64 { @sums[column][column] / F64(@freedom) }

const noise: List<F64> = [1e-12, 1e-12, 1e-12]

// Makes 60 rows from random numbers, in three strata that take turns.
fn sample(seed: Int, row: fn(F64, F64, F64, Int) -> Row) -> (List<Row>, List<Int>) {
  var rng = random.new(seed)
  strata = List.filled_by(60, at => at % 3)
  (strata.map(stratum => row(rng.float(), rng.float(), rng.float(), stratum)), strata)
}

// The plain way to work out a residual: correct each row, and square its distance from the mean.
fn plain_residual(rows: [Row], strata: [Int], helpers: [Int], coefficients: [F64]) -> F64 {
  var groups = List.filled(3, List<F64>())
  for at, row in rows {
    var corrected = row[row.size - 1]
    for i, helper in helpers { corrected -= coefficients[i] * row[helper] }
    groups[strata[at]].push(corrected)
  }

  groups.sum(group => group.sum(x => (x - group.sum() / F64(group.size)).powi(2)))
}

test "an exact relation is found, whatever each stratum adds to it" (seed: Int) {
  (rows, strata) = sample(seed, (a, b, c, stratum) => {
    shift = F64(stratum)
    [a + shift, c, a + b, 2.0 * a - 3.0 * (a + b) + 100.0 * shift]
  })

  [first, second] =
    Scatter.of(rows, [0, 1, 2, 3], strata, 3).fit([0, 2], noise) else panic("there's no fit")
  expect first.is_near(2.0, 1e-9) and second.is_near(-3.0, 1e-9)
}

test "the fit leaves less than any coefficients near it" (seed: Int) {
  (rows, strata) = sample(seed, (a, b, c, _) => [a, a * b, c, (a + b + c).exp()])
  scatter = Scatter.of(rows, [0, 1, 2, 3], strata, 3)
  fitted = scatter.fit([0, 1, 2], noise) else panic("there's no fit")
  least = plain_residual(rows, strata, [0, 1, 2], fitted)
  expect scatter.residual([0, 1, 2], fitted).is_near(least, 1e-9)

  var nudged = copy fitted
  nudged[each(0..3)] += each(-1e-4, 1e-4)
  expect plain_residual(rows, strata, [0, 1, 2], nudged) > least
}

test "a helper that's constant, or a mix of the others, can't be fitted" (seed: Int) {
  is_constant = each(false, true)
  (rows, strata) = sample(seed, (a, b, c, _) => [a, b, if is_constant { 0.1 } else { a - b }, c])
  scatter = Scatter.of(rows, [0, 1, 2, 3], strata, 3)
  expect scatter.fit([0, 1, 2], noise) is none
  expect scatter.fit([0, 1], noise) is not none
}

test "each stratum that has rows costs one degree of freedom" {
  var scatter = Scatter.of([[1.0], [3.0], [50.0]], [0], [0, 0, 2], 4)
  expect scatter.freedom == 1 and scatter.variance(0) == 2.0
  scatter.add(Scatter.of([[0.0], [4.0]], [0], [0, 0], 4))
  expect scatter.freedom == 2 and scatter.variance(0) == 5.0
}

test "columns that aren't picked play no part" (seed: Int) {
  (wide, strata) = sample(seed, (a, b, c, _) => [a, b, F64.nan(), a * b + c, F64.infinity()])
  narrow = wide.map(row => [row[0], row[1], row[3]].list())
  expect Scatter.of(wide, [0, 1, 3], strata, 3) == Scatter.of(narrow, [0, 1, 2], strata, 3)
}
