import random { Rng }

fn folds_of(rows: [Row], rows_per_pair: Int = 1) -> Folds {
  columns = List.filled_by(rows[0].size, column => column)
  Folds(rows, columns, rows_per_pair, List.filled(rows.size, 0), 1, columns.map(_ => 1e-12))
}

fn sample(seed: Int, count: Size, row: fn(edit Rng, Int) -> Row) -> List<Row> {
  var rng = random.new(seed)
  List.filled_by(count, at => row(edit rng, at))
}

fn expect_cancelling_helpers_found(seed: Int) {
  rows = sample(seed, 200, (edit rng, _) => {
    (common, value) = (1000.0 * rng.normal(), rng.normal())
    [rng.normal(), common + value, common, common, value]
  })

  fit = folds_of(rows).with_best_helpers()
  expect fit.helpers == [1, 2]
  expect fit.coefficients[0].is_near(1.0, 1e-6) and fit.coefficients[1].is_near(-1.0, 1e-6)
}

test "helpers that only work together are found, and a copy and a bystander aren't" (seed: Int) {
  expect_cancelling_helpers_found(seed)
}

test "a bystander isn't kept for fitting the rounding errors of helpers that cancel" {
  expect_cancelling_helpers_found(200)
}

test "useless helpers don't seem to explain the value, even if they outnumber the rows" {
  rows = sample(each(0..5), 40, (edit rng, _) => List.filled_by(61, _ => rng.normal()))
  folds = folds_of(rows)
  twenty = folds.fit(List.filled_by(20, helper => helper)) else panic("there's no fit")
  expect twenty.variance > folds.without_helpers().variance
  expect folds.with_best_helpers().helpers.size < 20
}

test "a helper that moved in just one pair is left out, though it fits that pair" (seed: Int) {
  rows = sample(seed, 202, (edit rng, at) => {
    useful = rng.normal()
    if at / 2 == 25 { [1e-3, useful, 50.0] } else { [0.0, useful, 5.0 * useful + rng.normal()] }
  })

  expect not folds_of(rows, 2).with_best_helpers().helpers.has(0)
}

test "the chosen helpers look worse without any one of them, and without all" (seed: Int) {
  rows = sample(seed, 48, (edit rng, _) => {
    helpers = List.filled_by(5, _ => rng.normal())
    helpers + [helpers[0] + 0.2 * helpers[3] + rng.normal()]
  })

  folds = folds_of(rows)
  chosen = folds.with_best_helpers()
  expect chosen.helpers.is_empty() or chosen.variance < folds.without_helpers().variance
  for helper in chosen.helpers {
    others = chosen.helpers.filter(other => other != helper)
    expect folds.fit(others) is some(fit) and fit.variance > chosen.variance
  }
}

test "each column's variance is just what it would be alone, to the last digit" (
  offsets: List<i32>,
  extra_pairs: u8,
  strata_less_one: u8,
  seed: Int,
) {
  rows_per_pair = each(1, 2)
  stratum_count = 1 + Int(strata_less_one) % 8
  rows = sample(seed, (40 + Int(extra_pairs)) * rows_per_pair, (edit rng, _) => {
    offsets.map(offset => F64(offset) + rng.normal())
  })

  var rng = random.new(seed)
  strata = rows.map(_ => rng.below(stratum_count))

  // About half of the columns have less variance than their noise.
  noise = offsets.map(_ => 2.0 * rng.float())
  alone = List.filled_by(offsets.size, column => {
    Folds(rows, [column], rows_per_pair, strata, stratum_count, [noise[column]])
      .without_helpers().variance
  })

  expect variance_of_each(rows, rows_per_pair, strata, stratum_count, noise) == alone
}
