// Works out from the pilot's runs how well each plan would do.

must only panic explicitly

import ./folds { Fit, Folds }
import ./model { Run }
import ./moments { Moments }
import ./plan {
  Correction, Plan, SliceCount, Slicing, Trial, has_simpler_plans_first, lists,
  lists_all_without_helpers,
}
import ./scatter { Row, are_below, have_width }
import ./uniform

// `inputs` are those of the first run.
pub data Pair { inputs: List<F64>, first: Run, second: Run }

pub fn Pair.has_shape(self, input_count: Int, helper_count: Int) -> Bool {
  uniform.are_inputs(@inputs, input_count)
    and @first.helpers.size == helper_count
    and @second.helpers.size == helper_count
}

// There's a pair for each fold, and they're all from one model.
pub fn is_pilot(pairs: [Pair]) -> Bool {
  pairs.size >= 4 and pairs.all(pair => {
    pair.has_shape(pairs[0].inputs.size, pairs[0].first.helpers.size)
  })
}

// A variance is taken for rounding error if it's less than this share of its column's variance in
// plain runs, or of the square of the column's largest number.
const noise_share_of_variance = 1e-10
const noise_share_of_square = 1e-28

// A coefficient is scaled by the value's unit over its helper's. Past this ratio, either way up, it
// could overflow or be rounded to 0, and the final runs wouldn't get the plan that was scored.
const largest_unit_ratio = 1e290

// The pilot's outputs, as single runs and as the averages of pairs. Each column is divided by its
// unit, which is its largest magnitude, so that the squares neither overflow nor vanish.
type Table {
  pairs: [Pair],
  // The model's position for the helper in each column. The value comes after them.
  helpers: List<Int>,
  singles: List<Row>,
  averages: List<Row>,
  units: List<F64>,
  noise: List<F64>,
}
  claim is_pilot(@pairs) and @averages.size == @pairs.size and @singles.size == 2 * @pairs.size
  claim are_below(@helpers, @pairs[0].first.helpers.size)
  claim @units.size == @helpers.size + 1 and @noise.size == @units.size
  claim have_width(@singles, @units.size) and have_width(@averages, @units.size)

fn Table.input_count(self) -> Size { @pairs[0].inputs.size }

// Tries each combination of the three techniques. Every plan comes after those that leave out one
// of its techniques, so the first is plain runs. The doubted helpers play no part.
// allow(slow-guard): it goes through the same list anyway.
pub fn try_plans(pairs: [Pair], slices: SliceCount, doubted: [Int]) -> List<Trial> {
  require is_pilot(pairs)
  claim every trial in result {
    trial.plan.fits(pairs[0].inputs.size, pairs[0].first.helpers.size, slices)
  }

  claim every trial in result { trial.plan.avoids(doubted) }
  claim terminates
  claim has_simpler_plans_first(result)
  claim lists_all_without_helpers(result, pairs[0].inputs.size > 0)

  // A combination with helpers is only missing if they were tried, and none was worth keeping.
  claim every is_mirrored: Bool {
    every is_sliced: Bool {
      if pairs[0].inputs.size > 0 or not is_sliced {
        lists(result, is_mirrored, is_sliced, true) or kept_no_helper(is_mirrored, is_sliced)
      }
    }
  }

  table = Table(pairs, doubted)
  plain = table.fit(Plan {}, false).variance
  table.try_slices(slices, plain, is_mirrored: false, uses_helpers: false)
    + table.try_slices(slices, plain, is_mirrored: true, uses_helpers: false)
    + table.try_slices(slices, plain, is_mirrored: false, uses_helpers: true)
    + table.try_slices(slices, plain, is_mirrored: true, uses_helpers: true)
}

spec fn kept_no_helper(is_mirrored: Bool, is_sliced: Bool) -> Bool {
  any Table.fit(_, tried, uses_helpers) returned fit {
    uses_helpers and tried.combines(is_mirrored, is_sliced, false) and fit.helpers.is_empty()
  }
}

// Tries these techniques without slices, and then with them. `plain` is the variance of plain runs.
fn Table.try_slices(
  self,
  slices: SliceCount,
  plain: F64,
  is_mirrored: Bool,
  uses_helpers: Bool,
) -> List<Trial> {
  claim every trial in result {
    trial.plan.combines(is_mirrored, trial.plan.slicing is not none, uses_helpers)
      and trial.plan.fits(@input_count(), @pairs[0].first.helpers.size, slices)
  }

  claim every trial in result {
    every correction in trial.plan.corrections { @helpers.has(correction.helper) }
  }

  claim every at, trial in result {
    if trial.plan.slicing is none { at == 0 }
  }

  claim lists(result, is_mirrored, false, uses_helpers)
    or (uses_helpers and kept_no_helper(is_mirrored, false))
  claim if @input_count() > 0 {
    lists(result, is_mirrored, true, uses_helpers)
      or (uses_helpers and kept_no_helper(is_mirrored, true))
  }

  var trials = List<Trial>()
  unsliced = Plan { is_mirrored }
  fit = @fit(unsliced, uses_helpers)
  if is_new(fit, uses_helpers) { trials.push(@trial(unsliced, fit, plain)) }

  sliced = @best_slicing(unsliced, fit, slices) else return trials
  refit = @fit(sliced, uses_helpers)
  if is_new(refit, uses_helpers) {
    var trial = @trial(sliced, refit, plain)
    trial.relative_variance *= 1.0 + slicing_luck(@pairs.size, @input_count(), slices)
    trials.push(trial)
  }

  trials
}

// allow(slow-guard): it goes through the same list anyway.
fn Table.new(pairs: [Pair], doubted: [Int]) -> Table {
  require is_pilot(pairs)
  claim identical(result.pairs, pairs)
  claim every helper in 0..pairs[0].first.helpers.size {
    result.helpers.has(helper) == not doubted.has(helper)
  }

  var helpers = List<Int>()
  for helper in 0..pairs[0].first.helpers.size {
    if not doubted.has(helper) { helpers.push(helper) }
  }

  width = helpers.size + 1
  var singles = List<Row>(), averages = List<Row>()
  for pair in pairs {
    invariant have_width(singles, width) and have_width(averages, width)

    singles.push(row_of(pair.first, helpers))
    singles.push(row_of(pair.second, helpers))
    averages.push(row_of(model.average(pair.first, pair.second), helpers))
  }

  var units = List<F64>(), noise = List<F64>()
  for column in 0..width {
    var unit = F64.smallest_normal(), moments = Moments()
    for row in singles { unit = max(unit, row[column].abs()) }
    for edit row in averages { row[column] /= unit }
    for edit row in singles {
      row[column] /= unit
      moments.add(row[column])
    }

    variance = moments.standard_deviation().powi(2)
    noise.push(max(noise_share_of_variance * variance, noise_share_of_square))
    units.push(unit)
  }

  // A helper that's all noise is never fitted.
  for helper in 0..units.size - 1 {
    ratio = units[units.size - 1] / units[helper]
    if max(ratio, 1.0 / ratio) > largest_unit_ratio { noise[helper] = F64.infinity() }
  }

  Table { pairs, helpers, singles, averages, units, noise }
}

// allow(slow-guard): it goes through the same list anyway.
fn row_of(output: Run, helpers: [Int]) -> Row {
  require are_below(helpers, output.helpers.size)
  claim result.size == helpers.size + 1

  helpers.map(helper => output.helpers[helper]) + [output.first_value]
}

// Adds the fit's helpers to the plan, in the model's own units and positions.
// allow(slow-guard): it goes through the same list anyway.
fn Table.trial(self, plan: Plan, fit: Fit, plain_variance: F64) -> Trial {
  require are_below(fit.helpers, @units.size - 1)
  claim every correction in result.plan.corrections { @helpers.has(correction.helper) }
  claim result.plan.is_mirrored == plan.is_mirrored and result.plan.slicing == plan.slicing
  claim result.plan.corrections.size == fit.helpers.size

  var corrections = List<Correction>()
  for at, column in fit.helpers {
    coefficient = fit.coefficients[at] * (@units[@units.size - 1] / @units[column])
    corrections.push(Correction { helper: @helpers[column], coefficient })
  }

  // A pair costs two runs, so it has to halve the variance just to break even.
  relative_variance = fit.variance * F64(plan.runs_per_observation()) / plain_variance
  Trial { plan: Plan { ..plan, corrections }, relative_variance }
}

// The plan's observations, which are single runs unless it's mirrored.
fn Table.rows(self, plan: Plan) -> [Row] {
  if plan.is_mirrored { @averages } else { @singles }
}

fn Table.fit(self, plan: Plan, uses_helpers: Bool) -> Fit {
  require @can_slice(plan)
  claim are_below(result.helpers, @units.size - 1)
  claim uses_helpers or result.helpers.is_empty()
  claim if uses_helpers {
    last Folds.with_best_helpers returned best and identical(best, result)
  }

  columns = List.filled_by(@units.size, column => column)
  folds = @folds_for(plan, @rows(plan), columns, @noise)
  if uses_helpers { folds.with_best_helpers() } else { folds.without_helpers() }
}

// If no helper was worth keeping, the combination has already been tried without them.
fn is_new(fit: Fit, uses_helpers: Bool) -> Bool { not uses_helpers or not fit.helpers.is_empty() }

// allow(slow-guard): it goes through the same list anyway.
fn corrected(row: Row, fit: Fit) -> F64 {
  require row.size > 0 and are_below(fit.helpers, row.size - 1)

  var value = row[row.size - 1]
  for at, helper in fit.helpers { value -= fit.coefficients[at] * row[helper] }
  value
}

// Returns the plan with the slicing that leaves the least variance, or none if there are no inputs.
// The variance is that of what the fit's helpers leave.
// allow(slow-guard): it goes through the same list anyway.
fn Table.best_slicing(self, plan: Plan, fit: Fit, slices: SliceCount) -> Plan? {
  require are_below(fit.helpers, @units.size - 1)
  claim (result is none) == (@input_count() == 0)
  claim if result is some(sliced) {
    sliced.combines(plan.is_mirrored, true, plan.corrections.size > 0)
      and sliced.slicing is some(slicing)
      and slicing.input < @input_count()
      and slicing.slices == slices
  }

  left = @rows(plan).map(row => List.filled(1, corrected(row, fit)))
  plans =
    List.filled_by(@input_count(), input => Plan { ..plan, slicing: Slicing { input, slices } })
  variances = plans.map(
    sliced => @folds_for(sliced, left, [0], @noise.last_items(1)).without_helpers().variance
  )
  plans[try variances.find_min_by(variance => variance)]
}

// The share of the variance that the best of many inputs may seem to remove, even if slicing them
// does nothing. Without an allowance for it, slicing would nearly always look worthwhile.
fn slicing_luck(pair_count: Int, input_count: Int, slices: SliceCount) -> F64 {
  // By chance, one input's share varies about this much, and the luckiest of n inputs is about
  // sqrt(2 ln n) such deviations out. One more deviation is the margin.
  deviation = 2.0 * F64(slices).sqrt() / F64(pair_count)
  deviation * ((2.0 * F64(input_count).ln()).sqrt() + 1.0)
}

fn Table.can_slice(self, plan: Plan) -> Bool {
  if plan.slicing is some(slicing) { slicing.input < @input_count() } else { true }
}

// `rows` has one row for each of the plan's observations.
// allow(slow-guard): it goes through the same list anyway.
fn Table.folds_for(self, plan: Plan, rows: [Row], columns: [Int], noise: [F64]) -> Folds {
  require @can_slice(plan) and rows.size == @rows(plan).size
  require not noise.is_empty() and columns.size == noise.size
  require have_width(rows, rows[0].size) and are_below(columns, rows[0].size)
  claim result.helper_count() == noise.size - 1

  // The folds are cut between pairs.
  claim before Folds.new(_, _, rows_per_pair) { rows_per_pair * @pairs.size == rows.size }

  Folds(
    rows,
    columns,
    2 / plan.runs_per_observation(),
    @strata_of(plan),
    plan.stratum_count(),
    noise,
  )
}

// Returns the stratum that each of the plan's observations happened to fall in.
fn Table.strata_of(self, plan: Plan) -> List<Int> {
  require @can_slice(plan)
  claim result.size == @rows(plan).size and are_below(result, plan.stratum_count())

  slicing = plan.slicing else return List.filled(@rows(plan).size, 0)
  var strata = List<Int>()
  for at, pair in @pairs {
    invariant strata.size == if plan.is_mirrored { at } else { 2 * at }

    slice = uniform.slice_of(pair.inputs[slicing.input], slicing.slices)
    strata.push(plan.stratum_of(slice))
    if not plan.is_mirrored { strata.push(plan.stratum_of(slicing.slices - 1 - slice)) }
  }

  strata
}
