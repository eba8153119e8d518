// Works out from the pilot's runs how well each plan would do.

must only panic explicitly

import ./folds { Fit, Folds }
import ./model { Run }
import ./moments { Moments }
import ./plan {
  Correction, JointPlan, JointTrial, Sampling, SliceCount, Slicing, combines,
  has_simpler_plans_first, lists, lists_all_without_helpers,
}
import ./scatter { Row, are_below, have_width }
import ./uniform
import ./weighting

// `inputs` are those of the first run.
pub data Pair { inputs: List<F64>, first: Run, second: Run }

pub fn Pair.has_shape(self, input_count: Int, value_count: Int, helper_count: Int) -> Bool {
  uniform.are_inputs(@inputs, input_count)
    and @first.has_shape(value_count, helper_count)
    and @second.has_shape(value_count, helper_count)
}

// There's a pair for each fold, and they're all from one model.
pub fn is_pilot(pairs: [Pair]) -> Bool {
  pairs.size >= 4 and pairs.all(pair => {
    pair.has_shape(pairs[0].inputs.size, pairs[0].first.value_count(), pairs[0].first.helpers.size)
  })
}

// A variance is taken for rounding error if it's less than this share of its column's variance in
// plain runs, or of the square of the column's largest number.
const noise_share_of_variance = 1e-10
const noise_share_of_square = 1e-28

// A coefficient is scaled by the value's unit over its helper's. Past this ratio, either way up, it
// could overflow or be rounded to 0, and the final runs wouldn't get the plan that was scored.
const largest_unit_ratio = 1e290

// The inputs are compared on this many values at a time, so that their rows stay in the processor's
// cache and take little memory. It changes no figure.
const values_at_once = 128

// The pilot's outputs, as single runs and as the averages of pairs. Each column is divided by its
// unit, which is its largest magnitude, so that the squares neither overflow nor vanish.
type Table {
  pairs: [Pair],
  // The model's position for the helper in each column. The values come after them.
  helpers: List<Int>,
  singles: List<Row>,
  averages: List<Row>,
  units: List<F64>,
  noise: List<F64>,
}
  claim is_pilot(@pairs) and @averages.size == @pairs.size and @singles.size == 2 * @pairs.size
  claim are_below(@helpers, @pairs[0].first.helpers.size)
  claim @units.size == @helpers.size + @pairs[0].first.value_count() and @noise.size == @units.size
  claim have_width(@singles, @units.size) and have_width(@averages, @units.size)

fn Table.input_count(self) -> Size { @pairs[0].inputs.size }
fn Table.value_count(self) -> Int { @pairs[0].first.value_count() }

// What the values' variances are judged by. Each list has an item for each value.
data Scoring { weights: [F64], shares: List<F64>, plain_variances: List<F64> }
  where shares.size == weights.size and plain_variances.size == weights.size

// Tries each combination of the three techniques. Every plan comes after those that leave out one
// of its techniques, so the first is plain runs. The doubted helpers play no part.
// allow(slow-guard): it goes through the same list anyway.
pub fn try_plans(
  pairs: [Pair],
  slices: SliceCount,
  doubted: [Int],
  weights: [F64],
) -> List<JointTrial> {
  require is_pilot(pairs) and weights.size == pairs[0].first.value_count()
  claim every trial in result {
    trial.plan.fits(pairs[0].inputs.size, weights.size, pairs[0].first.helpers.size, slices)
  }

  claim every trial in result { trial.plan.avoids(doubted) }
  claim terminates
  claim has_simpler_plans_first(result)
  claim lists_all_without_helpers(result, pairs[0].inputs.size > 0)

  // Each combination's score is the average of the values' own, by their shares of the weights.
  claim last weighting.shares(given) returned shares
    and identical(given, weights)
    and every trial in result { is_scored_by(shares, trial) }

  // A combination with helpers is only missing if there's none to try, or they were tried and none
  // was worth keeping for any value that has a weight.
  claim every is_mirrored: Bool {
    every is_sliced: Bool {
      if pairs[0].inputs.size > 0 or not is_sliced {
        lists(result, is_mirrored, is_sliced, true)
          or kept_no_helper(is_mirrored, is_sliced, weights)
          or every helper in 0..pairs[0].first.helpers.size { doubted.has(helper) }
      }
    }
  }

  table = Table(pairs, doubted)
  scoring = Scoring {
    weights,
    shares: weighting.shares(
      weights,
      List.filled_by(weights.size, value => has_varied(value, pairs)),
    ),
    plain_variances: table.fit_each(Sampling {}, false).map(fit => fit.variance),
  }

  without_helpers = table.try_slices(slices, scoring, is_mirrored: false, uses_helpers: false)
    + table.try_slices(slices, scoring, is_mirrored: true, uses_helpers: false)
  if table.helpers.is_empty() { return without_helpers }

  without_helpers
    + table.try_slices(slices, scoring, is_mirrored: false, uses_helpers: true)
    + table.try_slices(slices, scoring, is_mirrored: true, uses_helpers: true)
}

// Gives each value of weight 0 the helpers that pay for it under the plan's mirroring and slices.
// It had no say in whether the plan uses any.
// allow(slow-guard): it goes through the same list anyway.
pub fn help_unweighted(
  take plan: JointPlan,
  pairs: [Pair],
  doubted: [Int],
  weights: [F64],
) -> JointPlan {
  require is_pilot(pairs) and weights.size == pairs[0].first.value_count()
  require plan.corrections.size == weights.size
    and (plan.slicing?.input else -1) < pairs[0].inputs.size
  claim result.keeps_choice_of(old plan, weights)
  claim if (old plan).avoids(doubted) { result.avoids(doubted) }
  claim every slices: Int {
    if (old plan).fits(pairs[0].inputs.size, weights.size, pairs[0].first.helpers.size, slices) {
      result.fits(pairs[0].inputs.size, weights.size, pairs[0].first.helpers.size, slices)
    }
  }

  if weights.all(weight => weight > 0.0) { return plan }

  table = Table(pairs, doubted)
  for value, weight in weights {
    if weight > 0.0 { continue }
    plan.corrections[value] = table.corrections(value, table.fit(value, Sampling.of(plan), true))
  }

  plan
}

spec fn is_scored_by(shares: [F64], trial: JointTrial) -> Bool {
  trial.own_variances.size == shares.size
    and identical(trial.relative_variance, weighting.average_by(shares, trial.own_variances))
}

spec fn kept_no_helper(is_mirrored: Bool, is_sliced: Bool, weights: [F64]) -> Bool {
  any Table.fit_each(_, tried, uses_helpers) returned fits {
    uses_helpers
      and tried.is_mirrored == is_mirrored
      and (tried.slicing is not none) == is_sliced
      and fits.size == weights.size
      and every value, fit in fits { fit.helpers.is_empty() or not (weights[value] > 0.0) }
  }
}

// allow(slow-guard): it goes through the same list anyway.
fn has_varied(value: Int, pairs: [Pair]) -> Bool {
  require is_pilot(pairs) and 0 <= value < pairs[0].first.value_count()

  start = pairs[0].first.value(value)
  pairs.any(pair => pair.first.value(value) != start or pair.second.value(value) != start)
}

// Tries these techniques without slices, and then with them.
fn Table.try_slices(
  self,
  slices: SliceCount,
  scoring: Scoring,
  is_mirrored: Bool,
  uses_helpers: Bool,
) -> List<JointTrial> {
  require scoring.weights.size == @value_count()
  claim every trial in result {
    combines(trial, is_mirrored, trial.plan.slicing is not none, uses_helpers)
      and trial.plan.fits(@input_count(), @value_count(), @pairs[0].first.helpers.size, slices)
  }

  claim every trial in result {
    @has_helpers_of(trial.plan) and is_scored_by(scoring.shares, trial)
  }

  claim every at, trial in result {
    if trial.plan.slicing is none { at == 0 }
  }

  claim lists(result, is_mirrored, false, uses_helpers)
    or (uses_helpers and kept_no_helper(is_mirrored, false, scoring.weights))
  claim if @input_count() > 0 {
    lists(result, is_mirrored, true, uses_helpers)
      or (uses_helpers and kept_no_helper(is_mirrored, true, scoring.weights))
  }

  var trials = List<JointTrial>()
  unsliced = Sampling { is_mirrored }
  fits = @fit_each(unsliced, uses_helpers)
  if scoring.is_new(fits, uses_helpers) { trials.push(@trial(unsliced, fits, scoring)) }

  sliced = @best_slicing(unsliced, fits, scoring, slices) else return trials
  refits = @fit_each(sliced, uses_helpers)
  if scoring.is_new(refits, uses_helpers) { trials.push(@trial(sliced, refits, scoring)) }
  trials
}

spec fn Table.has_helpers_of(self, plan: JointPlan) -> Bool {
  every own in plan.corrections {
    every correction in own { @helpers.has(correction.helper) }
  }
}

// allow(slow-guard): it goes through the same list anyway.
fn Table.new(pairs: [Pair], doubted: [Int]) -> Table {
  require is_pilot(pairs)
  claim identical(result.pairs, pairs)
  claim every helper in 0..pairs[0].first.helpers.size {
    result.helpers.has(helper) == not doubted.has(helper)
  }

  var helpers = List<Int>()
  for helper in 0..pairs[0].first.helpers.size {
    if not doubted.has(helper) { helpers.push(helper) }
  }

  width = helpers.size + pairs[0].first.value_count()
  var singles = List<Row>(), averages = List<Row>()
  for pair in pairs {
    invariant have_width(singles, width) and have_width(averages, width)

    singles.push(row_of(pair.first, helpers))
    singles.push(row_of(pair.second, helpers))
    averages.push(row_of(model.average(pair.first, pair.second), helpers))
  }

  var units = List<F64>(), noise = List<F64>()
  for column in 0..width {
    var unit = F64.smallest_normal(), moments = Moments()
    for row in singles { unit = max(unit, row[column].abs()) }
    for edit row in averages { row[column] /= unit }
    for edit row in singles {
      row[column] /= unit
      moments.add(row[column])
    }

    variance = moments.standard_deviation().powi(2)
    noise.push(max(noise_share_of_variance * variance, noise_share_of_square))
    units.push(unit)
  }

  Table { pairs, helpers, singles, averages, units, noise }
}

// allow(slow-guard): it goes through the same list anyway.
fn row_of(output: Run, helpers: [Int]) -> Row {
  require are_below(helpers, output.helpers.size)
  claim result.size == helpers.size + output.value_count()

  helpers.map(helper => output.helpers[helper]) + [output.first_value] + output.other_values
}

// Whether there's a fit for each value, by the table's helpers.
fn Table.can_use(self, fits: [Fit]) -> Bool {
  fits.size == @value_count() and fits.all(fit => are_below(fit.helpers, @helpers.size))
}

// Makes a plan of the sampling and each value's helpers, and scores it.
// allow(slow-guard): it goes through the same list anyway.
fn Table.trial(self, sampling: Sampling, fits: [Fit], scoring: Scoring) -> JointTrial {
  require @can_use(fits) and scoring.weights.size == fits.size
  claim @has_helpers_of(result.plan) and is_scored_by(scoring.shares, result)
  claim result.plan.is_mirrored == sampling.is_mirrored and result.plan.slicing == sampling.slicing
  claim result.plan.corrections.size == fits.size
  claim every value, fit in fits { result.plan.corrections[value].size == fit.helpers.size }

  luck = if sampling.slicing is some(slicing) {
    slicing_luck(@pairs.size, @input_count(), slicing.slices)
  } else {
    0.0
  }

  var corrections = List<List<Correction>>(), own_variances = List<F64>()
  for value, fit in fits {
    corrections.push(@corrections(value, fit))

    // A pair costs two runs, so it has to halve the variance just to break even.
    per_run = fit.variance * F64(sampling.runs_per_observation())
    own_variances.push(per_run / scoring.plain_variances[value] * (1.0 + luck))
  }

  JointTrial {
    plan: JointPlan { is_mirrored: sampling.is_mirrored, slicing: sampling.slicing, corrections },
    relative_variance: weighting.average(scoring.shares, own_variances),
    own_variances,
  }
}

// The fit's helpers and coefficients, in the model's own units and positions.
// allow(slow-guard): it goes through the same list anyway.
fn Table.corrections(self, value: Int, fit: Fit) -> List<Correction> {
  require 0 <= value < @value_count() and are_below(fit.helpers, @helpers.size)
  claim result.size == fit.helpers.size
  claim every correction in result { @helpers.has(correction.helper) }

  var corrections = List<Correction>()
  for at, column in fit.helpers {
    coefficient = fit.coefficients[at] * (@units[@helpers.size + value] / @units[column])
    corrections.push(Correction { helper: @helpers[column], coefficient })
  }

  corrections
}

// The observations, which are single runs unless they're mirrored.
fn Table.rows(self, sampling: Sampling) -> [Row] {
  if sampling.is_mirrored { @averages } else { @singles }
}

fn Table.fit_each(self, sampling: Sampling, uses_helpers: Bool) -> List<Fit> {
  require @can_slice(sampling)
  claim @can_use(result)
  claim uses_helpers or every fit in result { fit.helpers.is_empty() }
  claim every value, fit in result {
    any Table.fit(_, fitted, tried, with_helpers) returned own {
      fitted == value
        and identical(tried, sampling)
        and with_helpers == uses_helpers
        and identical(own, fit)
    }
  }

  List.filled_by(@value_count(), value => @fit(value, sampling, uses_helpers))
}

// Fits one value, and reads no other's column.
fn Table.fit(self, value: Int, sampling: Sampling, uses_helpers: Bool) -> Fit {
  require 0 <= value < @value_count() and @can_slice(sampling)
  claim are_below(result.helpers, @helpers.size)
  claim uses_helpers or result.helpers.is_empty()
  claim if uses_helpers {
    last Folds.with_best_helpers returned best and identical(best, result)
  }

  own = @helpers.size + value
  columns = List.filled_by(@helpers.size, column => column) + [own]

  // A helper that's all noise is never fitted.
  noise = columns.map(column => {
    ratio = @units[own] / @units[column]
    if max(ratio, 1.0 / ratio) > largest_unit_ratio { F64.infinity() } else { @noise[column] }
  })

  folds = @folds_for(sampling, columns, noise)
  if uses_helpers { folds.with_best_helpers() } else { folds.without_helpers() }
}

// If no helper was worth keeping, the combination has already been tried without them. A value of
// weight 0 doesn't count, since a trial that was listed for its sake might then win.
fn Scoring.is_new(self, fits: [Fit], uses_helpers: Bool) -> Bool {
  require fits.size == @weights.size

  if not uses_helpers { return true }
  for value, fit in fits {
    if @weights[value] > 0.0 and not fit.helpers.is_empty() { return true }
  }

  false
}

// What the fit's helpers leave of this column.
// allow(slow-guard): it goes through the same list anyway.
fn corrected(row: Row, column: Int, fit: Fit) -> F64 {
  require 0 <= column < row.size and are_below(fit.helpers, row.size)

  var value = row[column]
  for at, helper in fit.helpers { value -= fit.coefficients[at] * row[helper] }
  value
}

// Returns the sampling with the slicing that leaves the least variance, or none if there are no
// inputs. That's the weighted average, over the values, of what each one's helpers leave of its
// plain runs'.
// allow(slow-guard): it goes through the same list anyway.
fn Table.best_slicing(
  self,
  sampling: Sampling,
  fits: [Fit],
  scoring: Scoring,
  slices: SliceCount,
) -> Sampling? {
  require @can_use(fits) and scoring.weights.size == fits.size
  claim (result is none) == (@input_count() == 0)
  claim if result is some(sliced) {
    sliced.is_mirrored == sampling.is_mirrored
      and sliced.slicing is some(slicing)
      and slicing.input < @input_count()
      and slicing.slices == slices
  }

  // The folds are cut between pairs.
  claim before folds.variance_of_each(rows, rows_per_pair) {
    rows_per_pair * @pairs.size == rows.size
  }

  candidates = List.filled_by(@input_count(), input => Sampling {
    ..sampling,
    slicing: Slicing { input, slices },
  })

  // A lone value's factor is exactly 1, so no rounding turns a narrow win into a tie.
  factors = weighting.over_largest(
    List.filled_by(fits.size, value => scoring.shares[value] / scoring.plain_variances[value])
  )

  var totals = List.filled(candidates.size, 0.0)
  weighted = List.filled_by(fits.size, value => value).filter(value => factors[value] != 0.0)
  for values in weighted.chunks(values_at_once) {
    noise = values.map(value => @noise[@helpers.size + value])
    left = @rows(sampling)
      .map(row => values.map(value => corrected(row, @helpers.size + value, fits[value])))
    for input, sliced in candidates {
      variances = folds.variance_of_each(
        left,
        2 / sampling.runs_per_observation(),
        @strata_of(sliced),
        sliced.stratum_count(),
        noise,
      )
      for at, value in values { totals[input] += factors[value] * variances[at] }
    }
  }

  candidates[try totals.find_min_by(total => total)]
}

// The share of the variance that the best of many inputs may seem to remove, even if slicing them
// does nothing. Without an allowance for it, slicing would nearly always look worthwhile.
fn slicing_luck(pair_count: Int, input_count: Int, slices: SliceCount) -> F64 {
  // By chance, one input's share varies about this much, and the luckiest of n inputs is about
  // sqrt(2 ln n) such deviations out. One more deviation is the margin.
  deviation = 2.0 * F64(slices).sqrt() / F64(pair_count)
  deviation * ((2.0 * F64(input_count).ln()).sqrt() + 1.0)
}

fn Table.can_slice(self, sampling: Sampling) -> Bool {
  if sampling.slicing is some(slicing) { slicing.input < @input_count() } else { true }
}

// allow(slow-guard): it goes through the same list anyway.
fn Table.folds_for(self, sampling: Sampling, columns: [Int], noise: [F64]) -> Folds {
  require @can_slice(sampling) and not noise.is_empty() and columns.size == noise.size
  require are_below(columns, @units.size)
  claim result.helper_count() == noise.size - 1

  // The folds are cut between pairs.
  claim before Folds.new(rows, _, rows_per_pair) { rows_per_pair * @pairs.size == rows.size }

  Folds(
    @rows(sampling),
    columns,
    2 / sampling.runs_per_observation(),
    @strata_of(sampling),
    sampling.stratum_count(),
    noise,
  )
}

// Returns the stratum that each of the observations happened to fall in.
fn Table.strata_of(self, sampling: Sampling) -> List<Int> {
  require @can_slice(sampling)
  claim result.size == @rows(sampling).size and are_below(result, sampling.stratum_count())

  slicing = sampling.slicing else return List.filled(@rows(sampling).size, 0)
  var strata = List<Int>()
  for at, pair in @pairs {
    invariant strata.size == if sampling.is_mirrored { at } else { 2 * at }

    slice = uniform.slice_of(pair.inputs[slicing.input], slicing.slices)
    strata.push(sampling.stratum_of(slice))
    if not sampling.is_mirrored { strata.push(sampling.stratum_of(slicing.slices - 1 - slice)) }
  }

  strata
}
