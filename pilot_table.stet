// Lays the pilot's outputs out in rows, and scales them for the arithmetic of the trials.

must only panic explicitly

import ./model { Run }
import ./moments { Moments }
import ./pairs { Pair, is_pilot }
import ./plan { Sampling }
import ./scatter { Row, are_below, have_width }
import ./uniform

// A variance is taken for rounding error if it's less than this share of its column's variance in
// plain runs, or of the square of the column's largest number.
const noise_share_of_variance = 1e-10
const noise_share_of_square = 1e-28

// The pilot's outputs, as single runs and as the averages of pairs. Each column is divided by its
// unit, which is its largest magnitude, so that the squares neither overflow nor vanish.
pub type Table {
  pub readonly pairs: [Pair],
  // The model's position for the helper in each column. The values come after them.
  pub readonly helpers: List<Int>,
  pub readonly singles: List<Row>,
  pub readonly averages: List<Row>,
  pub readonly units: List<F64>,
  pub readonly noise: List<F64>,
}
  claim is_pilot(@pairs) and @averages.size == @pairs.size and @singles.size == 2 * @pairs.size
  claim are_below(@helpers, @pairs[0].first.helpers.size)
  claim @units.size == @helpers.size + @pairs[0].first.value_count() and @noise.size == @units.size
  claim have_width(@singles, @units.size) and have_width(@averages, @units.size)

pub fn Table.input_count(self) -> Size { @pairs[0].inputs.size }
pub fn Table.value_count(self) -> Int { @pairs[0].first.value_count() }

// allow(slow-guard): it goes through the same list anyway.
pub fn Table.new(pairs: [Pair], doubted: [Int]) -> Table {
  require is_pilot(pairs)
  claim identical(result.pairs, pairs)
  claim every helper in 0..pairs[0].first.helpers.size {
    result.helpers.has(helper) == not doubted.has(helper)
  }

  var helpers = List<Int>()
  for helper in 0..pairs[0].first.helpers.size {
    if not doubted.has(helper) { helpers.push(helper) }
  }

  width = helpers.size + pairs[0].first.value_count()
  var singles = List<Row>(), averages = List<Row>()
  for pair in pairs {
    invariant have_width(singles, width) and have_width(averages, width)

    singles.push(row_of(pair.first, helpers))
    singles.push(row_of(pair.second, helpers))
    averages.push(row_of(model.average(pair.first, pair.second), helpers))
  }

  var units = List<F64>(), noise = List<F64>()
  for column in 0..width {
    var unit = F64.smallest_normal(), moments = Moments()
    for row in singles { unit = max(unit, row[column].abs()) }
    for edit row in averages { row[column] /= unit }
    for edit row in singles {
      row[column] /= unit
      moments.add(row[column])
    }

    variance = moments.standard_deviation().powi(2)
    noise.push(max(noise_share_of_variance * variance, noise_share_of_square))
    units.push(unit)
  }

  Table { pairs, helpers, singles, averages, units, noise }
}

// allow(slow-guard): it goes through the same list anyway.
fn row_of(output: Run, helpers: [Int]) -> Row {
  require are_below(helpers, output.helpers.size)
  claim result.size == helpers.size + output.value_count()

  helpers.map(helper => output.helpers[helper]) + [output.first_value] + output.other_values
}

// The observations, which are single runs unless they're mirrored.
pub fn Table.rows(self, sampling: Sampling) -> [Row] {
  if sampling.is_mirrored { @averages } else { @singles }
}

pub fn Table.can_slice(self, sampling: Sampling) -> Bool {
  if sampling.slicing is some(slicing) { slicing.input < @input_count() } else { true }
}

// Returns the stratum that each of the observations happened to fall in.
pub fn Table.strata_of(self, sampling: Sampling) -> List<Int> {
  require @can_slice(sampling)
  claim result.size == @rows(sampling).size and are_below(result, sampling.stratum_count())

  slicing = sampling.slicing else return List.filled(@rows(sampling).size, 0)
  var strata = List<Int>()
  for at, pair in @pairs {
    invariant strata.size == if sampling.is_mirrored { at } else { 2 * at }

    slice = uniform.slice_of(pair.inputs[slicing.input], slicing.slices)
    strata.push(sampling.stratum_of(slice))
    if not sampling.is_mirrored { strata.push(sampling.stratum_of(slicing.slices - 1 - slice)) }
  }

  strata
}
