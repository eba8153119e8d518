// Works out one value's figures from its final runs.

must only panic explicitly

import ./correcting { can_correct, rounding_error }
import ./model { Shape }
import ./moments { Moments }
import ./outcomes { Outcomes }
import ./plan { Correction }
import ./problem { Problem }

pub data Average {
  estimate: F64,
  standard_error: F64,
  // About how many plain runs would give the same standard error.
  equivalent_plain_runs: F64,
}

// One value's runs, before they're paired or corrected. Taken together, they're spread as plain
// ones would be. The values are halved, so that no two are too far apart to subtract.
pub type Spread { pub readonly halves: Moments, pub readonly outcomes: Outcomes }
  claim @halves.count == @outcomes.values.size

pub fn Spread.new() -> Spread { Spread { halves: Moments(), outcomes: Outcomes() } }

pub fn Spread.add(edit self, value: F64) {
  claim identical(@outcomes.values, old @outcomes.values + [value])

  @halves.add(value / 2.0)
  @outcomes.add(value)
}

pub fn average_of(
  strata: [Moments],
  spread: Spread,
  corrections: [Correction],
  shape: Shape,
) -> Average {
  require spread.halves.count >= 2 and strata.all(stratum => stratum.count >= 2)
  require can_correct(corrections, shape)
  claim if succeeds {
    result.estimate.is_finite() and result.standard_error.is_finite()
  }

  claim before combine(combined) { identical(combined, strata) }
  claim before Outcomes.least_error(outcomes, runs) {
    identical(outcomes, spread.outcomes) and runs == outcomes.values.size
  }

  claim if succeeds {
    last combine returned (estimate, sampling_error)
      and identical(result.estimate, estimate)
      and last Outcomes.least_error returned least
      and identical(
        result.standard_error,
        max(sampling_error.hypot(rounding_error(corrections, shape)), least),
      )
  }

  claim if succeeds {
    last Outcomes.least_error returned least and result.standard_error >= least
  }

  (estimate, sampling_error) = combine(strata)
  measured_error = sampling_error.hypot(rounding_error(corrections, shape))
  standard_error = max(measured_error, spread.outcomes.least_error(spread.halves.count))
  if not (estimate.is_finite() and standard_error.is_finite()) { fail Problem.overflow }

  equivalent_plain_runs = plain_runs_for(standard_error, spread.halves)
  Average { estimate, standard_error, equivalent_plain_runs }
}

// Returns the average and its standard error. The strata are equally likely, so they count equally,
// even if some got one more observation than the others.
fn combine(strata: [Moments]) -> (F64, F64) {
  require strata.all(stratum => stratum.count >= 2)

  var means = Moments(), error = 0.0
  for stratum in strata {
    means.add(stratum.mean())
    error = error.hypot(stratum.standard_error() / F64(strata.size))
  }

  (means.mean(), error)
}

// Returns infinity if the plan removed all the error from values that did vary.
fn plain_runs_for(standard_error: F64, halves: Moments) -> F64 {
  require halves.count >= 2

  half_deviation = halves.standard_deviation()

  // Nothing varied, so nothing was gained or lost.
  if half_deviation == 0.0 and standard_error == 0.0 { return F64(halves.count) }
  4.0 * (half_deviation / standard_error).powi(2)
}
