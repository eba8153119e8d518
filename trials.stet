// Works out from the pilot's runs how well each plan would do.

import ./model { Output }
import ./moments { Moments }
import ./plan { Plan, Trial }

pub data Pair { first: Output, second: Output }

// Returns a trial of each plan, with every plan after those that leave out one of its techniques.
pub fn try_plans(pairs: [Pair]) -> List<Trial> {
  var singles = Moments(), averages = Moments()
  for pair in pairs {
    singles.add(pair.first.value)
    singles.add(pair.second.value)
    averages.add(model.average(pair.first, pair.second).value)
  }

  // A pair costs two runs, so it has to halve the variance just to break even.
  plain = singles.standard_deviation()
  mirrored = if plain == 0.0 { 1.0 } else { 2.0 * (averages.standard_deviation() / plain).powi(2) }
  [
    Trial { plan: Plan {}, relative_variance: 1.0 },
    Trial { plan: Plan { is_mirrored: true }, relative_variance: mirrored },
  ]
}
