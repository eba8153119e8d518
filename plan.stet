// What the final runs will do, and how that's chosen.

pub data Plan {
  // Runs come in pairs, the second with `1 - u` for each input `u` of the first.
  is_mirrored: Bool = false,
}

// How many runs make one independent observation.
pub fn Plan.runs_per_observation(self) -> Int {
  if @is_mirrored { 2 } else { 1 }
}

// A plan that the pilot tried.
pub data Trial {
  plan: Plan,
  // The plan's variance in the pilot, over that of as many plain runs. At 0.25, it needs a quarter
  // as many runs for the same error.
  relative_variance: F64,
}

// Returns the position of the trial that looked best. A tie goes to the earlier one, so a plan has
// to come after those that leave out one of its techniques.
pub fn best(trials: [Trial]) -> Int {
  require not trials.is_empty()

  var found = 0
  for at, trial in trials {
    if trial.relative_variance < trials[found].relative_variance { found = at }
  }

  found
}

expect best([2.0, 0.5, 0.5, 1.0].map(v => Trial { plan: Plan {}, relative_variance: v })) == 1
