// What the final runs will do, and how that's chosen.

// One input's range is cut into equal slices, and the runs visit them in turn.
pub data Slicing { input: Size, slices: SliceCount }

// A power of two divides the inputs' grid exactly, so no slice is likelier than another.
pub type SliceCount = Int where it is 4 | 8 | 16 | 32 | 64 | 128

// Each observation has `coefficient * (helper - its known mean)` subtracted from it.
pub data Correction { helper: Size, coefficient: F64 }

pub data Plan {
  // Runs come in pairs, the second with `1 - u` for each input `u` of the first.
  is_mirrored: Bool = false,
  slicing: Slicing? = none,
  // A helper that isn't listed is left out.
  corrections: List<Correction> = [],
}

// How many runs make one independent observation.
pub fn Plan.runs_per_observation(self) -> Int {
  if @is_mirrored { 2 } else { 1 }
}

// A stratum is a group of observations that are all drawn in the same way. It's usually a slice,
// but a mirrored pair spans a slice and its mirror image, so those two make one stratum.
pub fn Plan.stratum_count(self) -> Int {
  slicing = @slicing else return 1
  slicing.slices / @runs_per_observation()
}

// The stratum of an observation whose first run has its sliced input in this slice.
pub fn Plan.stratum_of(self, slice: Int) -> Int {
  slicing = @slicing else return 0
  if @is_mirrored { min(slice, slicing.slices - 1 - slice) } else { slice }
}

// A plan that the pilot tried.
pub data Trial {
  plan: Plan,
  // The plan's variance in the pilot, over that of as many plain runs. At 0.25, it needs a quarter
  // as many runs for the same error. A sliced plan's includes an allowance for luck.
  relative_variance: F64,
}

// Returns the position of the trial that looked best. A tie goes to the earlier one, so a plan has
// to come after those that leave out one of its techniques.
pub fn best(trials: [Trial]) -> Int {
  require not trials.is_empty()
  claim 0 <= result < trials.size
  claim every trial in trials {
    not (trial.relative_variance < trials[result].relative_variance)
  }

  claim if trials.all(trial => not trial.relative_variance.is_nan()) {
    every earlier in trials[..result] {
      trials[result].relative_variance < earlier.relative_variance
    }
  }

  var found = 0
  for at, trial in trials {
    if trial.relative_variance < trials[found].relative_variance { found = at }
  }

  found
}

expect best([2.0, 0.5, 0.5, 1.0].map(v => Trial { plan: Plan {}, relative_variance: v })) == 1
