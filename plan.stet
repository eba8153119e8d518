// What the final runs will do, and how that's chosen.

must only panic explicitly

// One input's range is cut into equal slices, and the runs visit them in turn.
pub data Slicing { input: Size, slices: SliceCount }

// A power of two divides the inputs' grid exactly, so no slice is likelier than another.
pub type SliceCount = Int where it is 4 | 8 | 16 | 32 | 64 | 128

// How the runs' inputs are drawn. It's the part of a plan that all the values share.
pub data Sampling { is_mirrored: Bool = false, slicing: Slicing? = none }

pub fn Sampling.of(plan: JointPlan) -> Sampling {
  Sampling { is_mirrored: plan.is_mirrored, slicing: plan.slicing }
}

// How many runs make one independent observation.
pub fn Sampling.runs_per_observation(self) -> Int {
  if @is_mirrored { 2 } else { 1 }
}

// A stratum is a group of observations that are all drawn in the same way. It's usually a slice,
// but a mirrored pair spans a slice and its mirror image, so those two make one stratum.
pub fn Sampling.stratum_count(self) -> Size {
  slicing = @slicing else return 1
  slicing.slices / @runs_per_observation()
}

// The stratum of an observation whose first run has its sliced input in this slice.
pub fn Sampling.stratum_of(self, slice: Int) -> Int {
  require 0 <= slice < (@slicing?.slices else 1)
  claim 0 <= result < @stratum_count()

  slicing = @slicing else return 0
  if @is_mirrored { min(slice, slicing.slices - 1 - slice) } else { slice }
}

// Each observation has `coefficient * (helper - its known mean)` subtracted from it.
pub data Correction { helper: Size, coefficient: F64 }

// One value's whole plan.
pub data Plan {
  // Runs come in pairs, the second with `1 - u` for each input `u` of the first.
  is_mirrored: Bool = false,
  slicing: Slicing? = none,
  // A helper that isn't listed is left out.
  corrections: List<Correction> = [],
}

// These three are as for a `Sampling`. They're here for programs that import the package.
pub fn Plan.runs_per_observation(self) -> Int { @sampling().runs_per_observation() }
pub fn Plan.stratum_count(self) -> Size { @sampling().stratum_count() }

pub fn Plan.stratum_of(self, slice: Int) -> Int {
  require 0 <= slice < (@slicing?.slices else 1)
  claim 0 <= result < @stratum_count()

  @sampling().stratum_of(slice)
}

fn Plan.sampling(self) -> Sampling { Sampling { is_mirrored: @is_mirrored, slicing: @slicing } }

// Whether the plan corrects by none of these helpers.
pub spec fn Plan.avoids(self, helpers: [Int]) -> Bool {
  every correction in @corrections { not helpers.has(correction.helper) }
}

// A plan for several values, which share the mirroring and the slices.
pub data JointPlan {
  is_mirrored: Bool = false,
  slicing: Slicing? = none,
  // Each value's own corrections, in the order of the values.
  corrections: List<List<Correction>>,
}

// The plan of a value that has no corrections. It's here for programs that import the package.
// The package itself uses `Sampling.of`.
pub fn JointPlan.sampling(self) -> Plan { Plan { is_mirrored: @is_mirrored, slicing: @slicing } }

// The plan as one of its values sees it.
pub fn JointPlan.for_value(self, value: Int) -> Plan {
  require 0 <= value < @corrections.size

  Plan { is_mirrored: @is_mirrored, slicing: @slicing, corrections: @corrections[value] }
}

// Whether the plan is for this many values, only names inputs and helpers that the model has, and
// has this many slices if any.
pub spec fn JointPlan.fits(
  self,
  input_count: Int,
  value_count: Int,
  helper_count: Int,
  slices: Int,
) -> Bool {
  (if @slicing is some(slicing) { slicing.input < input_count and slicing.slices == slices })
    and @corrections.size == value_count
    and every own in @corrections {
      every correction in own { correction.helper < helper_count }
    }
}

// Whether no value is corrected by any of these helpers.
pub spec fn JointPlan.avoids(self, helpers: [Int]) -> Bool {
  every own in @corrections {
    every correction in own { not helpers.has(correction.helper) }
  }
}

// Whether this is the other plan, apart from the corrections of values that have no weight.
pub spec fn JointPlan.keeps_choice_of(self, other: JointPlan, weights: [F64]) -> Bool {
  @is_mirrored == other.is_mirrored
    and @slicing == other.slicing
    and @corrections.size == weights.size
    and other.corrections.size == weights.size
    and every value, weight in weights {
      if weight > 0.0 { identical(@corrections[value], other.corrections[value]) }
    }
}

// A plan that the pilot tried.
pub data Trial {
  plan: Plan,
  // The plan's variance in the pilot, over that of as many plain runs. At 0.25, it needs a quarter
  // as many runs for the same error. A sliced plan's includes an allowance for luck.
  relative_variance: F64,
}

// A plan that the pilot tried for several values.
pub data JointTrial {
  plan: JointPlan,
  // The weighted average of `own_variances`, which is the score that the plan is chosen by.
  relative_variance: F64,
  // Each value's variance in the pilot, over that of as many plain runs of the same value.
  own_variances: List<F64>,
}

// What the rules of the choice need to know of a trial, whether it's for one value or several.
pub trait Tried {
  spec uses_mirroring(self) -> Bool
  spec uses_slices(self) -> Bool
  spec uses_helpers(self) -> Bool
  spec score(self) -> F64
}

pub Trial is Tried {
  spec fn uses_mirroring(self) -> Bool { @plan.is_mirrored }
  spec fn uses_slices(self) -> Bool { @plan.slicing is not none }
  spec fn uses_helpers(self) -> Bool { @plan.corrections.size > 0 }
  spec fn score(self) -> F64 { @relative_variance }
}

pub JointTrial is Tried {
  spec fn uses_mirroring(self) -> Bool { @plan.is_mirrored }
  spec fn uses_slices(self) -> Bool { @plan.slicing is not none }

  spec fn uses_helpers(self) -> Bool {
    any own in @plan.corrections { own.size > 0 }
  }

  spec fn score(self) -> F64 { @relative_variance }
}

// Whether the trial uses just these techniques.
pub spec fn combines<T: Tried>(trial: T, mirroring: Bool, slices: Bool, helpers: Bool) -> Bool {
  trial.uses_mirroring() == mirroring
    and trial.uses_slices() == slices
    and trial.uses_helpers() == helpers
}

// Whether the trial leaves out some of the other's techniques, and adds none.
spec fn is_simpler<T: Tried>(trial: T, other: T) -> Bool {
  (other.uses_mirroring() or not trial.uses_mirroring())
    and (other.uses_slices() or not trial.uses_slices())
    and (other.uses_helpers() or not trial.uses_helpers())
    and not combines(other, trial.uses_mirroring(), trial.uses_slices(), trial.uses_helpers())
}

pub spec fn lists<T: Tried>(trials: [T], mirroring: Bool, slices: Bool, helpers: Bool) -> Bool {
  any trial in trials { combines(trial, mirroring, slices, helpers) }
}

// Plain runs, mirroring, slices and the two together are all listed. Slices need an input.
pub spec fn lists_all_without_helpers<T: Tried>(trials: [T], has_inputs: Bool) -> Bool {
  lists(trials, false, false, false)
    and lists(trials, true, false, false)
    and (not has_inputs or (lists(trials, false, true, false) and lists(trials, true, true, false)))
}

pub spec fn has_simpler_plans_first<T: Tried>(trials: [T]) -> Bool {
  trials.size > 0 and combines(trials[0], false, false, false) and every i in 0..trials.size {
    every j in i..trials.size { not is_simpler(trials[j], trials[i]) }
  }
}

// Whether the score is no lower than the other, or lower by no more than a millionth of it.
spec fn ties_or_loses(score: F64, other: F64) -> Bool {
  score >= other or score >= (1.0 - 1e-6) * other
}

// Whether the trial at this position is no clear gain on some earlier one.
pub spec fn is_no_gain<T: Tried>(at: Int, trials: [T]) -> Bool {
  0 <= at < trials.size
    and any earlier in 0..at { ties_or_loses(trials[at].score(), trials[earlier].score()) }
}

// Each simpler plan scored clearly higher, and one that scored lower was no clear gain on an
// earlier one. If a score is NaN, plain runs are still only passed over for a lower score.
pub spec fn has_won<T: Tried>(best: T, trials: [T]) -> Bool {
  (combines(best, false, false, false) or best.score() < trials[0].score())
    and every at, other in trials {
      (not is_simpler(other, best) or not ties_or_loses(best.score(), other.score()))
        and if other.score() < best.score() { is_no_gain(at, trials) }
    }
}

// A gain of up to this share of a score is a tie. Rounding usually moves a score far less, but it
// grows with the value's offset.
const tie_margin = 1e-6

fn gains_nothing(score: F64, other: F64) -> Bool {
  score >= other or score >= (1.0 - tie_margin) * other
}

// Returns the position of the trial that looked best. A tie goes to the earlier one, so a plan has
// to come after those that leave out one of its techniques.
pub fn best(trials: [JointTrial]) -> Int {
  require not trials.is_empty()
  claim 0 <= result < trials.size
  claim every at, trial in trials {
    if trial.relative_variance < trials[result].relative_variance { is_no_gain(at, trials) }
  }

  claim every earlier in trials[..result] {
    not ties_or_loses(trials[result].relative_variance, earlier.relative_variance)
  }

  // Any other trial has to beat the first, which it can't do if either score is NaN.
  claim result == 0 or trials[result].relative_variance < trials[0].relative_variance

  var found = 0
  for at, trial in trials {
    // Beating the leader isn't enough, since the trial may tie with one that tied with the leader.
    score = trial.relative_variance
    if trials[..at].any(earlier => gains_nothing(score, earlier.relative_variance)) { continue }
    if score < trials[found].relative_variance { found = at }
  }

  found
}
