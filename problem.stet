// The ways in which an estimate is refused.

pub type Problem =
  // The budget doesn't cover the pilot and the fewest final runs.
  | budget_too_small(pilot_runs: Int, final_runs: Int)
  // Holds the smallest pilot that would do.
  | pilot_too_small(Int)
  // Holds the position of a NaN or an infinity in `helper_means`.
  | helper_mean_not_finite(Int)
  // A run didn't return one helper for each of `helper_means`.
  | wrong_helper_count(expected: Int, found: Int)
  // The model returned a NaN or an infinity. Holds the inputs of that run.
  | output_not_finite(List<F64>)
  // The outputs were finite, but the arithmetic on them went past the largest float.
  | overflow

Problem is Shown {
  fn text(self) -> Text {
    match self {
      :budget_too_small(pilot_runs, final_runs) =>
        "the budget has to cover {pilot_runs} pilot runs and at least {final_runs} more"
      :pilot_too_small(least) => "pilot_runs has to be at least {least}"
      :helper_mean_not_finite(helper) => "helper_means[{helper}] isn't finite"
      :wrong_helper_count(expected, found) =>
        "the model returned {found.with_noun("helper", "helpers")}, but helper_means has {expected}"
      :output_not_finite(inputs) => "the model's output isn't finite for the inputs {inputs}"
      :overflow => "the model's outputs are too large to average"
    }
  }
}

// The further ways in which an estimate of several values is refused. They aren't cases of
// `Problem`, because a program that matches all of those would stop building.
pub type JointProblem =
  // There are no weights, or they're all 0.
  | no_weight
  // Holds the position of a weight that's negative or isn't finite.
  | bad_weight(Int)
  // A run didn't return one value for each weight.
  | wrong_value_count(expected: Int, found: Int)

JointProblem is Shown {
  fn text(self) -> Text {
    match self {
      :no_weight => "at least one weight has to be above 0"
      :bad_weight(value) => "weights[{value}] is negative or isn't finite"
      :wrong_value_count(expected, found) =>
        "the model returned {found.with_noun("value", "values")}, but weights has {expected}"
    }
  }
}
