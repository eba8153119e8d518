// The ways in which an estimate is refused.

pub type Problem =
  // The budget doesn't cover the pilot and the fewest final runs.
  | budget_too_small(pilot_runs: Int, final_runs: Int)
  // Holds the smallest pilot that would do.
  | pilot_too_small(Int)
  // The model returned a NaN or an infinity. Holds the inputs of that run.
  | output_not_finite(List<F64>)
  // The outputs were finite, but the arithmetic on them went past the largest float.
  | overflow

Problem is Shown {
  fn text(self) -> Text {
    match self {
      :budget_too_small(pilot_runs, final_runs) =>
        "the budget has to cover {pilot_runs} pilot runs and at least {final_runs} more"
      :pilot_too_small(least) => "pilot_runs has to be at least {least}"
      :output_not_finite(inputs) => "the model's output isn't finite for the inputs {inputs}"
      :overflow => "the model's outputs are too large to average"
    }
  }
}
