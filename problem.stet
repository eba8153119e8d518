// The ways in which an estimate is refused.

pub type Problem =
  // Holds the smallest budget that would do.
  | budget_too_small(Int)
  // The model returned a NaN or an infinity. Holds the inputs of that run.
  | output_not_finite(List<F64>)
  // The outputs were finite, but the arithmetic on them went past the largest float.
  | overflow

Problem is Shown {
  fn text(self) -> Text {
    match self {
      :budget_too_small(least) => "the budget has to be at least {least} runs"
      :output_not_finite(inputs) => "the model's output isn't finite for the inputs {inputs}"
      :overflow => "the model's outputs are too large to average"
    }
  }
}
