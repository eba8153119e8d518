// The small models and helpers that several test files use.

import sharpen { Output }

// A model's own failures. Calls of the model are counted from 1.
pub data Crashed {}
pub data TimedOut { call: Int }

// The price in README.md's examples, which is log-normal and averages 100.
pub fn share_price(input: F64) -> F64 { 100.0 * (0.2 * sharpen.normal(input) - 0.02).exp() }

pub fn product(u: [F64]) -> Output { Output { value: u[0] * u[1] } }

// A value whose average is the chance that the condition is met.
pub fn chance(is_met: Bool) -> F64 {
  if is_met { 1.0 } else { 0.0 }
}

// Anything that has an estimate and a standard error.
pub trait Estimated { figures(self) -> (F64, F64) }

sharpen.Report is Estimated {
  fn figures(self) -> (F64, F64) { (@estimate, @standard_error) }
}

sharpen.Figures is Estimated {
  fn figures(self) -> (F64, F64) { (@estimate, @standard_error) }
}

// Returns text such as "7.964 ± 0.003".
pub fn shown(answer: any Estimated, places: Size) -> Text {
  (estimate, standard_error) = answer.figures()
  "{estimate.to_fixed(places)} ± {standard_error.to_fixed(places)}"
}
