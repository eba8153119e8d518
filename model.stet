// Calls the user's model, and checks what it returns.

must only panic explicitly

import ./problem { Problem }

// What one run of a model returns.
pub data Output {
  // The quantity whose average is wanted.
  value: F64,
  // Quantities from the same run whose true averages are known, in the order of `helper_means`.
  helpers: List<F64> = [],
}

// What one run of a model with several values returns.
pub data JointOutput {
  // The quantities whose averages are wanted, in the order of the weights.
  values: List<F64>,
  // These are as in `Output`.
  helpers: List<F64> = [],
}

// A model's output as the package keeps it. The first value is apart from the others, because
// making a list for a lone value would add about half to the package's cost for each run.
pub data Run { first_value: F64, other_values: List<F64> = [], helpers: List<F64> = [] }

pub fn Run.of_one(take output: Output) -> Run {
  claim result.value_count() == 1 and identical(result.value(0), output.value)
  claim identical(result.helpers, output.helpers)

  Run { first_value: output.value, helpers: output.helpers }
}

// Returns none if there are no values, since a run always has a first.
pub fn Run.of_several(take output: JointOutput) -> Run? {
  claim (result is none) == (old output).values.is_empty()
  claim if result is some(run) {
    run.value_count() == (old output).values.size
      and identical(run.helpers, (old output).helpers)
      and every at, value in (old output).values { identical(run.value(at), value) }
  }

  if output.values.is_empty() { return none }
  first_value = output.values.remove(0)
  Run { first_value, other_values: output.values, helpers: output.helpers }
}

pub fn Run.value_count(self) -> Int { 1 + @other_values.size }

pub fn Run.value(self, at: Int) -> F64 {
  require 0 <= at < @value_count()

  if at == 0 { @first_value } else { @other_values[at - 1] }
}

pub fn Run.has_shape(self, value_count: Int, helper_count: Int) -> Bool {
  @value_count() == value_count and @helpers.size == helper_count
}

fn Run.is_finite(self) -> Bool {
  @first_value.is_finite()
    and @other_values.all(value => value.is_finite())
    and @helpers.all(helper => helper.is_finite())
}

// What a model takes and returns.
pub data Shape { inputs: Size, values: Size = 1, helper_means: List<F64> }

// Every call of the model has to go through here, because the claims about the budget count this
// function's calls. `simulate` is the model, with its output put through `Run.of_one` or
// `Run.of_several`, so none stands for an output with no values.
pub fn attempt<E>(inputs: [F64], simulate: fn([F64]) -> Run? fails E) -> Run? { simulate(inputs) }

// This isn't a `JointProblem`, because a model may fail with one of those itself, and `estimate`
// has to tell the two apart. It never leaves the package.
pub data WrongValueCount { expected: Int, found: Int }

// Checks what the model returned for these inputs. A bad output always ends the estimate, since
// skipping it would bias the average.
pub fn check(take output: Run?, inputs: [F64], shape: Shape) -> Run {
  claim if succeeds {
    result.is_good(shape) and identical(some(result), old output)
  }

  claim if (old output) is some(given) and given.is_good(shape) { succeeds }

  run = output else fail WrongValueCount { expected: shape.values, found: 0 }
  if run.value_count() != shape.values {
    fail WrongValueCount { expected: shape.values, found: run.value_count() }
  }

  if run.helpers.size != shape.helper_means.size {
    fail Problem.wrong_helper_count(expected: shape.helper_means.size, found: run.helpers.size)
  }

  if not run.is_finite() { fail Problem.output_not_finite(inputs) }
  run
}

pub spec fn Run.is_good(self, shape: Shape) -> Bool {
  @has_shape(shape.values, shape.helper_means.size)
    and (every at in 0..shape.values { @value(at).is_finite() })
    and every helper in @helpers { helper.is_finite() }
}

// Whether every value and every helper is halfway between those of two runs.
pub spec fn Run.is_between(self, first: Run, second: Run) -> Bool {
  first.has_shape(@value_count(), @helpers.size)
    and second.has_shape(@value_count(), @helpers.size)
    and (every at in 0..@value_count() {
      identical(@value(at), first.value(at) / 2.0 + second.value(at) / 2.0)
    })
    and every at, helper in @helpers {
      identical(helper, first.helpers[at] / 2.0 + second.helpers[at] / 2.0)
    }
}

// The one observation that a mirrored pair makes. Halving first keeps the sum from overflowing.
pub fn average(take first: Run, second: Run) -> Run {
  require second.has_shape(first.value_count(), first.helpers.size)
  claim result.is_between(old first, second)

  first.first_value = first.first_value / 2.0 + second.first_value / 2.0
  for at, other in second.other_values {
    first.other_values[at] = first.other_values[at] / 2.0 + other / 2.0
  }

  for at, other in second.helpers { first.helpers[at] = first.helpers[at] / 2.0 + other / 2.0 }
  first
}
