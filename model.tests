// No claim can ask about the model's own calls, so the proofs stop at `attempt`.
test "the model runs once on the given inputs, and any finite output is passed on as it is" (
  inputs: List<F64>,
  value: F64,
  others: List<F64>,
  helpers: List<F64>,
  doublings: i8,
  most_retries: u8,
  may_give_up: Bool,
) {
  scale = 2.0.pow(F64(doublings))
  output = Run {
    first_value: value * scale,
    other_values: others.map(other => other * scale),
    helpers: helpers.map(helper => helper * scale),
  }

  shape = Shape {
    inputs: inputs.size,
    values: 1 + others.size,
    helper_means: helpers.map(_ => 0.0),
  }

  is_finite =
    ([output.first_value] + output.other_values + output.helpers).all(number => number.is_finite())
  var seen = List<List<u64>>(), retries = 0
  found = evaluate(shape, inputs, Int(most_retries), may_give_up, edit retries, given => {
    seen.push(given.map(input => input.bits()))
    JointOutput { values: [output.first_value] + output.other_values, helpers: output.helpers }
  }) catch problem {
    expect not is_finite and problem is Problem(:output_not_finite(_)) and seen.size == 1
    return
  }

  expect is_finite and found == output and seen == [inputs.map(input => input.bits())]
  expect retries == 0
}
