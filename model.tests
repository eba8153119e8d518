// No claim can ask about the model's own calls, so the proofs stop at `evaluate`.
test "the model runs once on the given inputs, and any finite output is passed on as it is" (
  inputs: List<F64>,
  value: F64,
  helpers: List<F64>,
  doublings: i8,
) {
  scale = 2.0.pow(F64(doublings))
  output = Output { value: value * scale, helpers: helpers.map(helper => helper * scale) }
  shape = Shape { inputs: inputs.size, helper_means: helpers.map(_ => 0.0) }
  is_finite = output.value.is_finite() and output.helpers.all(helper => helper.is_finite())
  var seen = List<List<u64>>()
  found = evaluate(shape, inputs, given => {
    seen.push(given.map(input => input.bits()))
    output
  }) catch problem {
    expect not is_finite and problem is :output_not_finite(_) and seen.size == 1
    return
  }

  expect is_finite and found == output and seen == [inputs.map(input => input.bits())]
}
