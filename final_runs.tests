import random

// Measures a model that ignores its inputs, and returns these values in turn.
fn measure_values(plan: Plan, values: [F64]) -> Measurement {
  var rng = random.new(1), next = 0
  measure(plan, 1, values.size, edit rng, _ => {
    next += 1
    Output { value: values[next - 1] }
  })
}

test "a mirrored pair is one observation, and an odd run is left unused" {
  // The pairs average 1, 1, 1 and 5, whose standard deviation is 2.
  found =
    measure_values(Plan { is_mirrored: true }, [0.0, 2.0, -9.0, 11.0, 1.0, 1.0, 4.0, 6.0, 99.0])
  expect found.estimate.is_near(2.0, 1e-12) and found.standard_error.is_near(1.0, 1e-12)
  expect found.runs == 8
}

test "the second run of a pair mirrors every input of the first" {
  var rng = random.new(1), seen = List<List<F64>>()
  _ = measure(Plan { is_mirrored: true }, 3, 100, edit rng, u => {
    seen.push(u)
    Output { value: 0.0 }
  })

  expect seen.size == 100
  for pair in seen.chunks(2) { expect pair[1] == pair[0].map(u => 1.0 - u) }
}
