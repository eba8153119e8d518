import random
import ./plan { Correction, Plan, SliceCount }
import ./problem { Problem }
import ./tests/common { TimedOut, chance }

const quarters = Slicing { input: 0, slices: 4 }

fn without_helpers(inputs: Size) -> Shape { Shape { inputs, helper_means: [] } }

// Measures a model that never fails.
fn measure_runs(
  plan: JointPlan,
  shape: Shape,
  most_calls: Int,
  edit rng: Rng,
  simulate: fn([F64]) -> Run?,
) -> Measurement {
  measure(plan, shape, most_calls, 0, edit rng, simulate)
}

// Measures a model that ignores its inputs, and returns these values in turn.
fn measure_values(plan: Plan, values: [F64]) -> Measurement {
  var rng = random.new(1), next = 0
  measure_runs(alone(plan), without_helpers(1), values.size, edit rng, _ => {
    next += 1
    Run { first_value: values[next - 1] }
  })
}

fn alone(plan: Plan) -> JointPlan {
  JointPlan {
    is_mirrored: plan.is_mirrored,
    slicing: plan.slicing,
    corrections: [plan.corrections],
  }
}

test "a mirrored pair is one observation, and an odd run is left unused" {
  // The pairs average 1, 1, 1 and 5, whose standard deviation is 2.
  found =
    measure_values(Plan { is_mirrored: true }, [0.0, 2.0, -9.0, 11.0, 1.0, 1.0, 4.0, 6.0, 99.0])
  expect found.values[0].estimate.is_near(2.0, 1e-12)
    and found.values[0].standard_error.is_near(1.0, 1e-12)
  expect found.runs == 8
}

test "the second run of a pair mirrors every input of the first" {
  var rng = random.new(1), seen = List<List<F64>>()
  _ = measure_runs(alone(Plan { is_mirrored: true }), without_helpers(3), 100, edit rng, u => {
    seen.push(u)
    Run { first_value: 0.0 }
  })

  expect seen.size == 100
  for pair in seen.chunks(2) { expect pair[1] == pair[0].map(u => 1.0 - u) }
}

test "slices count equally, and the gaps between them add no error" {
  // The first slice gets 0, 3 and 6. The others get two values each, which are 2 apart.
  values = [0.0, 9.0, 19.0, 30.0, 3.0, 11.0, 21.0, 32.0, 6.0]
  found = measure_values(Plan { slicing: quarters }, values)
  expect found.values[0].estimate.is_near((3.0 + 10.0 + 20.0 + 31.0) / 4.0, 1e-12)
  expect found.values[0].standard_error.is_near((3.0 + 1.0 + 1.0 + 1.0).sqrt() / 4.0, 1e-12)
}

test "a mirrored pair is one observation within its slices too" {
  // The outer slices' pairs average 1 and 3, and the inner slices' average 10 and 14.
  values = [0.0, 2.0, -5.0, 25.0, 3.0, 3.0, 13.0, 15.0]
  found = measure_values(Plan { is_mirrored: true, slicing: quarters }, values)
  expect found.values[0].estimate.is_near(7.0, 1e-12)
  expect found.values[0].standard_error.is_near((1.0 + 4.0).sqrt() / 2.0, 1e-12)
}

test "every slice gets the same share of the runs" {
  plan = Plan { is_mirrored: each(false, true), slicing: Slicing { input: 1, slices: 8 } }
  var rng = random.new(1), visits = List.filled(8, 0)
  _ = measure_runs(alone(plan), without_helpers(3), 80, edit rng, u => {
    visits[uniform.slice_of(u[1], 8)] += 1
    Run { first_value: 0.0 }
  })

  expect visits == List.filled(8, 10)
}

test "no slice gets over one run more than another, for any slicing and number of runs" (
  is_mirrored: Bool,
  extra_runs: u8,
  seed: Int,
) {
  slices: SliceCount = each(4, 8, 16, 32, 64, 128)
  plan = Plan { is_mirrored, slicing: Slicing { input: 1, slices } }
  var rng = random.new(seed), visits = List.filled(slices, 0)
  found = measure_runs(
    alone(plan),
    without_helpers(3),
    2 * slices + Int(extra_runs),
    edit rng,
    u => {
      visits[uniform.slice_of(u[1], slices)] += 1
      Run { first_value: 0.0 }
    },
  )

  share = found.runs / slices
  expect visits.all(count => share <= count <= share + 1)
}

test "the plan's coefficient is used as it is, even where another would fit better" {
  corrections: List<Correction> = [Correction { helper: 1, coefficient: 0.5 }]
  plan = Plan { is_mirrored: each(false, true), corrections }
  var rng = random.new(1), run = 0.0
  found = measure_runs(
    alone(plan),
    Shape { inputs: 1, helper_means: [0.0, 2.5] },
    8,
    edit rng,
    _ => {
      run += 1.0
      Run { first_value: run, helpers: [100.0, run] }
    },
  )

  expect found.values[0].estimate.is_near(4.5 - 0.5 * (4.5 - 2.5), 1e-12)
}

// Each of these and its negative make a pair, so the pairs all average 0.
fn measure_opposites(values: [F64]) -> Measurement {
  measure_values(Plan { is_mirrored: true }, values.flat_map(value => [value, -value]))
}

test "six different values have a least error, and seven have none" {
  expect measure_opposites([1.0, 2.0, 3.0, 1.0]).values[0].standard_error == 6.0 / 8.0
  expect measure_opposites([1.0, 2.0, 3.0, 0.0]).values[0].standard_error == 0.0
}

test "0 and -0 are one value" {
  expect measure_opposites([0.0, 0.0]).values[0].standard_error == 0.0
}

test "the least error is divided by the runs that were made, without an odd one that's unused" {
  found = measure_values(Plan { is_mirrored: true }, [0.0, 1.0, 1.0, 0.0, 99.0])
  expect found.values[0].standard_error == 1.0 / 4.0
}

test "the least error doesn't hide an overflow" {
  values = [-F64.max_value(), F64.max_value()].repeat(4)
  expect measure_values(Plan {}, values) fails :overflow
}

test "each value has its own corrections, least error and plain runs" (
  is_mirrored: Bool,
  seed: Int,
) {
  corrections: List<List<Correction>> = [
    [Correction { helper: 1, coefficient: 0.5 }],
    [],
    [Correction { helper: 0, coefficient: -2.0 }, Correction { helper: 1, coefficient: 1.0 }],
  ]
  plan = JointPlan { is_mirrored, slicing: quarters, corrections }
  shape = Shape { inputs: 2, values: 3, helper_means: [0.5, 0.25] }
  var rng = random.new(seed)
  together = measure_runs(plan, shape, 41, edit rng, u => three_values(u))
  for value, own in corrections {
    rng = random.new(seed)
    found = measure_runs(
      JointPlan { ..plan, corrections: [own] },
      Shape { ..shape, values: 1 },
      41,
      edit rng,
      u => {
        run = three_values(u)
        Run { first_value: run.value(value), helpers: run.helpers }
      },
    )

    expect found == Measurement { ..together, values: [together.values[value]] }
  }
}

fn three_values(u: [F64]) -> Run {
  other_values: List<F64> = [chance(u[0] < 0.26), u[1] / u[0]]
  Run { first_value: u[0].exp(), other_values, helpers: [u[1], u[0] * u[1]] }
}

// Each run tosses a fair coin. It's worth 1 for heads, but then fails `failures` times first. The
// tosses are taken from `heads`, which grows by tails when it runs out.
fn measure_tosses(plan: Plan, most_calls: Int, failures: Int, edit heads: List<Bool>) -> F64 {
  var rng = random.new(1), calls = 0, run = 0, failed = 0
  found = measure(alone(plan), without_helpers(1), most_calls, failures, edit rng, _ => {
    calls += 1
    if run == heads.size { heads.push(false) }
    if heads[run] and failed < failures {
      failed += 1
      fail TimedOut { call: calls }
    }

    failed = 0
    run += 1
    Run { first_value: if heads[run - 1] { 1.0 } else { 0.0 } }
  })

  found.values[0].estimate
}

test "the estimate is exactly right on average, even if only the largest values fail" {
  plan = Plan { is_mirrored: each(false, true), slicing: each(none, some(quarters)) }

  // These budgets finish 8 runs even if they're all heads, so every way to toss has an answer.
  (failures, most_calls) = each((1, 16), (1, 17), (1, 18), (2, 24))
  var heads = List<Bool>(), average = 0.0
  loop {
    estimate = measure_tosses(plan, most_calls, failures, edit heads)
    average += estimate / 2.0.powi(heads.size)
    last_tails = heads.find_last_where(is_heads => not is_heads) else break
    heads = heads[..last_tails] + [true]
  }

  expect average.is_near(0.5, 1e-12)
}

// No claim can ask about the model's own calls, so the proofs stop at `model.attempt`.
test "the model runs once on the given inputs, and any finite output is passed on as it is" (
  inputs: List<F64>,
  value: F64,
  others: List<F64>,
  helpers: List<F64>,
  doublings: i8,
  retries_each: u8,
  most_calls: u8,
  finished: u8,
) {
  scale = 2.0.pow(F64(doublings))
  output = Run {
    first_value: value * scale,
    other_values: others.map(other => other * scale),
    helpers: helpers.map(helper => helper * scale),
  }

  shape = Shape {
    inputs: inputs.size,
    values: 1 + others.size,
    helper_means: helpers.map(_ => 0.0),
  }

  is_finite =
    ([output.first_value] + output.other_values + output.helpers).all(number => number.is_finite())
  var seen = List<List<u64>>()
  var budget = FinalBudget(Sampling {}, Int(most_calls), Int(retries_each))
  budget.observations = Int(finished)
  found = make_run(shape, inputs, edit budget, given => {
    seen.push(given.map(input => input.bits()))
    output
  }) catch problem {
    expect not is_finite and problem is Problem(:output_not_finite(_)) and seen.size == 1
    return
  }

  expect is_finite and found == output and seen == [inputs.map(input => input.bits())]
  expect budget.retries.made == 0
}
