import random
import ./model { Run }
import ./plan { JointPlan }
import ./sliced_input { values_at_once }
import ./uniform

// Pairs from a model of three inputs.
fn pairs_of(count: Size, seed: Int, simulate: fn([F64]) -> Run) -> List<Pair> {
  var rng = random.new(seed)
  List.filled_by(count, _ => {
    var inputs = List.filled(3, 0.0)
    uniform.fill(edit inputs, edit rng)
    Pair { inputs, first: simulate(inputs), second: simulate(inputs.map(u => 1.0 - u)) }
  })
}

// Mirroring removes the slope, slices remove the valley, and the helper removes the saddle. Their
// variances are 1/12, 1/12 and 1/9.
fn three_parts(u: [F64]) -> Run {
  saddle = (u[1] - 0.5) * (u[2] - 0.5)
  Run { first_value: u[2] + 2.0 * (u[0] - 0.5).abs() + 4.0 * saddle, helpers: [saddle] }
}

test "each combination is tried in order, and scores about what it should" {
  trials = try_plans(pairs_of(20_000, 1, three_parts), 128, [], [1.0])
  expect trials.map(trial => trial.plan.is_mirrored) == [false, false, true, true].repeat(2)
  expect trials.map(trial => trial.plan.slicing is not none) == [false, true].repeat(4)
  expect trials.map(trial => trial.plan.corrections[0].size) == [0, 0, 0, 0, 1, 1, 1, 1]

  // These are in 36ths, of which plain runs have 10. Slicing can remove the slope instead.
  for at, left in [10.0, 7.0, 14.0, 8.0, 6.0, 3.0, 6.0, 0.0] {
    expect trials[at].relative_variance.is_near(left / 10.0, 0.03)
  }
}

// The second value is a valley in input 1, in a far smaller unit, and the helper is no use to it.
fn two_values(u: [F64]) -> Run {
  Run { ..three_parts(u), other_values: [1e-30 * (u[1] - 0.5).abs()] }
}

test "a combination scores the weighted average of the values' own scores" {
  trials = try_plans(pairs_of(20_000, 1, two_values), 128, [], [1.0, 3.0])
  expect trials[2].own_variances[0].is_near(1.4, 0.03)
    and trials[2].own_variances[1].is_near(2.0, 0.01)
  expect trials[4].plan.corrections.map(own => own.size) == [1, 0]
  for trial in trials {
    average = (trial.own_variances[0] + 3.0 * trial.own_variances[1]) / 4.0
    expect trial.relative_variance.is_near(average, 1e-12)
  }
}

test "the sliced input is the best by that average" {
  // With mirroring, input 0 leaves the values 0.8 and 2, and input 1 leaves them 1.4 and nothing.
  (weight, input) = each((4.0, 0), (3.0, 1))
  trials = try_plans(pairs_of(20_000, 1, two_values), 128, [], [weight, 1.0])
  expect trials[3].plan.slicing?.input == input
}

test "one of very many values gets its input sliced if it has the most weight, wherever it comes" {
  heavy = each(0, values_at_once - 1, values_at_once, 2 * values_at_once)
  count = 2 * values_at_once + 1
  pairs = pairs_of(200, 1, u => {
    values = List.filled_by(count, at => (u[if at == heavy { 2 } else { 1 }] - 0.5).abs())
    Run { first_value: values[0], other_values: values[1..] }
  })

  // The others' weights add up to `count - 1`.
  (share, input) = each((1.2, 2), (0.8, 1))
  weights = List.filled_by(count, at => if at == heavy { share * F64(count - 1) } else { 1.0 })
  expect try_plans(pairs, 8, [], weights)[1].plan.slicing?.input == input
}

type Kind = zero | one | tiny | huge | small(i8)

fn Kind.number(self) -> F64 {
  match self {
    :zero => 0.0
    :one => 1.0
    :tiny => 5e-324
    :huge => -F64.max_value()
    :small(n) => F64(n)
  }
}

test "even the smallest pilot scores any finite outputs" (
  first: Kind,
  rest: List<Kind>,
  seed: Int,
) {
  numbers = ([first] + rest).map(kind => kind.number())
  var rng = random.new(seed)
  pairs = pairs_of(16, seed, _ => {
    row = List.filled_by(4, _ => numbers[rng.below(numbers.size)])
    Run { first_value: row[0], helpers: row[1..] }
  })

  trials = try_plans(pairs, 4, [], [1.0])
  expect trials[0] == JointTrial {
    plan: JointPlan { corrections: [[]] },
    relative_variance: 1.0,
    own_variances: [1.0],
  }

  expect trials.all(trial => trial.relative_variance.is_finite() and trial.relative_variance > 0.0)
}
