// A program that imports the package can call these methods on the plans in its reports.

import sharpen { Correction, JointPlan, Plan, Slicing }

const eighths = Slicing { input: 0, slices: 8 }

test "a plan says how its runs make observations and strata" {
  (plain, sliced) = (Plan {}, Plan { slicing: eighths })
  mirrored = Plan { is_mirrored: true, slicing: eighths }
  expect [plain, sliced, mirrored].map(plan => plan.runs_per_observation()) == [1, 1, 2]
  expect [plain, sliced, mirrored].map(plan => plan.stratum_count()) == [1, 8, 4]
  expect plain.stratum_of(0) == 0 and sliced.stratum_of(6) == 6 and mirrored.stratum_of(6) == 1
}

test "a joint plan gives each value's plan, and that of a value with no corrections" {
  corrections: List<Correction> = [Correction { helper: 0, coefficient: 2.0 }]
  joint = JointPlan { is_mirrored: true, slicing: eighths, corrections: [[], corrections] }
  expect joint.for_value(1) == Plan { is_mirrored: true, slicing: eighths, corrections }
  expect joint.sampling() == Plan { is_mirrored: true, slicing: eighths }
}
