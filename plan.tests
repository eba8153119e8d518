fn best_of(scores: [F64]) -> Int {
  plan = JointPlan { corrections: [[]] }
  best(scores.map(score => JointTrial { plan, relative_variance: score, own_variances: [score] }))
}

test "the first of the lowest scores wins, and a NaN never takes the lead" {
  nan = F64.nan()
  expect best_of([2.0, 0.5, 0.5, 1.0]) == 1
  expect best_of([1.0, nan, 0.5, nan]) == 2 and best_of([nan, 0.5, 0.2, nan]) == 0
}

test "a gain of up to a millionth is a tie, even on a score that itself only tied" {
  expect best_of([2.0, 1.0, 0.9999991]) == 1 and best_of([2.0, 1.0, 0.9999989]) == 2
  expect best_of([1.0, 0.9999991, 0.9999982]) == 0 and best_of([1.0, 0.9999991, 0.999998]) == 2
}
