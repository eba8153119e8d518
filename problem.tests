test "each message has its numbers in the right places" {
  expect Problem.budget_too_small(pilot_runs: 32, final_runs: 8).text()
    == "the budget has to cover 32 pilot runs and at least 8 more"
  expect Problem.pilot_too_small(32).text() == "pilot_runs has to be at least 32"
  expect Problem.helper_mean_not_finite(1).text() == "helper_means[1] isn't finite"
  expect Problem.wrong_helper_count(expected: 2, found: 1).text()
    == "the model returned 1 helper, but helper_means has 2"
  expect Problem.output_not_finite([0.25]).text()
    == "the model's output isn't finite for the inputs [0.25]"
}

test "each message about several values has its numbers in the right places" {
  expect JointProblem.bad_weight(1).text() == "weights[1] is negative or isn't finite"
  expect JointProblem.wrong_value_count(expected: 3, found: 2).text()
    == "the model returned 2 values, but weights has 3"
}
