// Tries a run again while the model fails. The pilot and the final runs both ration their retries
// here.

must only panic explicitly

import ./model { Run }

// The most retries that one run may have, and how many the pilot or the final runs have made.
pub data Retries { per_run: Int, made: Size = 0 }

// Tries one run until the model gives an output, or else fails as its last try did. `spare_calls`
// is what the budget has for all the retries, including those that have been made.
pub fn Retries.try_run<E>(
  edit self,
  inputs: [F64],
  spare_calls: Int,
  simulate: fn([F64]) -> Run? fails E,
) -> Run? {
  // Every try gets the run's inputs, and there's none after an output, even a bad one.
  claim before model.attempt(given) {
    identical(given, inputs) and model.attempt never returned _
  } except [simulate]

  // Every try but the first is counted as a retry.
  claim model.attempt.calls.size == 1 + @made - old @made except [simulate]
  claim @per_run == old @per_run

  // A run gets no more than its own retries or the spare calls, and only fails once it has had
  // them.
  spec most = max(min(old @per_run, spare_calls - old @made), 0)
  claim 0 <= @made - old @made <= most and if fails { @made - old @made == most }
  claim model.attempt.calls.size <= 1 + most except [simulate]
  claim succeeds == (model.attempt returned _) except [simulate]

  var left = @per_run
  loop {
    decreases left

    return model.attempt(inputs, simulate) catch failure {
      if left <= 0 or @made >= spare_calls { fail failure }
      left -= 1
      @made += 1
      continue
    }
  }
}
