// What the final runs may spend, and when one of them is given up.

must only panic explicitly

import ./budget
import ./plan { Sampling }
import ./retrying { Retries }

pub data FinalBudget {
  most_calls: Int,
  runs_per_observation: Int,
  // The fewest runs that retries may leave.
  least_runs: Size,
  // The observations that are finished.
  observations: Size = 0,
  retries: Retries,
} where most_calls >= 0 and 1 <= runs_per_observation <= 2

pub fn FinalBudget.new(sampling: Sampling, most_calls: Int, retries_each: Int) -> FinalBudget {
  require most_calls >= 0

  FinalBudget {
    most_calls,
    runs_per_observation: sampling.runs_per_observation(),
    least_runs: max(budget.least_final_runs, 2 * (sampling.slicing?.slices else 1)),
    retries: Retries { per_run: retries_each },
  }
}

// The runs that are finished.
pub fn FinalBudget.runs(self) -> Int { @observations * @runs_per_observation }

// The runs that there will be once the next observation is finished.
fn FinalBudget.runs_after_next(self) -> Int { (@observations + 1) * @runs_per_observation }

pub fn FinalBudget.covers_an_observation(self) -> Bool {
  @retries.made <= @most_calls - @runs_after_next()
}

// Retries only get the calls that the next observation and the fewest runs don't need.
pub fn FinalBudget.spare_calls(self) -> Int { @most_calls - max(@runs_after_next(), @least_runs) }

// Whether a run that's still failing after this many retries is given up. If it has a retry left,
// it's the budget that stopped it.
pub fn FinalBudget.may_give_up(self, retried: Int) -> Bool {
  retried < @retries.per_run and @runs() >= @least_runs
}

pub fn FinalBudget.finish_observation(edit self) { @observations += 1 }
