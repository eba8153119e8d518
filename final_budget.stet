// What the final runs may spend, and when one of them is given up.

import ./budget
import ./plan { Sampling }
import ./retrying { Retries }

pub data FinalBudget {
  most_calls: Int,
  runs_per_observation: Int,
  // The fewest runs that retries may leave.
  least_runs: Int,
  // The runs of the observations that are finished.
  runs: Int = 0,
  retries: Retries,
}

pub fn FinalBudget.new(sampling: Sampling, most_calls: Int, retries_each: Int) -> FinalBudget {
  FinalBudget {
    most_calls,
    runs_per_observation: sampling.runs_per_observation(),
    least_runs: max(budget.least_final_runs, 2 * (sampling.slicing?.slices else 1)),
    retries: Retries { per_run: retries_each },
  }
}

pub fn FinalBudget.covers_an_observation(self) -> Bool {
  @most_calls - @runs - @retries.made >= @runs_per_observation
}

// Retries only get the calls that the current observation and the fewest runs don't need.
pub fn FinalBudget.spare_calls(self) -> Int {
  @most_calls - max(@runs + @runs_per_observation, @least_runs)
}

// Whether the next run is given up if all of its tries fail. It has to have a retry left that the
// budget can't cover, and enough runs have to be finished.
pub fn FinalBudget.may_give_up(self) -> Bool {
  @retries.are_short(@spare_calls()) and @runs >= @least_runs
}

pub fn FinalBudget.finish_observation(edit self) { @runs += @runs_per_observation }
