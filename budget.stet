// Divides the budget between the pilot and the final runs.

must only panic explicitly

import ./plan { SliceCount }
import ./problem { Problem }

// These are the fewest runs with which every technique can be tried, and then used.
pub const least_pilot_runs = 32
pub const least_final_runs = 8

// A larger pilot seldom finds a better plan, and its runs are lost to the average.
const largest_default_pilot = 10_000

// `final_calls` is what's left after the pilot, for the final runs and their retries.
pub data Split { pilot_pairs: Int, final_calls: Int }
  where pilot_pairs >= least_pilot_runs / 2 and final_calls >= least_final_runs

pub fn split(budget: Int, pilot_runs: Int?) -> Split fails Problem {
  claim if succeeds { 2 * result.pilot_pairs + result.final_calls == budget }
  claim if pilot_runs is none { succeeds == (budget >= 40) }
  claim if pilot_runs is some(runs) { succeeds == (runs >= 32 and budget >= runs / 2 * 2 + 8) }

  wanted = pilot_runs else (budget / 10).clamp(least_pilot_runs, largest_default_pilot)
  if wanted < least_pilot_runs { fail :pilot_too_small(least_pilot_runs) }

  pilot_pairs = wanted / 2
  if budget < least_final_runs or budget - least_final_runs < 2 * pilot_pairs {
    fail :budget_too_small(pilot_runs: 2 * pilot_pairs, final_runs: least_final_runs)
  }

  Split { pilot_pairs, final_calls: budget - 2 * pilot_pairs }
}

// How many retries the pilot can pay for, out of the final calls.
pub fn Split.spare_calls(self) -> Int { @final_calls - least_final_runs }

// What's left once the pilot has made this many retries.
pub fn Split.after(self, retries: Int) -> Split {
  require 0 <= retries <= @spare_calls()

  Split { ..self, final_calls: @final_calls - retries }
}

// More slices never add variance, but each needs enough runs to measure its own spread, both in the
// pilot and for the standard error.
pub fn Split.slice_count(self) -> SliceCount {
  claim 2 * result <= @final_calls and 4 * result <= @pilot_pairs

  most = min(@pilot_pairs / 8, @final_calls / 32)
  var slices: SliceCount = 4
  while slices < 128 and 2 * slices <= most { slices *= 2 }
  slices
}

expect split(40, none).slice_count() == 4
expect split(10_000, none).slice_count() == 32
expect split(10_000, 9700).slice_count() == 8
expect split(Int.max_value(), none).slice_count() == 128

expect split(1000, none).after(892) == Split { pilot_pairs: 50, final_calls: 8 }

expect split(40, none) == Split { pilot_pairs: 16, final_calls: 8 }
expect split(1001, none) == Split { pilot_pairs: 50, final_calls: 901 }
expect split(1_000_000, none) == Split { pilot_pairs: 5000, final_calls: 990_000 }
expect split(1000, 993) == Split { pilot_pairs: 496, final_calls: 8 }
expect split(1000, 994) fails :budget_too_small(pilot_runs: 994, final_runs: 8)
expect split(1000, Int.max_value()) fails :budget_too_small(_, _)
expect split(1000, 31) fails :pilot_too_small(32)
