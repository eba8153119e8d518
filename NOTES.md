# Notes

## Open questions about the spec
None.

## Rules that must always hold
1. My function is never called more often than my budget allows, pilot included.
2. The plan and its coefficients come only from pilot runs.
3. No pilot run enters the final average.
4. A technique that looked worse in the pilot is left out.
5. A mirrored pair counts as one observation.
6. Whatever the plan, the estimate aims at the true average, and the standard error says how far
   off it's likely to be.
7. I never get a NaN or an infinity as an estimate, and a bad run is never silently skipped.
8. A helper whose mean the pilot contradicts never corrects my estimate, and the report names it.
9. When the final runs gave two to six different values, I'm never told that the error is less than
   one run could make it.

## Other rules that a user would notice
- "Looked worse" is judged on whole plans. So mirroring that's worse alone is still used if it wins
  once a helper has removed the part that made it worse.
- An odd `pilot_runs` is rounded down, since the pilot runs in pairs. At least 8 runs have to be
  left after it.
- A mirrored plan leaves an odd last run unused.
- There are 4 to 128 slices, a power of two that grows with the pilot and the final runs. They count
  equally, even if some get one more observation.
- Slicing, and each helper, has to win by a margin for luck, so a slight gain may be left out of a
  small pilot's plan. A helper's margin doesn't grow with the number of helpers.
- Each combination tries slicing just one input, which is the best for what the unsliced plan
  leaves.
- A helper is left out if it's constant, repeats other helpers, is canceled by the plan's mirroring,
  or varied in only one quarter of the pilot.
- A helper is also left out if it's over 1e290 times as large or as small as the value, since its
  coefficient might not fit in a float.
- If no helper is kept for a combination, `trials` lists that combination only without helpers.
- A plan that leaves less than 1e-10 of the variance counts as exact, so nothing is added to it.
- Helpers whose corrections nearly cancel each other are scored as if they left about 1e-14 of
  those corrections' own variance, or more in a large pilot, since rounding could hide that much.
- The standard error allows for each helper's mean being off in its last digit, even if it's exact.
  The pilot's scores don't, so a helper with a huge offset may be used though it limits the
  precision.
- 0 and -0 count as one value. A least error that's too small for a float is rounded up to 5e-324.
- A model that never varies gets plain runs, a standard error of 0, and a saving of minus the pilot.
- A model may have no inputs, and then no slicing is tried.
