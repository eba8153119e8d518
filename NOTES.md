# Notes

## Rules that must always hold
With several values, each of these holds for each value.

1. Every call of my model is counted in the report, as a pilot run, a final run, a retry or a run
   given up, and together they never exceed my budget, however many values I ask for.
2. The plan and its coefficients come only from pilot runs, and no pilot run enters the final
   average.
3. A technique that looked worse in the pilot, or only tied, is left out. For several values, that
   goes by the weighted average of their scores.
4. A mirrored pair counts as one observation.
5. Whatever the plan, and whichever value it suited, the estimate aims at the true average, and the
   standard error says how far off it's likely to be. Giving up a run doesn't change that aim, even
   if my largest values fail most often. This doesn't cover a budget so tight that some estimates
   fail, which README.md warns of.
6. I never get a NaN or an infinity as an estimate, and a bad run is never silently skipped.
7. A helper whose mean the pilot contradicts never corrects my estimate, and the report names it.
8. When the final runs gave two to six different values, I'm never told that the error is less than
   one run could make it.
9. A value of weight 0 never changes the choice or another value's figures, unless it fails the
   call.
10. A retry gets exactly the inputs of the try that failed, and if my model never fails, allowing
    retries changes none of my figures.

## Other rules that a user would notice
These are the ones that neither SPEC.md nor README.md gives.

### The budget and retries
- An odd `pilot_runs` is rounded down, since the pilot runs in pairs. At least 8 runs have to be
  left after it.
- A mirrored plan leaves an odd last call unused, unless a retry takes it.
- A retry is only made if the budget then still covers the rest of its mirrored pair. So a pair's
  first run is given up even if one call is left.
- A failure is the model's own whatever its type, so a `Problem` from a model that calls this
  package itself is retried.

### Refusals
- Bad weights are reported first, then a pilot that's too small, then a budget that's too small, and
  then a helper's mean that isn't finite. A weight of -0 is 0.
- In a run, a wrong number of values is reported first, then a wrong number of helpers, and then a
  number that isn't finite.

### Choosing the plan
- "Looked worse" is judged on whole plans. So mirroring that's worse alone is still used if it wins
  once a helper has removed the part that made it worse.
- A plan has to gain over a millionth on every earlier trial, even one that itself only tied. So a
  value with under about a millionth of the weight can't get a technique used, not even its own
  helpers.
- A plan that leaves less than 1e-10 of the variance counts as exact, so nothing is added to it.
- Slicing, and each helper, has to win by a margin for luck, so a slight gain may be left out of a
  small pilot's plan. A helper's margin doesn't grow with the number of helpers.
- A value has varied if any two of its pilot runs differ, however slightly. If no weighted value
  varied, the trials are scored by the weights as they were given.

### Slices
- There are 4 to 128 slices, a power of two that grows with the pilot and with the calls that its
  retries have left. They count equally, even if some get one more observation.
- Each combination tries slicing just one input, which is the best for what the unsliced plan
  leaves. For several values, that's by the weighted average, each relative to its own plain runs.
  A tie between two inputs has no margin, so the lowest score picks the one to slice.

### Helpers
- A helper is left out if it's constant, repeats other helpers, is canceled by the plan's mirroring,
  or varied in only one quarter of the pilot. So is one that's over 1e290 times as large or as small
  as the value, since its coefficient might not fit in a float.
- Helpers whose corrections nearly cancel each other are scored as if they left about 1e-14 of
  those corrections' own variance, or more in a large pilot, since rounding could hide that much.
- In a trial without helpers, a value of weight 0 is scored without them too. So its corrections in
  the report may be in no trial. It gets them even if no weighted value varied.

### The standard error
- It allows for each helper's mean being off in its last digit, even if it's exact. The pilot's
  scores don't, so a helper with a huge offset may be used though it limits the precision.
- For the least error, 0 and -0 count as one value, and one that's too small for a float is rounded
  up to 5e-324.
- A model that never varies gets plain runs, a standard error of 0, and a saving of minus the pilot,
  the retries and any run given up.
