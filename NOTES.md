# Notes

## Open questions about the spec
- **Does rule 13 cover a budget so tight that some calls fail for too few final runs?** The ticket
  has those fail, and the ones that answer are then those that met fewer failures. For a chance of a
  half whose 1s fail one try in three, a budget of 52 lost 27% of its estimates, and the rest
  averaged 0.487. At 70, almost none was lost and there was no bias. README.md warns of it.
- **Should a tie between two inputs have a margin too?** It's taken that an input isn't a technique,
  so the lowest score still picks the one to slice, even if it's only lower by rounding. A margin
  would change some answers that the ticket says stay as they are.

## Rules that must always hold
With several values, each of these holds for each value.

1. Every call of my model is counted in the report, as a pilot run, a final run, a retry or a run
   given up, and together they never exceed my budget, however many values I ask for.
2. The plan and its coefficients come only from pilot runs.
3. No pilot run enters the final average.
4. A technique that looked worse in the pilot is left out. For several values, that goes by the
   weighted average of their scores.
5. A mirrored pair counts as one observation.
6. Whatever the plan, the estimate aims at the true average, and the standard error says how far
   off it's likely to be, whichever value the plan suited.
7. I never get a NaN or an infinity as an estimate, and a bad run is never silently skipped.
8. A helper whose mean the pilot contradicts never corrects my estimate, and the report names it.
9. When the final runs gave two to six different values, I'm never told that the error is less than
   one run could make it.
10. A value of weight 0 never changes the choice or another value's figures, unless it fails the
    call.
11. A retry gets exactly the inputs of the try that failed.
12. If my model never fails, allowing retries changes none of my figures.
13. Giving up a run leaves the estimate aimed at the true average, even if my largest values fail
    most often.
14. A technique that only ties is left out.

## Other rules that a user would notice
- "Looked worse" is judged on whole plans. So mirroring that's worse alone is still used if it wins
  once a helper has removed the part that made it worse.
- An odd `pilot_runs` is rounded down, since the pilot runs in pairs. At least 8 runs have to be
  left after it.
- A mirrored plan leaves an odd last run unused, unless a retry takes it.
- A retry is only made if the budget then still covers the rest of the pilot, the rest of a mirrored
  pair, and 8 final runs in all, or two for each of the plan's slices if that's more. Otherwise the
  run is given up if that many final runs are finished, and if not, the call fails with the model's
  latest failure.
- A pair's first run is given up even if one call is left, since that couldn't finish the pair.
- A failure is the model's own whatever its type, so a `Problem` from a model that calls this
  package itself is retried.
- There are 4 to 128 slices, a power of two that grows with the pilot and with the final runs that
  its retries have left. They count equally, even if some get one more observation.
- Slicing, and each helper, has to win by a margin for luck, so a slight gain may be left out of a
  small pilot's plan. A helper's margin doesn't grow with the number of helpers.
- Each combination tries slicing just one input, which is the best for what the unsliced plan
  leaves. For several values, that's by the weighted average, each relative to its own plain runs.
- A helper is left out if it's constant, repeats other helpers, is canceled by the plan's mirroring,
  or varied in only one quarter of the pilot.
- A helper is also left out if it's over 1e290 times as large or as small as the value, since its
  coefficient might not fit in a float.
- If no helper is kept for a combination, `trials` lists that combination only without helpers. A
  helper that's only kept for a value of weight 0 doesn't count.
- In a trial without helpers, a value of weight 0 is scored without them too. So its corrections in
  the report may be in no trial.
- If no weighted value varied in the pilot, the runs aren't mirrored or sliced, but a value of
  weight 0 still gets the helpers that pay for it. The trials are then scored by the weights as they
  were given.
- A value has varied if any two of its pilot runs differ, however slightly. A weight of -0 is 0.
- Bad weights are reported ahead of a bad setup, and a wrong number of values ahead of anything else
  that's wrong with that run.
- A plan has to gain over a millionth on every earlier trial, even one that itself only tied. So a
  value with under about a millionth of the weight can't get a technique used, not even its own
  helpers, though a value of weight 0 gets those.
- A plan that leaves less than 1e-10 of the variance counts as exact, so nothing is added to it.
- Helpers whose corrections nearly cancel each other are scored as if they left about 1e-14 of
  those corrections' own variance, or more in a large pilot, since rounding could hide that much.
- The standard error allows for each helper's mean being off in its last digit, even if it's exact.
  The pilot's scores don't, so a helper with a huge offset may be used though it limits the
  precision.
- 0 and -0 count as one value. A least error that's too small for a float is rounded up to 5e-324.
- A model that never varies gets plain runs, a standard error of 0, and a saving of minus the pilot,
  the retries and any run given up.
- A model may have no inputs, and then no slicing is tried.
