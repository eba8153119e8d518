# Notes

## Open questions about the spec
- **Does "looked worse" mean alone, or beside the other techniques?** The techniques overlap, so
  the pilot judges whole plans, and a technique stays only if the plan looked better with it than
  without it. So mirroring that's worse alone is still used if it wins once a helper has removed
  the part that made it worse.
- **Does the pilot count against the budget, and against the runs saved?** It counts against both,
  so the saving is negative when nothing paid off.

## Rules that must always hold
1. My function is never called more often than my budget allows, pilot included.
2. The plan and its coefficients come only from pilot runs.
3. No pilot run enters the final average.
4. A technique that looked worse in the pilot is left out.
5. A mirrored pair counts as one observation.
6. Whatever the plan, the estimate aims at the true average, and the standard error says how far
   off it's likely to be.
7. I never get a NaN or an infinity as an estimate, and a bad run is never silently skipped.
