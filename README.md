# sharpen

This Stet package estimates the average outcome of a random simulation, such as what an option is
worth or how late a project will be. Plain averaging improves slowly: halving the error takes four
times as many runs. This package gets more precision from the same runs.

You give it a *model*, which is a function of random inputs, and a *budget*, which is the most times
that it may call that function. It spends a small part of the budget on a *pilot*, which tries
[three ways to cut the error](#the-techniques). The rest goes to the *final runs*, which follow the
plan that looked best. You get an estimate, its standard error, and about how many plain runs that
saved. One budget can also give [several values](#several-values).

Before you rely on an answer, read [what it can't know](#what-it-cant-know). The end of this page
says [what's proved](#whats-proved) and [what's only tested](#whats-only-tested).

## A first estimate
Make a program, and add the package to it. The first `stet add` on a machine checks the package's
proofs, which takes a minute or two.

```sh
stet new pricing tool empty
cd pricing
stet add PATH/TO/THIS/FOLDER vendor/sharpen
```

Put this in src/main.stet. A *helper* is another output of the same run whose true average you know.

```stet
import vendor/sharpen { Output, Setup }

// What is an option to buy a share at 100 worth, if the share's price is log-normal?
fn payoff(inputs: [F64]) -> Output {
  price = 100.0 * (0.2 * sharpen.normal(inputs[0]) - 0.02).exp()

  // The price is known to average 100, so it can serve as a helper.
  Output { value: max(price - 100.0, 0.0), helpers: [price] }
}

fn main() {
  setup = Setup { inputs: 1, budget: 10_000, seed: 1, helper_means: [100.0] }
  report = sharpen.estimate(setup, payoff)
  Console.print("{report.estimate.to_fixed(3)} ± {report.standard_error.to_fixed(3)}")
  Console.print("about {report.runs_saved.to_fixed(0)} plain runs saved")
}
```

Then `stet run src/main.stet` prints this. The exact answer is 7.966.

```text
7.964 ± 0.003
about 16117212 plain runs saved
```

demo/main.stet is a larger example, which also prints what the pilot found. To see it, run
`stet run demo/main.stet` in this folder.

## Your model
Your model gets a list of numbers, each uniform and strictly between 0 and 1, and should take all of
its randomness from them. Turn each into what you need in a way that keeps its order, as
`sharpen.normal(u)` does for a normal number, or `-u.ln() / rate` for a waiting time. It may be a
closure and use ports. If it fails, `estimate` fails with the same failure, unless you allow
[retries](#retries).

| In `Setup` | |
|-|-|
| `inputs` | How many numbers a run takes. If that varies, give the most that it could need. |
| `budget` | The most calls of the model, pilot and retries included. It has to be at least 40. |
| `seed` | The same seed gives the same inputs. |
| `helper_means` | Optional. The true average of each of the output's `helpers`, in order. |
| `pilot_runs` | Optional, and at least 32. By default a tenth of the budget, from 32 to 10,000. |
| `retries_per_run` | Optional, and 0 by default. How many more times a run is tried while the model fails. |

| In `Report` | |
|-|-|
| `estimate`, `standard_error` | These come from the final runs, and none of the pilot's. |
| `runs_saved` | The plain runs that would give the same error, less every call that was made. It's negative if the pilot wasn't earned back, and infinite if the standard error is 0. |
| `plan` | `is_mirrored`, the `slicing` if any, and the helpers' `corrections`. |
| `trials` | The plans that the pilot tried, each with its variance relative to plain runs. |
| `doubted_helpers` | The positions of the helpers whose means the pilot contradicted, in rising order and counted from 0. If it isn't empty, check those means. |
| `pilot_runs`, `final_runs` | How many runs gave an output and weren't given up. |
| `retries` | How many retries were made in all. |
| `runs_given_up` | 0, 1 or 2, as [Retries](#retries) explains. These four counts add up to the calls of the model. |

`estimate` fails with a `sharpen.Problem` if the budget or the pilot is too small, a run returns the
wrong number of helpers, a mean or an output isn't finite, or the arithmetic overflows.

## The techniques
- **Mirrored pairs** (antithetic variates). A run is repeated with `1 - u` for each input `u`, and
  the pair's average is one observation.
- **Slices** (stratified sampling). One input's range is cut into equal slices, which the runs visit
  in turn. The pilot picks the input.
- **Helpers** (control variates). Each observation is corrected by how far its helpers fell from
  their known means. The pilot fits the coefficients, and judges them on runs that the fit didn't
  see.

They overlap, so the pilot scores every combination, on the same runs. The lowest variance per run
wins, and a technique that only ties is left out. A gain of up to a millionth of the score is a tie,
since it may be only rounding, and a tie goes to the plan that comes first in `trials`.

## Several values
`estimate_jointly` averages several values from the same runs. It takes the same setup, a weight for
each value, and a model that returns a list of values. The budget still counts calls of the model.

```stet
import vendor/sharpen { JointOutput, Setup }

// The payoffs at strikes of 90 and 110, and how much more the first is worth.
fn payoffs(inputs: [F64]) -> JointOutput {
  price = 100.0 * (0.2 * sharpen.normal(inputs[0]) - 0.02).exp()
  (low, high) = (max(price - 90.0, 0.0), max(price - 110.0, 0.0))
  JointOutput { values: [low, high, low - high], helpers: [price] }
}

fn main() {
  setup = Setup { inputs: 1, budget: 10_000, seed: 1, helper_means: [100.0] }
  report = sharpen.estimate_jointly(setup, [1.0, 1.0, 0.0], payoffs)
  for value in report.values {
    Console.print("{value.estimate.to_fixed(4)} ± {value.standard_error.to_fixed(4)}")
  }
}
```

It prints this, and the exact answers are 13.5891, 4.2920 and 9.2971:

```text
13.5889 ± 0.0028
4.2917 ± 0.0027
9.2972 ± 0.0014
```

- **The estimates' errors are related,** since they come from the same runs. So don't combine their
  standard errors. To compare two values, return their difference as a third, as the example does.
- **Parts needn't add up exactly to their total,** since each value has its own corrections.

The values share the mirroring, the slices and the doubted helpers. A value's own score is its
variance relative to plain runs of that value, so its units don't matter. The plan, and the input
that it slices, are chosen by the weighted average of those scores, and only the weights' ratios
matter. So one value may do worse than with plain runs, which its `runs_saved` shows.

A value of weight 0 has no say in the choice, and nor has one that never varied in the pilot. It
still gets its figures, with whichever helpers pay for it under the chosen mirroring and slices. If
no weighted value varied, the runs are plain. A list of one value gives `estimate`'s figures.

| In `JointReport` | |
|-|-|
| `values` | Each value's `estimate`, `standard_error`, `runs_saved` and `corrections`, in order. Each saving is less every call that was made. |
| `is_mirrored`, `slicing` | What the final runs did. |
| `trials` | Each has its `plan`, with a list of `corrections` for each value. `relative_variance` is its combined score, and `own_variances` has the values' own scores, which show which of them pull against each other. |
| `doubted_helpers`, `pilot_runs`, `final_runs`, `retries`, `runs_given_up` | These are as in `Report`. |

It fails as `estimate` does, even if it's a value of weight 0 that isn't finite or overflows. It
also fails with a `sharpen.JointProblem` if a run returns the wrong number of values, or before any
run if the weights are empty or all 0, or one is negative or isn't finite.

The rest of this page applies to each value.

## Retries
If your model fails now and then, as when an outside solver times out, let each run be tried again:

```stet
setup = Setup { inputs: 1, budget: 10_000, seed: 1, retries_per_run: 3 }
```

A call that fails is then made again straight away with the same inputs, up to 3 more times. Each
run has its own allowance, and in a mirrored pair only the run that failed is repeated. A run that
works on a later try is used like any other. If a run uses up its allowance, the whole call fails
with its last failure. If the model never fails, allowing retries changes no figure.

- **Only the model's own failures are retried.** An output that isn't finite, or has the wrong
  number of values or helpers, fails the call at once.
- **Retries come out of the budget.** The pilot keeps its size, and each retry leaves one call fewer
  for the final runs.
- **A final run is given up if it has a retry left that the budget can't cover.** If it's a pair's
  second run, the first goes with it. No more calls are made, and the answer comes from the finished
  runs and pairs. `runs_given_up` counts those that went, and they play no part in any estimate or
  standard error. Their retries still count in `retries`. Giving up a run doesn't bias the estimate,
  even if your largest values fail most often.
- **The call still fails if retries would leave too few runs,** with the model's latest failure. The
  pilot has to be finished, and so do 8 final runs, or two for each slice if that's more.

## Doubted helpers
A helper is doubted if its values in all the pilot's runs aren't all equal, and their average is
further from its stated mean than 5 times their sample standard deviation, divided by the square
root of the number of pilot pairs (half of `pilot_runs`). It's then in no trial and no plan, and the
rest is chosen as if it weren't there. The call still succeeds and makes no extra runs, and the
helper's outputs still have to be finite.

## The least error
If the final runs' own values, before any pairing or correction, take from two to six different
numbers, the standard error is at least the largest less the smallest, divided by the number of
final runs. That's how far one different run could move their average. So a chance or a few payout
tiers isn't called exact just because the plan made every observation agree. `runs_saved` follows
from the standard error that's reported, and the estimate, the plan and the trials aren't affected.

## What it can't know
- **A small slip in a helper's mean gets through, and can make the estimate badly wrong.** The
  estimate moves by the slip times that helper's coefficient, which can be large, and the standard
  error won't show it. In the first example, a mean of 110 is doubted, but 100.1 isn't, and gives
  8.121. Make it a one-day option, with 0.01 for 0.2 and 0.00005 for 0.02, and the coefficient is
  20.235, since mirroring cancels most of the helper's spread. A mean of 100 then gives
  0.3989 ± 0.0002, but 100.02 gives 0.8036 ± 0.0002, twice the true value, and nothing is doubted.
  So give each mean with all the digits that you have. If you're unsure of one, multiply how far out
  it could be by its `coefficient` in the report's `corrections`.
- **If some estimates fail, those that don't may be biased.** If your largest values fail most
  often, it's the estimates that met most of them that run out of retries, or have too few final
  runs. For a chance of a half whose 1s fail one try in three, a budget of 52 lost 27% of its
  estimates, and the rest averaged 0.487. So allow more retries or a larger budget, rather than
  asking again with another seed.
- **A right mean is sometimes doubted,** if the helper has a long tail that the pilot saw too little
  of. That costs the helper's precision, but doesn't bias the estimate.
- **The standard error only reflects what the runs saw.** If a rare outcome never came up, it's too
  small. That includes one that only a helper has, if it doesn't get the helper doubted. It also
  leaves out the rounding of the estimate's last digits.
- **The standard error is rough with a long tail, or a budget under a few hundred.** Two standard
  errors then cover the truth less often than 95% of the time. At a budget of 40, it's worse than
  rough. For the waiting time `-u.ln()`, 162 of the seeds 0 to 999 are over 5 standard errors out.
- **A chance can be reported as 0 ± 0, even though the pilot saw it happen.** The estimate and the
  least error go by the final runs alone. Take a value that's 1 if `u < 0.02` and else 0, with a
  budget of 100 and seed 22. Two pilot runs give 1 and no final run does, so the answer is 0 ± 0.
- **A tiny standard error or a huge saving can be as false as 0 or infinity.** With one value in the
  final runs, or seven or more, there's no least error. If the plan then removes all the variation
  that those runs saw, the standard error is 0 or mere rounding, however wrong the estimate is. That
  happens when a rare outcome never came up, or a helper matched the value in every run but doesn't
  always, or seven tiers each end just past a slice's edge, or a smooth value jumps there. Take the
  loss `min(-u.ln(), 7.0)`, with the uncapped loss as its helper and a budget of 1,000. With seed 1,
  no run reaches the cap, and the answer is 1 ± 1e-16 with 8e31 runs saved, where the truth is
  0.99909. So don't take any standard error or saving as proof that the answer is exact.
- **A small pilot can choose a poor plan,** even one that's several times worse than plain runs if
  there are about as many helpers as pilot runs. That costs precision, but doesn't bias the
  estimate.

## Cost
**Making the runs.** A run with two inputs adds about 13 ns to the model's own time. Each further
value adds about 9 ns. The pilot's runs are kept in memory, where each further value takes about 20
bytes a run, and the final runs aren't.

**Choosing the plan** comes on top of that, and can take far longer. These rough times are for a
pilot of 10,000 runs, which is the default from a budget of 100,000. They're in proportion to the
pilot's size, so a smaller `pilot_runs` cuts them.

| For each | Time |
|-|-|
| Value, even of weight 0 | 0.8 ms, and up to about 1 ms more for each helper |
| Input | 0.15 ms, and 0.01 ms more for each weighted value. It's twice that with any helpers. |

So 1,000 values with 12 inputs and 12 helpers take 4 to 10 seconds, and 365 weighted values with 365
inputs and no helpers take under 2. Past about 100 helpers, the search among them takes most of the
time, whatever the pilot's size. For 200 that's up to about 2 seconds for each value, and it grows
with the fourth power of their number, to over a minute for 600.

## What's proved
Stet's compiler proves the rules below, for both ways to ask and for any number of values. Three
limits apply to them all:

- The proofs don't see your model. They follow the calls of one small function, whose job is to call
  it.
- They leave out any runs that your model makes by calling this package itself.
- They say which numbers go into each calculation, and not that its arithmetic is right.

[What's only tested](#whats-only-tested) has the rest, under the same headings.

### Calling your model
- The model is never called more often than the budget allows, even if the estimate then fails.
- A report counts every call, as a pilot run, a final run, a retry or a run given up. They leave at
  most one call of the budget unused.
- The model gets `inputs` numbers, each strictly between 0 and 1.
- Weights are refused just when they're bad, and the model is then never run.
- If any run has a bad output, the estimate fails. So it does if a run fails on its last try and
  isn't reported as given up.

### Retries and runs given up
- A retry gets exactly the inputs of the try that failed.
- No run is retried more than `retries_per_run` times, or once it has given an output, even a bad
  one.
- Only the last run or pair is ever given up, and no call is made after that. The run failed on
  every try, it had a retry left that the budget couldn't cover, and enough final runs were
  finished.

### Choosing the plan
- The plans are tried on the pilot's outputs, before any final run is made. The final runs are given
  one of those plans, and the report has it. The one change is that a value of weight 0 has its
  corrections fitted again, to the same pilot runs.
- `trials` has every combination of the techniques, with two exceptions. Slices need an input, and a
  combination with helpers is missing if none was kept for a weighted value.
- A technique that looked worse, or only tied, is left out. The chosen plan gained over a millionth
  on each trial that uses just some of its techniques. No trial scored lower than it, except one
  that gained no more than a millionth on some earlier trial. Even if a score were NaN, plain runs
  would only be passed over for a lower score.
- A plan's score is a weighted average of the values' own scores. It's the same whatever a value of
  weight 0 scores.

### Helpers
- Each helper is judged on its values in all the pilot's runs, against its stated mean. The report
  lists just those that are doubted, in rising order, and they're in no trial and no plan.
- The helpers that the search keeps score better than having none. Dropping or adding one wouldn't
  score better, once each helper is charged a margin for luck.

### The final runs
- A mirrored pair's second run has `1 - u` for each input `u` of the first. The pair is one
  observation, in which its values and all of its helpers are averaged.
- The runs ask for their sliced input from each slice in turn. A mirrored plan's pairs do that over
  the lower half, and mirror it.
- The final runs are given a random generator that the pilot never had.

### The figures
- No pilot run enters the final average. Each number that's averaged is one final run, or the
  average of a final pair, less that value's corrections. Every final run is used exactly once, and
  no run that was given up is used.
- The reported estimate and standard error are worked out from those numbers. The standard error
  also allows for the rounding of the helpers' means, and for the least error.
- In any report, every slice, or mirrored pair of slices, had the two observations that a standard
  error needs.
- If the final runs' own values take two to six different numbers, the standard error is above 0,
  and at least their range over the number of final runs. Otherwise there's no least error. If the
  range is too large for a float, only the "above 0" is proved.

### Crashes and hangs
- The package's own loops end, and it fails none of its own run-time checks, such as those on
  indexes. There are two exceptions. A count could overflow after 2^56 calls, and the proofs leave
  out one check, which is listed under the same heading below. `stet add` reports more "unproved
  guards" than that, because it doesn't use the proofs that rule them out.
- That doesn't stop your model from panicking or never returning. Also, `normal` panics unless its
  input is strictly between 0 and 1, and a huge pilot can run out of memory.

## What's checked on every call
Each output, estimate and standard error is finite, or else the call fails.

## What's only tested
Many of these tests use a *plain version*, which works the same thing out again in the simplest way,
and shares no code with the package.

### Calling your model
- Nothing calls the model but the function that the proofs follow. That function calls it once, with
  the inputs that it's given, and the output is passed on unchanged.
- The inputs are uniform and independent.
- A good model isn't refused.
- `normal` gives the right normal number for its input.

### Retries and runs given up
- Each retry that the budget can cover is made, and you get the last try's failure. You always get
  an answer once a run is given up. For generated failures, a plain version works out every call
  that the model should get, which runs are given up, and whether the estimate fails.
- Allowing retries changes no figure if the model never fails.
- Giving up a run doesn't bias the estimate. For a coin whose heads always need retries, the
  estimates from every way that it can fall average exactly a half.

### Choosing the plan
- Each trial's score, coefficients, helpers and sliced input are those of a plain version. For
  several values, so are the combined scores and the choice.
- No score is NaN.
- The values count in proportion to their weights. A value of weight 0 changes neither the sliced
  input nor another value's figures, and it gets the helpers that pay for it.
- Equal weights take at most four times as long as a single weight, for several shapes of model.

### Helpers
- The helpers that are doubted are those that a plain version doubts, and the rest is chosen as if
  they weren't there.
- The plan gets just the helpers that the search kept, with their fitted coefficients.
- With helpers that are much alike, no plan scores better than its coefficients really did in the
  pilot.

### The final runs
- A sliced input lands in its slice, and its mirror image in the opposite one.

### The figures
- The estimate, the standard error and the runs saved are those that a plain version works out from
  the recorded runs.
- The reports tell the truth. On five models with known answers, over 400 seeds each, the estimates
  show no bias, and the standard errors and the runs saved match the real errors. So do those of
  four values that are asked for together, under weights that suit different ones, and those of
  models whose largest values need a retry.
- The figures hold up in very large and very small units, and with a large offset in the value or
  the helpers.

### Crashes and hangs
- `estimate` never fails its check that a run has just one value, which is all that an `Output` can
  hold.

## Working on the package
`stet test` runs the tests. A change has to pass `stet prove --thorough`, and then
`stet test --thorough --scripts`. NOTES.md has the rules that must always hold, and some finer ones.

Start reading at `estimate_runs` in sharpen.stet, which runs the pilot and then the final runs.
`stet doc FILE --code` prints a file without its claims.

| Files | Their job |
|-|-|
| sharpen.stet, plan.stet, problem.stet | They have what a program calls, and the types that it gets back. |
| model.stet, retrying.stet, budget.stet | They call the model, check its output, retry it and divide the budget. |
| pilot.stet, pairs.stet, doubts.stet | They make the pilot's runs, and find the doubted helpers. |
| trials.stet | It tries each plan, by way of pilot_table.stet, fitting.stet, sliced_input.stet and scoring.stet. |
| weighting.stet, unweighted.stet | They give each value its say, and help those of weight 0. |
| final_runs.stet, final_budget.stet | They make the final runs, and decide when one is given up. |
| correcting.stet, tally.stet, averages.stet, outcomes.stet | They turn the final runs into the figures. |
| folds.stet, scatter.stet, moments.stet, uniform.stet, gaussian.stet | They do the arithmetic, and draw the inputs. |

There are tests in three places, because Stet treats each differently:

- **A .tests file beside a module** can see that module's private names.
- **tests/** has the tests that import the package as a user would, including the plain versions.
  The small models and helpers that several files use are in tests/common.tests.
- **test/** is where `stet test --scripts` looks for scripts, which can build and time a program.
  Its one script times bench/daily.stet.

Some `prove` steps say that a call won't panic at its `require`. Most modules get that from the line
`must only panic explicitly`, but that line can't use claims in a generic function, and any function
that calls the model is generic. A `proved require` would do, except that every program that imports
the package would have to prove it again. So when you add such a call to sharpen.stet, pilot.stet or
final_runs.stet, and `stet check -v sharpen.stet` lists its guard as unproved, add a step.
