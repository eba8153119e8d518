# sharpen

A Stet package that gets more precision from each run of a simulation. You give it a function of
random inputs and a budget of runs. A pilot tries three ways to cut the error, and the rest of the
budget follows the plan that looked best. You get an estimate, its standard error, and about how
many plain runs that saved. One budget can also give [several values](#several-values).

Add it to your program with `stet add PATH/TO/THIS/FOLDER vendor/sharpen`.

```stet
import vendor/sharpen { Output, Setup }

// What is an option to buy a share at 100 worth, if the share's price is log-normal?
fn payoff(inputs: [F64]) -> Output {
  price = 100.0 * (0.2 * sharpen.normal(inputs[0]) - 0.02).exp()

  // The price is known to average 100, so it can serve as a helper.
  Output { value: max(price - 100.0, 0.0), helpers: [price] }
}

fn main() {
  setup = Setup { inputs: 1, budget: 10_000, seed: 1, helper_means: [100.0] }
  report = sharpen.estimate(setup, payoff)
  Console.print("{report.estimate.to_fixed(3)} ± {report.standard_error.to_fixed(3)}")
  Console.print("about {report.runs_saved.to_fixed(0)} plain runs saved")
}
```

It prints this, and the exact answer is 7.966:

```text
7.964 ± 0.003
about 16117212 plain runs saved
```

demo/main.stet is a larger example, which also prints what the pilot found. To build it, run
`stet build demo/main.stet -o tmp/demo`.

## Your model
It gets a list of numbers, each uniform and strictly between 0 and 1, and should take all of its
randomness from them. Turn each into what you need in a way that keeps its order, as
`sharpen.normal(u)` does for a normal number, or `-u.ln() / rate` for a waiting time. It may be a
closure and use ports. If it fails, `estimate` fails with the same failure, unless you allow
[retries](#retries).

| In `Setup` | |
|-|-|
| `inputs` | How many numbers a run takes. If that varies, give the most that it could need. |
| `budget` | The most calls of the model, pilot and retries included. It has to be at least 40. |
| `seed` | The same seed gives the same inputs. |
| `helper_means` | Optional. The true average of each of the output's `helpers`, in order. |
| `pilot_runs` | Optional, and at least 32. By default a tenth of the budget, from 32 to 10,000. |
| `retries_per_run` | Optional, and 0 by default. How many more times a run is tried while the model fails. |

| In `Report` | |
|-|-|
| `estimate`, `standard_error` | These come from the final runs, and none of the pilot's. |
| `runs_saved` | The plain runs that would give the same error, less every call that was made. It's negative if the pilot wasn't earned back, and infinite if the standard error is 0. |
| `plan` | `is_mirrored`, the `slicing` if any, and the helpers' `corrections`. |
| `trials` | The plans that the pilot tried, each with its variance relative to plain runs. |
| `doubted_helpers` | The positions of the helpers whose means the pilot contradicted, in rising order and counted from 0. If it isn't empty, check those means. |
| `pilot_runs`, `final_runs` | How many runs gave an output and weren't given up. |
| `retries` | How many retries were made in all. |
| `runs_given_up` | 0, 1 or 2, as [Retries](#retries) explains. These four counts add up to the calls of the model. |

`estimate` fails with a `sharpen.Problem` if the budget or the pilot is too small, a run returns the
wrong number of helpers, a mean or an output isn't finite, or the arithmetic overflows.

## The techniques
- **Mirrored pairs** (antithetic variates). A run is repeated with `1 - u` for each input `u`, and
  the pair's average is one observation.
- **Slices** (stratified sampling). One input's range is cut into equal slices, which the runs visit
  in turn. The pilot picks the input.
- **Helpers** (control variates). Each observation is corrected by how far its helpers fell from
  their known means. The pilot fits the coefficients, and judges them on runs that the fit didn't
  see.

They overlap, so the pilot scores every combination, on the same runs. The lowest variance per run
wins, and a technique that only ties is left out. A gain of up to a millionth of the score is a tie,
since it may be only rounding, and a tie goes to the plan that comes first in `trials`.

## Several values
`estimate_jointly` averages several values from the same runs. It takes the same setup, a weight for
each value, and a model that returns a list of values. The budget still counts calls of the model.

```stet
import vendor/sharpen { JointOutput, Setup }

// The payoffs at strikes of 90 and 110, and how much more the first is worth.
fn payoffs(inputs: [F64]) -> JointOutput {
  price = 100.0 * (0.2 * sharpen.normal(inputs[0]) - 0.02).exp()
  (low, high) = (max(price - 90.0, 0.0), max(price - 110.0, 0.0))
  JointOutput { values: [low, high, low - high], helpers: [price] }
}

fn main() {
  setup = Setup { inputs: 1, budget: 10_000, seed: 1, helper_means: [100.0] }
  report = sharpen.estimate_jointly(setup, [1.0, 1.0, 0.0], payoffs)
  for value in report.values {
    Console.print("{value.estimate.to_fixed(4)} ± {value.standard_error.to_fixed(4)}")
  }
}
```

It prints this, and the exact answers are 13.5891, 4.2920 and 9.2971:

```text
13.5889 ± 0.0028
4.2917 ± 0.0027
9.2972 ± 0.0014
```

- **The estimates' errors are related,** since they come from the same runs. So don't combine their
  standard errors. To compare two values, return their difference as a third, as the example does.
- **Parts needn't add up exactly to their total,** since each value has its own corrections.

The values share the mirroring, the slices and the doubted helpers. A value's own score is its
variance relative to plain runs of that value, so its units don't matter. The plan, and the input
that it slices, are chosen by the weighted average of those scores, and only the weights' ratios
matter. So one value may do worse than with plain runs, which its `runs_saved` shows.

A value of weight 0 has no say in the choice, and nor has one that never varied in the pilot. It
still gets its figures, with whichever helpers pay for it under the chosen mirroring and slices. If
no weighted value varied, the runs are plain. A list of one value gives `estimate`'s figures.

| In `JointReport` | |
|-|-|
| `values` | Each value's `estimate`, `standard_error`, `runs_saved` and `corrections`, in order. Each saving is less every call that was made. |
| `is_mirrored`, `slicing` | What the final runs did. |
| `trials` | Each has its `plan`, with a list of `corrections` for each value. `relative_variance` is its combined score, and `own_variances` has the values' own scores, which show which of them pull against each other. |
| `doubted_helpers`, `pilot_runs`, `final_runs`, `retries`, `runs_given_up` | These are as in `Report`. |

It fails as `estimate` does, even if it's a value of weight 0 that isn't finite or overflows. It
also fails with a `sharpen.JointProblem` if a run returns the wrong number of values, or before any
run if the weights are empty or all 0, or one is negative or isn't finite.

The rest of this page applies to each value.

## Retries
If your model fails now and then, as when an outside solver times out, let each run be tried again:

```stet
setup = Setup { inputs: 1, budget: 10_000, seed: 1, retries_per_run: 3 }
```

A call that fails is then made again straight away with the same inputs, up to 3 more times. Each
run has its own allowance, and in a mirrored pair only the run that failed is repeated. A run that
works on a later try is used like any other. If a run uses up its allowance, the whole call fails
with its last failure. If the model never fails, allowing retries changes no figure.

- **Only the model's own failures are retried.** An output that isn't finite, or has the wrong
  number of values or helpers, fails the call at once.
- **Retries come out of the budget.** The pilot keeps its size, and each retry leaves one call fewer
  for the final runs.
- **A final run is given up if it has a retry left that the budget can't cover.** If it's a pair's
  second run, the first goes with it. No more calls are made, and the answer comes from the finished
  runs and pairs. `runs_given_up` counts those that went, and they play no part in any estimate or
  standard error. Their retries still count in `retries`. Giving up a run doesn't bias the estimate,
  even if your largest values fail most often.
- **The call still fails if retries would leave too few runs,** with the model's latest failure. The
  pilot has to be finished, and so do 8 final runs, or two for each slice if that's more.

## Doubted helpers
A helper is doubted if its values in all the pilot's runs aren't all equal, and their average is
further from its stated mean than 5 times their sample standard deviation, divided by the square
root of the number of pilot pairs (half of `pilot_runs`). It's then in no trial and no plan, and the
rest is chosen as if it weren't there. The call still succeeds and makes no extra runs, and the
helper's outputs still have to be finite.

## The least error
If the final runs' own values, before any pairing or correction, take from two to six different
numbers, the standard error is at least the largest less the smallest, divided by the number of
final runs. That's how far one different run could move their average. So a chance or a few payout
tiers isn't called exact just because the plan made every observation agree. `runs_saved` follows
from the standard error that's reported, and the estimate, the plan and the trials aren't affected.

## What it can't know
- **A small slip in a helper's mean gets through, and can make the estimate badly wrong.** The
  estimate moves by the slip times that helper's coefficient, which can be large, and the standard
  error won't show it. In the first example, a mean of 110 is doubted, but 100.1 isn't, and gives
  8.121. Make it a one-day option, with 0.01 for 0.2 and 0.00005 for 0.02, and the coefficient is
  20.235, since mirroring cancels most of the helper's spread. A mean of 100 then gives
  0.3989 ± 0.0002, but 100.02 gives 0.8036 ± 0.0002, twice the true value, and nothing is doubted.
  So give each mean with all the digits that you have. If you're unsure of one, multiply how far out
  it could be by its `coefficient` in the report's `corrections`.
- **If some estimates fail, those that don't may be biased.** If your largest values fail most
  often, it's the estimates that met most of them that run out of retries, or have too few final
  runs. So allow more retries or a larger budget, rather than asking again with another seed.
- **A right mean is sometimes doubted,** if the helper has a long tail that the pilot saw too little
  of. That costs the helper's precision, but doesn't bias the estimate.
- **The standard error only reflects what the runs saw.** If a rare outcome never came up, it's too
  small. That includes one that only a helper has, if it doesn't get the helper doubted. It's also
  rough with a long tail, or a budget under a few hundred, so that two standard errors then cover
  the truth less often than 95% of the time. It leaves out the rounding of the estimate's last
  digits.
- **A tiny standard error or a huge saving can be as false as 0 or infinity.** With one value in the
  final runs, or seven or more, there's no least error. If the plan then removes all the variation
  that those runs saw, the standard error is 0 or mere rounding, however wrong the estimate is. That
  happens when a rare outcome never came up, or a helper matched the value in every run but doesn't
  always, or seven tiers each end just past a slice's edge, or a smooth value jumps there. Take the
  loss `min(-u.ln(), 7.0)`, with the uncapped loss as its helper and a budget of 1,000. With seed 1,
  no run reaches the cap, and the answer is 1 ± 1e-16 with 8e31 runs saved, where the truth is
  0.99909. So don't take any standard error or saving as proof that the answer is exact.
- **A small pilot can choose a poor plan,** even one that's several times worse than plain runs if
  there are about as many helpers as pilot runs. That costs precision, but doesn't bias the
  estimate.

## Cost
**Making the runs.** A run with two inputs adds about 13 ns to the model's own time. Each further
value adds about 9 ns. The pilot's runs are kept in memory, where each further value takes about 20
bytes a run, and the final runs aren't.

**Choosing the plan** comes on top of that, and can take far longer. These rough times are for a
pilot of 10,000 runs, which is the default from a budget of 100,000. They're in proportion to the
pilot's size, so a smaller `pilot_runs` cuts them.

| For each | Time |
|-|-|
| Value, even of weight 0 | 0.8 ms, and up to about 1 ms more for each helper |
| Input | 0.15 ms, and 0.01 ms more for each weighted value. It's twice that with any helpers. |

So 1,000 values with 12 inputs and 12 helpers take 4 to 10 seconds, and 365 weighted values with 365
inputs and no helpers take under 2. Past about 100 helpers, the search among them takes most of the
time, whatever the pilot's size. For 200 that's up to about 2 seconds for each value, and it grows
with the fourth power of their number, to over a minute for 600.

## What's proved
These rules hold for both ways to ask, and for any number of values. Three limits apply to them all:

- The proofs follow the calls of one small function, whose job is to call your model. It's only
  tested that nothing else calls the model, that this function calls it once with the inputs that
  it's given, and that the output is passed on unchanged.
- They leave out any runs that your model makes by calling this package itself.
- They say which numbers go into each calculation. The arithmetic of the estimate, the standard
  error, the scores and the test of a helper's mean is [only tested](#whats-only-tested).

The rules are:

- **The budget.** The model is never called more often than the budget allows, retries included,
  even if the estimate then fails. A report counts every call, as a pilot run, a final run, a retry
  or a run given up, and they leave at most one call of the budget unused.
- **A retry repeats the try that failed.** It gets exactly the same inputs. No run is retried more
  than `retries_per_run` times, or once it has given an output, even a bad one. The rest is only
  tested: that each retry that the budget can cover is made, that you get the last try's failure,
  and that allowing retries changes no figure if the model never fails.
- **Only the last run or pair is ever given up,** and no call is made after that. The run failed on
  every try, it had a retry left that the budget couldn't cover, and enough final runs were
  finished. That you then always get an answer, and that it isn't biased, is only tested.
- **The plan comes from the pilot.** The plans are tried on the pilot's outputs, before any final
  run is made. The final runs are given one of those plans, and the report has it. The one change is
  that a value of weight 0 has its corrections fitted again, to the same pilot runs.
- **No pilot run enters the final average.** Each number that's averaged is one final run, or the
  average of a final pair, less that value's corrections. Every final run is used exactly once, and
  no run that was given up. The reported estimate and standard error are worked out from those
  numbers, and the standard error also allows for the rounding of the helpers' means and for the
  least error. The final runs are given a random generator that the pilot never had.
- **A doubted helper is never used.** Each helper is judged on its values in all the pilot's runs,
  against its stated mean. The report lists just those that are doubted, in rising order, and
  they're in no trial and no plan. That the rest is chosen as if they weren't there is only tested.
- **Two to six different values are never called exact.** If the final runs' own values take that
  many different numbers, the standard error is above 0, and at least their range over the number of
  final runs. Otherwise there's no least error. If the range is too large for a float, only the
  "above 0" is proved.
- **The final runs visit the slices in turn.** Each asks for its sliced input from the next slice. A
  mirrored plan's pairs do that over the lower half, and mirror it. That the input lands in that
  slice, and its mirror image in the opposite one, is only tested.
- **A mirrored pair is one observation.** Its second run has `1 - u` for each input `u` of the
  first. In the final runs, its values and all of its helpers are averaged.
- **A technique that looked worse, or only tied, is left out.** The chosen plan gained over a
  millionth on each trial that uses just some of its techniques. No trial scored lower than it,
  except one that gained no more than a millionth on some earlier trial. `trials` has every
  combination of the techniques, with two exceptions. Slices need an input, and a combination with
  helpers is missing if none was kept for a weighted value. That no score is NaN is only tested.
  Even if one were, plain runs would only be passed over for a lower score.
- **A value of weight 0 doesn't count in a plan's score.** That score is a weighted average of the
  values' own scores, and is the same whatever such a value scores. The rest is only tested: that
  the other values count in proportion to their weights, that a value of weight 0 changes neither
  the sliced input nor another value's figures, and that it gets the helpers that pay for it.
- **No one change would improve the search's choice of helpers.** Any that it keeps score better
  than having none, and dropping or adding one wouldn't score better, once each helper is charged a
  margin for luck. That the plan then gets just those helpers, with their fitted coefficients, is
  only tested.
- **There are always enough runs for a standard error.** In any report, every slice, or mirrored
  pair of slices, had at least two observations.
- **Inputs and bad runs.** The model gets `inputs` numbers, each strictly between 0 and 1. If any
  run has a bad output, or fails on its last try and isn't reported as given up, the estimate fails.
  Weights are refused just when they're bad, and the model is then never run.
- **The package's own loops end, and it fails none of its own run-time checks,** such as those on
  indexes. There are two exceptions. A count could overflow after 2^56 calls, and there's one
  `panic`, for a run with the wrong number of values. It's only tested that such a run is refused
  before it gets there. `stet add` reports that `panic`, and also some "unproved guards", because it
  doesn't use the proofs that rule them out. Your model can still panic or never return, `normal`
  panics unless its input is strictly between 0 and 1, and a huge pilot can run out of memory.

## What's checked on every call
Each output, estimate and standard error is finite, or else the call fails.

## What's only tested
- **The floating-point arithmetic.** Plain versions in tests/ work out the estimate, the standard
  error and the runs saved again from the recorded runs. They do the same for each trial's score,
  coefficients, helpers and sliced input, and for which helpers are doubted. With helpers that are
  much alike, no plan scores better than its coefficients really did in the pilot. For several
  values, the plain versions also work out the combined scores and the choice.
- **That the reports tell the truth.** On five models with known answers, over 400 seeds each, the
  estimates show no bias, and the standard errors and the runs saved match the real errors. So do
  those of four values that are asked for together, under weights that suit different ones, and
  those of models whose largest values need a retry. Other tests try very large and very small
  units, and a large offset in the value or the helpers.
- **Which retries are made.** For generated failures, a plain version works out every call that the
  model should get, which runs are given up, and whether the estimate fails.
- **That giving up a run doesn't bias the estimate.** For a coin whose heads always need retries,
  the estimates from every way that it can fall average exactly a half.
- **Speed.** test/weights.py times equal weights against a single weight, for several shapes of
  model.
- That the inputs are uniform and independent, and that a sliced input lands in its slice.
- That a good model isn't refused.
- `normal`.
