# Reviews

## 2027-01-09, at b229bb4
I found one bug, which is about speed. I found no answer that SPEC.md, README.md or NOTES.md rules
out, and no panic.

### Bug: many inputs with many weighted values take minutes, where seconds would do
**Input.** An option's payoff at the end of each day, on a share's daily path. It has one input and
one value for each day, equal weights, no helpers and a budget of 100,000.

```stet
import vendor/sharpen { JointOutput, Setup }

const days = 365

fn payoffs(inputs: [F64]) -> JointOutput {
  spread = 0.2 / F64(days).sqrt()
  var growth = 0.0, values = List<F64>()
  for input in inputs {
    growth += spread * sharpen.normal(input) - spread * spread / 2.0
    values.push(max(100.0 * growth.exp() - 100.0, 0.0))
  }

  JointOutput { values }
}

fn main() {
  setup = Setup { inputs: days, budget: 100_000, seed: 1 }
  report = sharpen.estimate_jointly(setup, List.filled(days, 1.0), payoffs)
  Console.print("{report.values[days - 1].estimate}")
}
```

**The right answer** comes in a few seconds. By README.md's "Cost", each further value adds about 9
ns a run, which is a third of a second for 365 values. It warns only of hundreds of helpers, which
the owner has accepted, and this has none.

**What it did.** The estimate is right, but takes about a minute for one year, and nearly five for
two. These times are from `stet build`. The program above took 53 s, and the table is from a version
that takes its sizes as arguments.

| Days | Equal weights | The last day's weight is 1, and the rest are 0 | As many plain runs, without the package |
|-|-|-|-|
| 100 | 8 s | | |
| 365 | 76 s | 2.7 s | 1.2 s |
| 730 | 279 s | 3.6 s | 1.8 s |

Either size alone is quick: 365 inputs with one value take 1.1 s, and one input with 365 values
takes 1.6 s.

### For the owner to decide
README.md or NOTES.md names each of these gaps, so none is counted as a bug. Each could hurt a user.

1. **A timeout in the last run or pair still loses the whole estimate,** which is the harm that
   retries were added for. In README.md's first example with 3 retries, one failure on call 9,998 is
   survived. One on call 9,999 or 10,000 isn't retried, and the call fails. With 1,000 retries
   allowed, 20 of 2,000 estimates were lost when 1 call in 100 failed, and 178 when 1 in 10 did. A
   budget of 40 has no room for any retry. Should the budget give way, or calls be held back?
2. **A smooth value with a jump can be called exact, and be wrong.** Take `u`, plus 100 when
   `u < 0.26`, whose average is 26.5. With a budget of 100, seed 1 gives 25.5 ± 0 and an infinite
   saving. 503 of 1,000 seeds are over 5 standard errors out, though the jump is no rare outcome.
   With the jump at 0.5001 and a budget of 10,000, 421 are. Should the least error cover these?
3. **So can a capped loss whose helper is the uncapped loss.** Take `min(-u.ln(), 7)`, whose average
   is 0.99909, with the helper `-u.ln()` and its true mean of 1. With a budget of 1,000, seed 1
   gives 1 ± 1e-16 and 8e31 runs saved, and 425 of 1,000 seeds are over 5 standard errors out. The
   standard error isn't 0 and the saving isn't infinite, which are the signs that README.md gives.
4. **A helper's mean that's 3% off isn't doubted.** README.md's first example with 103 for 100
   gives 12.669 ± 0.003, for 7.966. That follows the owner's rule, but the harm is much greater than
   README.md's example of 100.1 suggests.
5. **The standard error is far too small at the least budget.** For the waiting time `-u.ln()` with
   a budget of 40, 162 of 1,000 seeds are over 5 standard errors out. At 100, 5 are.

### What I tried
All of it was through a program that added the package with `stet add`, and which also released.

- Fifteen models with known answers, at budgets from 40 to 10,000, most over 1,000 seeds: long
  tails, chances, dice, jumps, repeated and constant helpers, and units of 1e-310 and 1e308. The
  errors matched the standard errors, apart from the gaps that README.md names.
- Bursts of one to four failures from every call, for each budget from 40 to 129, and random
  failures at three rates. The budget, the counts and the last failure were always right, and so
  were the retries' inputs in the random runs, where I checked them.
- Weights of 5e-324, 1e308 and -0, a value rescaled by 1e±300, constant values, swapped means, 200
  copies of a helper, no inputs, and an estimate inside a model.
- Nine seeds, including the extremes, which shared no input between them or between the phases.
  `normal` agreed with Python's, from 5e-324 to the last float below 1.
- The time for up to 5,000 inputs, 5,000 values and 200 helpers.
- Two slips in a scratch copy, which left the claims of the functions around them proved: calling
  the model directly from the pilot, and giving a plan other helpers than the search kept. README.md
  now says that those two things are only tested.

## 2027-01-09, at 94ea10e
This review looked where the one at b229bb4 didn't. I found one small bug, which costs no precision,
and no panic. That review's bug and its five questions still stand, since the code hasn't changed.

### Bug: mirroring that only ties is often used, and a change of units then changes the answer
**Input.** A note that pays a share's price, but never less than 100, in dollars and then in cents.

```stet
import vendor/sharpen { Output, Setup }

fn worth(inputs: [F64]) -> F64 {
  max(100.0 * (0.2 * sharpen.normal(inputs[0]) - 0.02).exp(), 100.0)
}

fn main() {
  setup = Setup { inputs: 1, budget: 10_000, seed: 0 }
  for unit in [1.0, 100.0] {
    report = sharpen.estimate(setup, inputs => Output { value: unit * worth(inputs) })
    Console.print("{report.plan.is_mirrored} {(report.estimate / unit).to_fixed(4)}")
  }
}
```

**The right answer** is `false 107.9882` both times. The value is flat over the input's lower half,
so slices leave exactly the same variance per run with mirroring as without it. I checked that on
the recorded pilots of eight seeds, in exact fractions. README.md says that "a technique that only
ties is left out", and that a value's "units don't matter" to its score.

**What it did.** It printed `true 107.9689` and then `false 107.9882`. In dollars, the two trials
scored 0.03185777240496317 and 0.03185777240496313. Of seeds 0 to 999, 462 were mirrored, and 410
got another plan in cents than in dollars. With 100 taken off the value, neither ever happened. Both
estimates are honest and equally precise, so the harm is only that the same seed gives different
figures for the same question.

### For the owner to decide
README.md names each of these gaps, so none is counted as a bug. The numbers go on from the last
review's.

6. **A helper with the right mean and a long tail can spoil an honest answer.** Take the waiting
   time `-u.ln()`, whose average is 1, with the helper `(3 * normal(u) - 4.5).exp()` and its true
   mean of 1. With a budget of 10,000, 50 of 1,000 seeds are over 5 standard errors out, and without
   the helper none is. With a budget of 1,000, 56 are, and seed 733 gives 1.196 ± 0.008 and doubts
   nothing. Should such a helper be left out, or named in the report?
7. **Mirroring can multiply a slip in a helper's mean.** This is a worse case of question 4. Take
   README.md's first example over about a day, with 0.01 for 0.2 and 0.00005 for 0.02. The answer is
   0.3989. A mean of 100.1 isn't doubted, and gives 2.4225 ± 0.0002, since the coefficient is 20.
   Even 100.02, which is about a day's interest, gives 0.8036 ± 0.0002. README.md's example of 100.1
   is only 2% out.
8. **A chance can be reported as 0 ± 0, though the pilot saw it happen.** That follows the owner's
   rule, since the least error goes by the final runs alone. For `u < 0.02` and a budget of 100, 118
   of 1,000 seeds do it, such as seed 22, whose pilot saw it twice. For `u < 0.002` and a budget of
   1,000, 31 do. Should the pilot's values count toward the least error?

### What I tried
All of it was through programs that added the package with `stet add`.

- 31 models with known answers, at budgets of 1,000 to 100,000, over 200 to 1,000 seeds: options
  far in and out of the money, powers and nearby strikes as helpers, importance weights, helpers
  that add up to 1, counts and rare claims. The errors matched the standard errors, apart from the
  gaps that README.md names.
- 30,000 random mixes of values, weights and helpers, with one thing changed at a time. The values'
  order, a value of weight 0, a constant value and scaling the weights never changed the plan, and
  no score or saving was NaN. Changing the units led to the bug above. Listing each helper twice and
  adding a constant one changed the figures of 8 mixes, which no rule forbids.
- A model that waits and fails in two ways, in eight tasks at once, which gave the same figures as
  one at a time. A model that runs another program, under a deadline. After the deadline it's still
  retried, but that took under a second even for a million retries.
- README.md's first example as JavaScript, as Wasm and as a build-time constant, which all gave its
  figures. A caller can't export a `Report` itself to Python, which nothing promises.
- Time and memory for 100,000 inputs, a pilot of 5 million, 300 million final runs and 50 million
  retries. Memory didn't grow with the final runs or the retries. README.md's "Cost" is low for many
  values with a few helpers: 1,000 strikes with 12 inputs and 12 helpers took 17 to 25 s for a
  budget of 100,000, where its 9 ns a value comes to 1 s.
