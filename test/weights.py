#!/usr/bin/env python3
# Weighting all the values has to take at most four times as long as weighting one. Only a built
# program shows that. This goes by processor time, which other work on the machine hardly changes.

import os
import subprocess

PROGRAM = "tmp/daily"


def run(*arguments):
    start = os.times().children_user
    printed = subprocess.check_output([PROGRAM, *arguments], encoding="utf-8")
    return printed, os.times().children_user - start


def expect_quick(days, values, helpers, budget):
    """Returns what's printed with all the values weighted, and with just the last."""
    shape = [str(size) for size in (days, values, helpers, budget)]
    with_all, all_seconds = run("all", *shape)
    with_last, last_seconds = run("last", *shape)
    times = f"{all_seconds:.2f} s with all weighted, and {last_seconds:.2f} s with the last"
    print(*shape, times)
    assert all_seconds <= 4 * last_seconds, times
    return with_all, with_last


subprocess.run(["stet", "build", "bench/daily.stet", "-o", PROGRAM], check=True)

# Any of the sizes may be the large one, alone or with another.
for days, values in [(1, 2000), (40, 1000), (200, 200), (1000, 40), (2000, 2)]:
    for helpers in [0, 3]:
        expect_quick(days, values, helpers, budget=30_000)

answer = "mirrored: true, sliced: false\n0.4174 ± 0.0015\n7.9604 ± 0.0349\n"
assert expect_quick(365, 365, 0, 100_000) == (answer, answer)
