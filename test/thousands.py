#!/usr/bin/env python3
"""Checks that the search of the built program, $PROGRAM, is quick on thousands of plots."""
import os
import random
import re
from fractions import Fraction
from pathlib import Path
from statistics import mean, variance

import harness

PROGRAM = os.environ["PROGRAM"]


def drawn(sizes):
    """Returns the volume and the cost of each plot of each type."""
    rng = random.Random(1)
    return [[(rng.randint(100, 400), f"{rng.uniform(5, 35):.2f}") for _ in range(n)] for n in sizes]


def search(forest, *options):
    """Returns the run, which is killed once it has had 5 s of processor time."""
    goal = ["-t", "10%", "-c", "90%", "--suggest"]
    return harness.rehearse(PROGRAM, harness.numbered(forest), None, *goal, *options, most_seconds=5)


def first_try(forest, *options):
    """The lowest limit stops a search at its first plan, once it has worked out which to try."""
    run = search(forest, "--memory-limit", "1MB", *options)
    assert run.exit_code == 2 and run.stderr.startswith('rehearse: plan "suggested"'), run.stderr
    return run.stderr.splitlines()[0]


def check_efficient(forest, takes, at_least):
    """Compares a plan with all that cost no more, by the textbook's formulas."""
    prices = [mean(Fraction(cost) for _, cost in group) for group in forest]
    budget = sum(price * (take - at_least) for price, take in zip(prices, takes))
    best = [(0, 0, ())]
    for group, price in zip(forest, prices):
        size, spread = len(group), variance(Fraction(volume) for volume, _ in group)
        plans = sorted(
            (cost + price * more, error + size * (size - take) * spread / take, (*so_far, take))
            for cost, error, so_far in best
            for more, take in enumerate(range(at_least, at_least + (budget - cost) // price + 1))
        )
        best = []
        for plan in plans:
            if not best or plan[1] < best[-1][1]:
                best.append(plan)
    assert best[-1][2] == takes, (best[-1][2], takes)


def check_drawn_shape(rng):
    """However thousands of plots are cut into types, a small efficient plan is found in seconds."""
    types = rng.randint(2, 10)
    forest = drawn([rng.randint(2000, 8000) // types for _ in range(types)])
    at_least = rng.choice([1, 1, 2, 3, 100])
    line = first_try(forest, "--at-least", str(at_least))
    check_efficient(forest, tuple(map(int, re.findall(r"(\d+) of \d+", line))), at_least)


for seed in range(12):
    check_drawn_shape(random.Random(seed))

six = search(drawn([500] * 6))
assert six.stdout == (Path(__file__).parent / "expected/suggestions/thousands.txt").read_text()
assert len(six.stderr.splitlines()) == 2
assert search(drawn([200] * 10)).exit_code == 0
first_try(drawn([2000] * 3))
