#!/usr/bin/env python3
"""Checks the search of the built program, $PROGRAM, on tracts of a real size."""
import csv
import itertools
import math
import os
import re
from fractions import Fraction
from pathlib import Path
from statistics import mean, variance

import harness
import tracts

PROGRAM = os.environ["PROGRAM"]
TRACT = Path(__file__).parent / "forests/tract-in-200s.csv"


def whole_numbers(tables):
    """Puts tables of fractions over one denominator, so that they're quick to add."""
    scale = math.lcm(*(number.denominator for table in tables for number in table.values()))
    return [{n: int(number * scale) for n, number in table.items()} for table in tables]


def efficient_plans(at_least):
    """Sorts every plan by the textbook's formulas, and keeps each that has the least error so far."""
    types = {}
    for row in csv.DictReader(TRACT.read_text().splitlines()):
        types.setdefault(row["type"], []).append((Fraction(row["volume"]), Fraction(row["cost"])))
    costs, errors = [], []
    for plots in types.values():
        size, (volumes, walks) = len(plots), zip(*plots)
        costs.append({n: n * mean(walks) for n in range(at_least, size + 1)})
        errors.append({n: size * (size - n) * variance(volumes) / n for n in costs[-1]})
    costs, errors = whole_numbers(costs), whole_numbers(errors)
    plans = sorted(
        (sum(map(dict.get, costs, takes)), sum(map(dict.get, errors, takes)), takes)
        for takes in itertools.product(*costs)
    )
    kept, least = [], math.inf
    for _, error, takes in plans:
        if error < least:
            kept.append(takes)
            least = error
    return kept


def takes_in(line):
    return tuple(map(int, re.findall(r"(\d+) of \d+", line)))


def check_goal(plans, at_least, tolerance, confidence):
    goal = ["-t", f"{tolerance}%", "-c", f"{confidence}%", "--at-least", str(at_least)]
    run = harness.run(PROGRAM, TRACT, "--suggest", *goal)
    assert run.exit_code == 0, run.stderr
    lines = run.stderr.splitlines()
    shares = {takes_in(line): float(re.search(r"([\d.]+)% within", line)[1]) for line in lines}
    assert len(shares) == len(lines) <= 8 and set(shares) <= set(plans), run.stderr

    place = plans.index(takes_in(run.stdout.splitlines()[3]))
    assert shares[plans[place]] >= confidence, run.stderr
    assert place == 0 or shares[plans[place - 1]] < confidence, run.stderr


for at_least, goals in (1, [(0, 50), (25, 100), (10, 50), (15, 99)]), (9, [(10, 90), (25, 80)]):
    plans = efficient_plans(at_least)
    for goal in goals:
        check_goal(plans, at_least, *goal)

# The lowest limit stops a search at its first plan, once it has worked out which to try.
for plots, _, volumes in tracts.SIZES:
    run = tracts.search(PROGRAM, plots, volumes, "--memory-limit", "1MB")
    print(f"{plots} took {run.seconds:.2f} s")
    assert run.exit_code == 2 and run.stderr.startswith('rehearse: plan "suggested"'), run.stderr
    assert run.seconds < 20
