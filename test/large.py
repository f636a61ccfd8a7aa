#!/usr/bin/env python3
"""Runs the built program, $PROGRAM, on forests whose samples are far too many to list."""
import math
import os
import random
import re
from collections import Counter
from fractions import Fraction
from statistics import variance

import harness

PROGRAM = os.environ["PROGRAM"]


def cents(volume):
    """A plot's walking cost, which differs from plot to plot."""
    return volume * 37 % 1000


def number(text):
    """Reads an exact estimate, such as 412 1/3."""
    return sum(map(Fraction, text.split()))


def rehearse(sizes, takes, largest_volume):
    """Returns a random forest's volumes, and the report on one plan as a table of labels."""
    rng = random.Random(1)
    forest = [[rng.randint(0, largest_volume) for _ in range(size)] for size in sizes]
    groups = ([(volume, cents(volume) / 100) for volume in volumes] for volumes in forest)
    run = harness.rehearse(PROGRAM, harness.numbered(groups), takes, "-t", "7.5%", "-c", "0%")
    assert run.exit_code == 0, run.stderr
    rows = (re.split(r"\s{2,}", line.strip()) for line in run.stdout.splitlines())
    return forest, {row[0]: row[1] for row in rows if len(row) > 1}


def check_formulas(sizes, takes, largest_volume):
    """Compares the report with the textbook's formulas for stratified sampling."""
    forest, report = rehearse(sizes, takes, largest_volume)
    samples = math.prod(map(math.comb, sizes, takes))
    assert report["Possible samples"] == str(samples)
    assert sum(int(count) for label, count in report.items() if "to under" in label) == samples
    assert report["Mean estimate"] == str(sum(map(sum, forest)))
    squared = sum(len(v) * (len(v) - n) * variance(v) / n for v, n in zip(forest, takes))
    assert report["Standard error"] == f"{math.sqrt(squared):.2f}"

    cost = sum(Fraction(n * sum(map(cents, v)), len(v)) for v, n in zip(forest, takes))
    assert number(report["Average walking cost"]) * 100 == math.floor(cost + Fraction(1, 2))
    for label, reverse in ("Lowest estimate", False), ("Highest estimate", True):
        ends = (sorted(v, reverse=reverse)[:n] for v, n in zip(forest, takes))
        estimate = sum(Fraction(size * sum(end), len(end)) for size, end in zip(sizes, ends))
        assert number(report[label]) == estimate


def check_counts(sizes, takes, largest_volume):
    """Compares the report with a plain count of the whole spread."""
    forest, report = rehearse(sizes, takes, largest_volume)
    scale = math.prod(takes)
    spread = Counter({0: 1})
    for volumes, take in zip(forest, takes):
        ways = Counter({(0, 0): 1})
        for volume in volumes:
            ways += Counter({(n + 1, t + volume): c for (n, t), c in ways.items() if n < take})
        combined = Counter()
        for (taken, total), count in ways.items():
            if taken == take:
                for so_far, others in spread.items():
                    combined[so_far + total * len(volumes) * scale // take] += count * others
        spread = combined

    truth = sum(map(sum, forest)) * scale
    margin = truth * Fraction(75, 1000)
    low = sum(count for total, count in spread.items() if total < truth - margin)
    high = sum(count for total, count in spread.items() if total > truth + margin)
    assert report["Too low"].split()[0] == str(low)
    assert report["Too high"].split()[0] == str(high)
    assert report["Within tolerance"].split()[0] == str(sum(spread.values()) - low - high)

    bands = {label: int(count) for label, count in report.items() if "to under" in label}
    assert sum(bands.values()) == sum(spread.values())
    for label, printed in bands.items():
        start, end = (int(edge) * scale for edge in label.split(" to under "))
        assert printed == sum(count for total, count in spread.items() if start <= total < end)


check_counts([90, 80, 75, 64], [30, 20, 30, 24], 7)
check_counts([23, 19, 17, 13], [7, 5, 6, 4], 3)
check_formulas([53, 47, 51, 49], [7, 9, 11, 13], 150)
check_formulas([100, 200, 300, 400], [10, 20, 30, 40], 300)
check_formulas([41, 52, 63, 37, 47], [5, 7, 8, 6, 9], 150)
