#!/usr/bin/env python3
"""Checks that the built program, $PROGRAM, is quick to count a plan of many types."""
import decimal
import math
import os
import random
import re
from pathlib import Path

import harness

PROGRAM = os.environ["PROGRAM"]
NAMES = "pine fir oak birch spruce larch cedar alder beech ash".split()


def drawn(names, plots, lowest, highest):
    rng = random.Random(1)
    return {name: [rng.randint(lowest, highest) for _ in range(plots)] for name in names}


def rehearse(forest, share, tolerance, most_seconds):
    """Returns the report. The run is killed once it has had that much processor time."""
    plots = {name: harness.at_equal_cost(volumes) for name, volumes in forest.items()}
    takes = [f"{share}%"] * len(forest)
    goal = ["-t", f"{tolerance}%", "-c", "90%"]
    run = harness.rehearse(PROGRAM, plots, takes, *goal, most_seconds=most_seconds)
    assert run.stderr == ""
    return run.stdout


def counts_by_total(forest, take):
    """Counts the samples at each sum of their volumes, as the digits of one long decimal number."""
    decimal.setcontext(decimal.Context(prec=decimal.MAX_PREC, Emax=decimal.MAX_EMAX))
    width = len(str(math.prod(math.comb(len(volumes), take) for volumes in forest.values())))
    product = 1
    for volumes in forest.values():
        size = len(volumes) // 8 + 1  # In bytes, which is room for the number of all subsets.
        ways = [1] + [0] * take
        for volume in sorted(volumes):
            for taken in range(take, 0, -1):
                ways[taken] += ways[taken - 1] << (8 * size * volume)
        packed = ways[take].to_bytes(size * (take * max(volumes) + 1), "big")
        counts = (int.from_bytes(packed[at:at + size], "big") for at in range(0, len(packed), size))
        product *= decimal.Decimal("".join(f"{count:0{width}}" for count in counts))
    digits = str(product)
    return [int(digits[max(end - width, 0):end]) for end in range(len(digits), 0, -width)]


def check_drawn_shape(rng):
    """However a few hundred plots are cut into types, they're counted exactly and in seconds."""
    types = rng.randint(6, 30)
    take = rng.randint(70, 100) // types
    forest = drawn([f"t{i}" for i in range(types)], 5 * take, 0, rng.randint(1500, 3000))
    report = rehearse(forest, 20, 5, most_seconds=15)

    counts = counts_by_total(forest, take)
    truth = sum(map(sum, forest.values()))
    low = sum(count for total, count in enumerate(counts) if 500 * total < 95 * truth)
    high = sum(count for total, count in enumerate(counts) if 500 * total > 105 * truth)
    assert re.findall(r"Too \w+ +(\d+)", report) == [str(low), str(high)]

    bands = [tuple(map(int, band)) for band in re.findall(r"(\d+) to under (\d+) +(\d+)", report)]
    assert sum(count for _, _, count in bands) == sum(counts)
    assert all(count == sum(counts[start // 5:end // 5]) for start, end, count in bands)


for seed in range(4):
    check_drawn_shape(random.Random(seed))

wanted = (Path(__file__).parent / "expected/report/many-types.txt").read_text()
assert rehearse(drawn(NAMES, 25, 2000, 8000), 20, 8, most_seconds=10) == wanted
assert " (52.10%)\n  Too high" in rehearse(drawn(NAMES, 60, 2000, 8000), 20, 2, most_seconds=30)
