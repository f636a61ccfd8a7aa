#!/usr/bin/env python3
"""Checks that the order of a forest's types makes little difference to the built program, $PROGRAM."""
import os
import random

import harness

PROGRAM = os.environ["PROGRAM"]


def seconds_and_report(forest):
    """Returns one run's processor time, and its report with no heading and its factors sorted."""
    plots = {name: harness.at_equal_cost(volumes) for name, volumes, _ in forest}
    run = harness.rehearse(PROGRAM, plots, [take for _, _, take in forest], "-t", "5%", "-c", "0%")
    assert run.exit_code == 0, run.stderr
    lines = [line for line in run.stdout.splitlines() if not line.startswith("Plan A")]
    lines[3] = sorted(lines[3].removeprefix("  Scale up by").strip().split(", "))
    return run.seconds, lines


def check_orders(sizes, takes):
    rng = random.Random(1)
    forest = [
        (f"t{i}", [rng.randint(100, 280) for _ in range(size)], take)
        for i, (size, take) in enumerate(zip(sizes, takes))
    ]
    orders = [forest, forest[::-1]] + [rng.sample(forest, len(forest)) for _ in range(2)]
    times, reports = zip(*map(seconds_and_report, orders))
    print(sizes, [f"{seconds:.2f} s" for seconds in times])
    assert all(report == reports[0] for report in reports)
    assert max(times) <= 3 * min(times) + 0.2


check_orders([83, 61, 47, 5, 7, 6, 4], [12, 9, 7, 3, 4, 4, 3])
check_orders([83, 61, 47] + [5, 1, 4, 2, 1, 7, 3] * 2, [12, 9, 7] + [3, 1, 3, 1, 1, 4, 2] * 2)
