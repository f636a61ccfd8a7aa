#!/usr/bin/env python3
"""Checks that the search of the built program, $PROGRAM, is quick on thousands of plots."""
import os
import random
import resource
import subprocess
from pathlib import Path


def drawn(sizes):
    """Returns the volume and the cost of each plot of each type."""
    rng = random.Random(1)
    return [[(rng.randint(100, 400), f"{rng.uniform(5, 35):.2f}") for _ in range(n)] for n in sizes]


def search(forest, *options):
    """Returns the run, which is killed once it has had 5 s of processor time."""
    with open("plots.csv", "w") as plots:
        print("plot,type,volume,cost", file=plots)
        for i, group in enumerate(forest):
            for j, (volume, cost) in enumerate(group):
                print(f"{i}-{j},t{i},{volume},{cost}", file=plots)

    run = subprocess.run(
        [os.environ["PROGRAM"], "plots.csv", "-t", "10%", "-c", "90%", "--suggest", *options],
        capture_output=True,
        text=True,
        preexec_fn=lambda: resource.setrlimit(resource.RLIMIT_CPU, (5, 5)),
    )
    assert run.returncode >= 0, f"{list(map(len, forest))} took over 5 s"
    return run


def first_try(forest, *options):
    """The lowest limit stops a search at its first plan, once it has worked out which to try."""
    run = search(forest, "--memory-limit", "1MB", *options)
    assert run.returncode == 2 and run.stderr.startswith('rehearse: plan "suggested"'), run.stderr
    return run.stderr.splitlines()[0]


six = search(drawn([500] * 6))
assert six.stdout == (Path(__file__).parent / "suggest" / "thousands.txt").read_text()
assert len(six.stderr.splitlines()) == 2
assert search(drawn([200] * 10)).returncode == 0
first_try(drawn([2000] * 3))
