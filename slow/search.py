#!/usr/bin/env python3
"""Prints README.md's table of searches, for the built program that's given as the argument.

It takes a few minutes.
"""
import random
import subprocess
import sys
import tempfile
import time

sys.dont_write_bytecode = True
from sizes import VOLUMES

# The plots in each type, and the volumes.
ROWS = [
    ([83, 61, 47], "even"),
    ([83, 61, 47], "skewed"),
    ([83, 61, 47, 29], "even"),
    ([500] * 6, "even"),
    ([2000] * 3, "even"),
]


def search(program, sizes, volumes, *options):
    """Returns a search's result and seconds. Unequal costs make for many more efficient plans."""
    rng, costs = random.Random(1), random.Random(2)
    with tempfile.NamedTemporaryFile("w") as plots:
        print("plot,type,volume,cost", file=plots)
        for i, size in enumerate(sizes):
            for j in range(size):
                print(f"{i}-{j},t{i},{VOLUMES[volumes](rng)},{costs.uniform(5, 35):.2f}", file=plots)
        plots.flush()
        command = [program, plots.name, "-t", "10%", "-c", "90%", "--suggest", *options]
        start = time.monotonic()
        run = subprocess.run(command, capture_output=True, text=True)
        return run, time.monotonic() - start


if __name__ == "__main__":
    for sizes, volumes in ROWS:
        run, seconds = search(sys.argv[1], sizes, volumes)
        assert run.returncode == 0, run.stderr
        heading = run.stdout.splitlines()[3].removeprefix("Plan suggested: ")
        takes = ", ".join(part.split()[1] for part in heading.split(", "))
        cells = [", ".join(map(str, sizes)), volumes, takes, len(run.stderr.splitlines())]
        print("|", " | ".join(map(str, cells)), f"| {seconds:.1f} s |", flush=True)
