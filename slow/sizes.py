#!/usr/bin/env python3
"""Prints README.md's table of sizes, for the built program that's given as the argument.

It takes up to half an hour and 9 GB, and needs Linux for the memory figures.
"""
import os
import random
import re
import subprocess
import sys
import tempfile
import time

VOLUMES = {
    "even": lambda rng: rng.randint(100, 400),
    "skewed": lambda rng: round(rng.lognormvariate(5.2, 0.8)),  # About 20 to 1,700, with a mean of 250.
}

# The plots in each type, the plots taken from each, and the volumes.
ROWS = [
    ([83, 61, 47], [12, 9, 7], "skewed"),
    ([53, 47, 51, 49], [7, 9, 11, 13], "even"),
    ([83, 61, 47, 29], [12, 9, 7, 4], "even"),
    ([83, 61, 47, 29], [12, 9, 7, 4], "skewed"),
    ([83, 61, 47, 29], [25, 18, 14, 9], "skewed"),
    ([41, 52, 63, 37, 47], [5, 7, 8, 6, 9], "even"),
    ([41, 52, 63, 37, 47, 71], [7, 9, 11, 13, 8, 17], "even"),
    ([50, 50, 50, 50], [7, 9, 11, 13], "even"),
    ([84, 60, 48, 28], [21, 15, 12, 7], "skewed"),
    ([100, 200, 300, 400], [10, 20, 30, 40], "even"),
]


def write_files(folder, sizes, takes, volumes):
    rng = random.Random(1)
    with open(f"{folder}/plots.csv", "w") as plots:
        print("plot,type,volume,cost", file=plots)
        for i, size in enumerate(sizes):
            for j in range(size):
                print(f"{i}-{j},t{i},{VOLUMES[volumes](rng)},1", file=plots)
    with open(f"{folder}/plans.csv", "w") as plans:
        print("plan", *(f"t{i}" for i in range(len(takes))), sep=",", file=plans)
        print("A", *takes, sep=",", file=plans)


def command(program, folder, limit):
    files = [f"{folder}/plots.csv", f"{folder}/plans.csv"]
    return [program, *files, "-t", "10%", "-c", "0%", "--memory-limit", limit]


def forecast(program, sizes, takes, volumes):
    """Returns the forecast, as in "1.5 GB", from a run that's stopped by the lowest limit."""
    with tempfile.TemporaryDirectory() as folder:
        write_files(folder, sizes, takes, volumes)
        run = subprocess.run(command(program, folder, "1MB"), capture_output=True, text=True)
        assert run.returncode == 2 and run.stdout == ""
        return " ".join(re.search(r"forecast to need ([\d.]+)([MG]B)", run.stderr).groups())


def labels(sizes, takes, volumes):
    return [", ".join(map(str, sizes)), ", ".join(map(str, takes)), volumes]


def measure(program, sizes, takes, volumes):
    """Returns one run's seconds and peak megabytes."""
    with tempfile.TemporaryDirectory() as folder:
        write_files(folder, sizes, takes, volumes)
        start = time.monotonic()
        child = subprocess.Popen(command(program, folder, "100GB"), stdout=subprocess.DEVNULL)
        _, status, usage = os.wait4(child.pid, 0)
        assert status == 0
        return time.monotonic() - start, usage.ru_maxrss * 1024 / 1e6


if __name__ == "__main__":
    for row in ROWS:
        seconds, megabytes = measure(sys.argv[1], *row)
        figures = [f"{seconds:.1f} s", f"{megabytes:.0f} MB", forecast(sys.argv[1], *row)]
        print("|", " | ".join(labels(*row) + figures), "|", flush=True)
