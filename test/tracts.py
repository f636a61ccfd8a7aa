"""The drawn tracts in SIZES.md's tables, which slow/ measures and the scripts here check."""
import random
import re

import harness

VOLUMES = {
    "even": lambda rng: rng.randint(100, 400),
    "skewed": lambda rng: round(rng.lognormvariate(5.2, 0.8)),  # About 20 to 1,700, with a mean of 250.
}

# The plots in each type, the plots taken from each, and the volumes.
SIZES = [
    ([83, 61, 47], [12, 9, 7], "skewed"),
    ([53, 47, 51, 49], [7, 9, 11, 13], "even"),
    ([83, 61, 47, 29], [12, 9, 7, 4], "even"),
    ([83, 61, 47, 29], [12, 9, 7, 4], "skewed"),
    ([83, 61, 47, 29], [25, 18, 14, 9], "skewed"),
    ([41, 52, 63, 37, 47], [5, 7, 8, 6, 9], "even"),
    ([41, 52, 63, 37, 47, 71], [7, 9, 11, 13, 8, 17], "even"),
    ([50, 50, 50, 50], [7, 9, 11, 13], "even"),
    ([84, 60, 48, 28], [21, 15, 12, 7], "skewed"),
    ([100, 200, 300, 400], [10, 20, 30, 40], "even"),
]

# The plots in each type, and the volumes.
SEARCHES = [
    ([83, 61, 47], "even"),
    ([83, 61, 47], "skewed"),
    ([83, 61, 47, 29], "even"),
    ([500] * 6, "even"),
    ([2000] * 3, "even"),
]


def drawn(sizes, volumes):
    """Returns the volumes of each type's plots."""
    rng = random.Random(1)
    return [[VOLUMES[volumes](rng) for _ in range(size)] for size in sizes]


def labels(sizes, takes, volumes):
    """The first cells of a row in the table of sizes."""
    return [", ".join(map(str, sizes)), ", ".join(map(str, takes)), volumes]


def count(program, sizes, takes, volumes, limit):
    """Runs one plan under this memory limit."""
    forest = harness.numbered(map(harness.at_equal_cost, drawn(sizes, volumes)))
    return harness.rehearse(program, forest, takes, "-t", "10%", "-c", "0%", "--memory-limit", limit)


def forecast_in(run):
    """Returns the forecast, as in "1.5 GB", from a run that was stopped by its limit."""
    assert run.exit_code == 2 and run.stdout == ""
    return " ".join(re.search(r"forecast to need ([\d.]+)([MG]B)", run.stderr).groups())


def search(program, sizes, volumes, *options):
    """Runs a search. Unequal costs make for many more efficient plans."""
    rng = random.Random(2)
    forest = harness.numbered(
        [(volume, f"{rng.uniform(5, 35):.2f}") for volume in group] for group in drawn(sizes, volumes)
    )
    return harness.rehearse(program, forest, None, "-t", "10%", "-c", "90%", "--suggest", *options)
