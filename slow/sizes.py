#!/usr/bin/env python3
"""Prints SIZES.md's table of sizes, for the built program that's given as the argument.

It takes up to half an hour and 9 GB, and needs Linux for the memory figures.
"""
import sys
from pathlib import Path

sys.path.insert(0, str(Path(__file__).resolve().parent.parent / "test"))
import tracts

for row in tracts.SIZES:
    run = tracts.count(sys.argv[1], *row, "100GB")
    assert run.exit_code == 0, run.stderr
    forecast = tracts.forecast_in(tracts.count(sys.argv[1], *row, "1MB"))
    figures = [f"{run.wall_seconds:.1f} s", f"{run.megabytes:.0f} MB", forecast]
    print("|", " | ".join(tracts.labels(*row) + figures), "|", flush=True)
