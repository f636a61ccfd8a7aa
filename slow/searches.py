#!/usr/bin/env python3
"""Prints SIZES.md's table of searches, for the built program that's given as the argument.

It takes about half a minute.
"""
import sys
from pathlib import Path

sys.path.insert(0, str(Path(__file__).resolve().parent.parent / "test"))
import tracts

for sizes, volumes in tracts.SEARCHES:
    run = tracts.search(sys.argv[1], sizes, volumes)
    assert run.exit_code == 0, run.stderr
    heading = run.stdout.splitlines()[3].removeprefix("Plan suggested: ")
    takes = ", ".join(part.split()[1] for part in heading.split(", "))
    cells = [", ".join(map(str, sizes)), volumes, takes, len(run.stderr.splitlines())]
    print("|", " | ".join(map(str, cells)), f"| {run.wall_seconds:.1f} s |", flush=True)
