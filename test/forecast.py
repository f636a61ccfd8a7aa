#!/usr/bin/env python3
"""Checks the forecasts of the built program, $PROGRAM, against README.md's table of sizes."""
import os
import resource
import sys
from pathlib import Path

project = Path(__file__).resolve().parent.parent
sys.path.insert(0, str(project / "slow"))
sys.dont_write_bytecode = True
import sizes


def megabytes(text):
    number, unit = text.split()
    return float(number) * {"MB": 1, "GB": 1000}[unit]


lines = (project / "README.md").read_text().splitlines()
table = [[cell.strip() for cell in line.split("|")[1:-1]] for line in lines]
for row in sizes.ROWS:
    [(measured, shown)] = [cells[4:] for cells in table if cells[:3] == sizes.labels(*row)]
    forecast = sizes.forecast(os.environ["PROGRAM"], *row)
    assert forecast == shown, (row, forecast)
    assert 0.7 <= megabytes(forecast) / megabytes(measured) <= 3, (row, forecast)
    if megabytes(measured) < 2000:
        assert megabytes(forecast) <= 4000, (row, forecast)
    if megabytes(measured) > 4000:
        assert megabytes(forecast) > 4000, (row, forecast)

# A forecast takes moments, even for a plan that could never be counted.
before = resource.getrusage(resource.RUSAGE_CHILDREN).ru_utime
huge = sizes.forecast(os.environ["PROGRAM"], [100_000] + [503] * 30, [50_000] + [100] * 30, "skewed")
seconds = resource.getrusage(resource.RUSAGE_CHILDREN).ru_utime - before
print(f"{huge} was forecast in {seconds:.2f} s")
assert megabytes(huge) > 4000 and seconds < 10
