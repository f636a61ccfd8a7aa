#!/usr/bin/env python3
"""Checks the forecasts of the built program, $PROGRAM, against SIZES.md's table of sizes."""
import os
from pathlib import Path

import tracts

PROGRAM = os.environ["PROGRAM"]


def megabytes(text):
    number, unit = text.split()
    return float(number) * {"MB": 1, "GB": 1000}[unit]


lines = (Path(__file__).resolve().parent.parent / "SIZES.md").read_text().splitlines()
table = [[cell.strip() for cell in line.split("|")[1:-1]] for line in lines]
for row in tracts.SIZES:
    [(measured, shown)] = [cells[4:] for cells in table if cells[:3] == tracts.labels(*row)]
    forecast = tracts.forecast_in(tracts.count(PROGRAM, *row, "1MB"))
    assert forecast == shown, (row, forecast)
    assert 0.7 <= megabytes(forecast) / megabytes(measured) <= 3, (row, forecast)
    if megabytes(measured) < 2000:
        assert megabytes(forecast) <= 4000, (row, forecast)
    if megabytes(measured) > 4000:
        assert megabytes(forecast) > 4000, (row, forecast)

# A forecast takes moments, even for a plan that could never be counted.
run = tracts.count(PROGRAM, [100_000] + [503] * 30, [50_000] + [100] * 30, "skewed", "1MB")
huge = tracts.forecast_in(run)
print(f"{huge} was forecast in {run.seconds:.2f} s")
assert megabytes(huge) > 4000 and run.seconds < 10
