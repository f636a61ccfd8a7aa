#!/usr/bin/env python3
"""Checks that the built program, $PROGRAM, is quick to count a plan of many types."""
import os
import random
import resource
import subprocess
from pathlib import Path

NAMES = "pine fir oak birch spruce larch cedar alder beech ash".split()


def drawn(names, plots, lowest, highest):
    rng = random.Random(1)
    return {name: [rng.randint(lowest, highest) for _ in range(plots)] for name in names}


def rehearse(forest, share, tolerance, most_seconds):
    """Returns the report. The run is killed once it has had that much processor time."""
    with open("plots.csv", "w") as plots:
        print("plot,type,volume,cost", file=plots)
        for name, volumes in forest.items():
            for i, volume in enumerate(volumes):
                print(f"{name}-{i},{name},{volume},1", file=plots)
    Path("plans.csv").write_text(f"plan,{','.join(forest)}\nA{f',{share}%' * len(forest)}\n")

    run = subprocess.run(
        [os.environ["PROGRAM"], "plots.csv", "plans.csv", "-t", f"{tolerance}%", "-c", "90%"],
        capture_output=True,
        text=True,
        preexec_fn=lambda: resource.setrlimit(resource.RLIMIT_CPU, (most_seconds, most_seconds)),
    )
    assert run.returncode >= 0, f"{len(forest)} types took over {most_seconds} s"
    assert run.stderr == ""
    return run.stdout


wanted = Path(__file__).with_name("many-types.txt").read_text()
assert rehearse(drawn(NAMES, 25, 2000, 8000), 20, 8, most_seconds=10) == wanted
assert " (52.10%)\n  Too high" in rehearse(drawn(NAMES, 60, 2000, 8000), 20, 2, most_seconds=30)
