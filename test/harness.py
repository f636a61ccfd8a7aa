"""Writes the input files and runs the built program, for the scripts here and in slow/.

It knows nothing of the right answers. Each script works those out for itself.
"""
import os
import resource
import subprocess
import tempfile
import time
from collections import namedtuple
from pathlib import Path

# `seconds` is the processor time in the program's own code, and `megabytes` is its peak memory.
Run = namedtuple("Run", "exit_code stdout stderr seconds wall_seconds megabytes")


def run(program, *arguments, most_seconds=None):
    """Runs the program, which is killed once it has had `most_seconds` of processor time."""

    def set_limit():
        resource.setrlimit(resource.RLIMIT_CPU, (most_seconds, most_seconds))

    with tempfile.TemporaryFile("w+") as stdout, tempfile.TemporaryFile("w+") as stderr:
        start = time.monotonic()
        child = subprocess.Popen(
            [program, *arguments],
            stdout=stdout,
            stderr=stderr,
            preexec_fn=set_limit if most_seconds else None,
        )
        _, status, usage = os.wait4(child.pid, 0)
        wall_seconds = time.monotonic() - start
        child.returncode = os.waitstatus_to_exitcode(status)
        assert child.returncode >= 0, f"{arguments} was killed after {usage.ru_utime:.1f} s"

        stdout.seek(0)
        stderr.seek(0)
        megabytes = usage.ru_maxrss * 1024 / 1e6
        return Run(child.returncode, stdout.read(), stderr.read(), usage.ru_utime, wall_seconds, megabytes)


def rehearse(program, forest, takes, *options, most_seconds=None):
    """Runs the program on a forest, which maps each type's name to its plots' (volume, cost).

    `takes` has the cells of one plan, which is called A. If it's None, there's no plans file.
    """
    with tempfile.TemporaryDirectory() as folder:
        files = [Path(folder, "plots.csv")]
        with files[0].open("w") as plots:
            print("plot,type,volume,cost", file=plots)
            for name, group in forest.items():
                for i, (volume, cost) in enumerate(group):
                    print(f"{name}-{i},{name},{volume},{cost}", file=plots)

        if takes is not None:
            files.append(Path(folder, "plans.csv"))
            with files[1].open("w") as plans:
                print("plan", *forest, sep=",", file=plans)
                print("A", *takes, sep=",", file=plans)

        return run(program, *files, *options, most_seconds=most_seconds)


def numbered(groups):
    """A forest whose types are called t0, t1 and so on."""
    return {f"t{i}": group for i, group in enumerate(groups)}


def at_equal_cost(volumes):
    return [(volume, 1) for volume in volumes]
