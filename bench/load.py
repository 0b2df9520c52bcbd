#!/usr/bin/env python3
"""Times builds of defrag on ten disks of a million blocks and one of ten million, in a 30% storm.

    bench/load.py [--rounds N] PROGRAM...

Prints the median time of each way to run that load, and the most memory that one process took.
"""
import argparse
import os
import statistics
import subprocess
import tempfile
import time

DISKS = [(1_000_000, seed) for seed in range(1, 11)] + [(10_000_000, 11)]
DEAL = "{program} deal --blocks {blocks} --seed {seed}"
SOLVE = "{program} solve --storm 30 --seed {seed}"
WAYS = {
    "deal > file": f"{DEAL} > disk{{seed}}",
    "solve > null": f"{SOLVE} disk{{seed}} > /dev/null",
    "solve > file": f"{SOLVE} disk{{seed}} > moves{{seed}}",
    "deal | solve > null": f"{DEAL} | {SOLVE} > /dev/null",
    "deal | solve | cat": f"{DEAL} | {SOLVE} | cat > /dev/null",
}


def measure(way, program):
    """Returns the seconds that the load takes, and its peak in MB."""
    subprocess.run("rm -f moves*" + " disk*" * way.endswith("> disk{seed}"), shell=True, check=True)
    script = "\n".join(way.format(program=program, blocks=n, seed=seed) for n, seed in DISKS)
    start = time.perf_counter()
    _, status, usage = os.wait4(os.spawnlp(os.P_NOWAIT, "sh", "sh", "-ec", script), 0)
    assert status == 0
    return time.perf_counter() - start, usage.ru_maxrss / 1024


parser = argparse.ArgumentParser()
parser.add_argument("--rounds", type=int, default=7)
parser.add_argument("programs", nargs="+", type=os.path.abspath)
options = parser.parse_args()

with tempfile.TemporaryDirectory() as folder:
    os.chdir(folder)
    for name, way in WAYS.items():
        rounds = [[measure(way, p) for p in options.programs] for _ in range(options.rounds)]
        columns = [
            f"{1000 * statistics.median(s for s, _ in runs):6.0f} ms {max(m for _, m in runs):4.0f} MB"
            for runs in zip(*rounds)
        ]
        print(f"{name:20}", *columns, sep="  ")
