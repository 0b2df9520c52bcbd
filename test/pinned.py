#!/usr/bin/env python3
"""Checks that large disks are dealt and solved byte for byte as the first, plain version did."""
import hashlib
import os
import subprocess

# Blocks, seed, storm, and how the SHA-256 of the disk and of its transcript begin.
CASES = [
    (1_000_000, 1, 30, "f8585ff682b310c9", "2902e7f3fde34289"),
    (1_000_000, 2, 100, "7a3b933126001ccb", "b0d71f5c0d4275cc"),
    (300_000, 3, 0, "e031d66a24936625", "547952ca341eea39"),
    (10_000_000, 11, 30, "51fb9e5b582a1b46", "7b74787d3fa588b1"),
]


def digest(command, cores):
    environment = {**os.environ, "STET_CORES": str(cores)}
    with subprocess.Popen(["sh", "-ec", command], stdout=subprocess.PIPE, env=environment) as run:
        hashed = hashlib.sha256()
        while chunk := run.stdout.read(1 << 20):
            hashed.update(chunk)

    assert run.returncode == 0, command
    return hashed.hexdigest()[:16]


for blocks, seed, storm, disk, transcript in CASES:
    deal = f'"$PROGRAM" deal --blocks {blocks} --seed {seed}'
    solve = f'"$PROGRAM" solve --storm {storm} --seed {seed}'
    for cores in [1, 3, 4] if blocks <= 1_000_000 else [4]:
        assert digest(f"{deal} > disk; cat disk", cores) == disk, (deal, cores)
        assert digest(f"{solve} disk", cores) == transcript, (solve, cores)
        assert digest(f"{deal} | {solve}", cores) == transcript, (solve, cores)
