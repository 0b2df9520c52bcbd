#!/usr/bin/env python3
"""Solves disks of a million blocks with the built program, and replays the moves that it prints."""
import os
import resource
import subprocess

BLOCKS = 1_000_000
MAX_SECONDS = 2


def run(*arguments, given=""):
    """Times the program by its CPU time, which a busy machine hardly changes."""
    def used():
        usage = resource.getrusage(resource.RUSAGE_CHILDREN)
        return usage.ru_utime + usage.ru_stime

    before = used()
    done = subprocess.run(
        [os.environ["PROGRAM"], *arguments], input=given, capture_output=True, text=True, check=True
    )
    seconds = used() - before
    print(f"{' '.join(arguments)}: {seconds:.2f} s")
    assert seconds < MAX_SECONDS
    return done.stdout


def check(disk, storm, par=None):
    *lines, summary = run("solve", "--storm", str(storm), given=" ".join(disk)).splitlines()
    goal = sorted((word for word in disk if word != "."), key=lambda w: (w[0], int(w[1:]))) + ["."]
    moves = [line.split() for line in lines if not line.startswith("!")]
    for piece, source, _, target in moves:
        source, target = int(source) - 1, int(target) - 1
        assert disk[source] == piece and disk[target] == "."
        disk[source], disk[target] = ".", piece

    assert disk == goal
    assert par is None or len(moves) == par
    assert summary.startswith(f"Sorted in {len(moves):,} moves (par {len(moves):,})"), summary
    assert summary.endswith(f"whole: {BLOCKS - 1:,} of {BLOCKS - 1:,}."), summary


check(run("deal", "--blocks", str(BLOCKS)).split(), storm=30)

# Swapped pairs make the most cycles, so a solver that searched afresh for each would take hours.
pairs = BLOCKS // 2 - 1
swapped = [f"A{(piece ^ 1) + 1}" for piece in range(2 * pairs)] + [f"A{BLOCKS - 1}", "."]
check(swapped, storm=0, par=3 * pairs)
