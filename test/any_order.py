#!/usr/bin/env python3
"""Times --any-order in the built program, $PROGRAM, on its largest disks, and replays its moves."""
import os
import random
import resource
import subprocess


def cpu_time():
    """A busy machine hardly changes this."""
    usage = resource.getrusage(resource.RUSAGE_CHILDREN)
    return usage.ru_utime + usage.ru_stime


def pieces(sizes):
    return [f"{letter}{k + 1}" for letter, size in zip("ABCDEFGH", sizes) for k in range(size)]


def check(disk, max_seconds):
    before = cpu_time()
    command = [os.environ["PROGRAM"], "solve", "--any-order", "--storm", "100"]
    first, *lines, summary = subprocess.check_output(
        command, input=" ".join(disk), text=True
    ).splitlines()
    seconds = cpu_time() - before
    print(f"{len(disk)} blocks: {seconds:.3f} s")
    assert seconds < max_seconds

    order = first.split()[1:]
    goal = sorted(disk, key=lambda word: (order.index(word[0]), len(word), word))
    moves = [line.split() for line in lines if not line.startswith("!")]
    for piece, source, _, target in moves:
        source, target = int(source) - 1, int(target) - 1
        assert disk[source] == piece and disk[target] == "."
        disk[source], disk[target] = ".", piece

    assert disk == goal
    assert summary.startswith(f"Sorted in {len(moves)} moves (par {len(moves)})"), summary


# 36 blocks are as many as a level has, and a key in the game makes one search at most.
for sizes, max_seconds in [([12] * 7 + [15], 2), ([4] * 7 + [7], 0.2)]:
    packed = pieces(sizes) + ["."]
    check(packed[::-1], max_seconds)
    for seed in range(3):
        check(random.Random(seed).sample(packed, len(packed)), max_seconds)

    # The files are whole, but where no order puts them, so the search can drop few orders early.
    check(packed[-2:] + packed[:-2], max_seconds)
    check(packed[-2:] + packed[: -sizes[-1] - 1] + packed[-3 : -sizes[-1] - 2 : -1], max_seconds)

# Wherever the long file goes, it has many cycles of its own.
for sizes, max_seconds in [([1] * 7 + [92], 2), ([2] * 7 + [21], 0.2)]:
    check((pieces(sizes) + ["."])[::-1], max_seconds)
