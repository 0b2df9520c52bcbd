#!/usr/bin/env python3
"""Times --any-order in the built program, $PROGRAM, on its largest disks, and replays its moves."""
import random

from harness import check_solution, run_within


def pieces(sizes):
    return [f"{letter}{k + 1}" for letter, size in zip("ABCDEFGH", sizes) for k in range(size)]


def check(disk, max_seconds):
    output = run_within(max_seconds, "solve", "--any-order", "--storm", "100", given=" ".join(disk))
    first, *lines = output.splitlines()
    order = first.split()[1:]
    goal = sorted(disk, key=lambda word: (order.index(word[0]), len(word), word))
    check_solution(disk, goal, lines)


# 36 blocks are as many as a level has, and a key in the game makes one search at most.
for sizes, max_seconds in [([12] * 7 + [15], 2), ([4] * 7 + [7], 0.2)]:
    packed = pieces(sizes) + ["."]
    check(packed[::-1], max_seconds)
    for seed in range(3):
        check(random.Random(seed).sample(packed, len(packed)), max_seconds)

    # The files are whole, but where no order puts them, so the search can drop few orders early.
    check(packed[-2:] + packed[:-2], max_seconds)
    check(packed[-2:] + packed[: -sizes[-1] - 1] + packed[-3 : -sizes[-1] - 2 : -1], max_seconds)

# Wherever the long file goes, it has many cycles of its own.
for sizes, max_seconds in [([1] * 7 + [92], 2), ([2] * 7 + [21], 0.2)]:
    check((pieces(sizes) + ["."])[::-1], max_seconds)
