#!/usr/bin/env python3
"""Solves disks of a million blocks with the built program, and replays the moves that it prints."""
import os
import subprocess

from harness import check_solution, run_within

BLOCKS = 1_000_000
MAX_SECONDS = 2


def par_of(disk, goal):
    """One move for each misplaced piece, and one for each cycle without the free block."""
    home = {word: block for block, word in enumerate(goal)}
    left = {block for block, word in enumerate(disk) if word != goal[block]}
    par = len(left) - (len(disk) - 1 in left)
    for start in sorted(left):
        if start in left:
            block, has_free_block = start, False
            while block in left:
                left.remove(block)
                has_free_block |= disk[block] == "."
                block = home[disk[block]]

            par += not has_free_block

    return par


def check_repeats(disk):
    """A piece is refused wherever its second block is, before any move is printed."""
    for block in [0, len(disk) // 2, len(disk) - 257]:
        # Repeating a piece of the same file leaves each file its size.
        piece = next(word for word in disk if word[0] == disk[block][0] and word != disk[block])
        text = " ".join([*disk[:block], piece, *disk[block + 1 :]])
        done = subprocess.run(
            [os.environ["PROGRAM"], "solve"], input=text, capture_output=True, text=True
        )
        refusal = (1, "", f"defrag: {piece} is in two blocks\n")
        assert (done.returncode, done.stdout, done.stderr) == refusal, done.stderr


def check(disk, storm, par=None):
    assert len(disk) == BLOCKS
    check_repeats(disk)
    output = run_within(MAX_SECONDS, "solve", "--storm", str(storm), given=" ".join(disk))
    goal = sorted((word for word in disk if word != "."), key=lambda w: (w[0], int(w[1:]))) + ["."]
    assert par in (None, fewest := par_of(disk, goal))
    assert check_solution(disk, goal, output.splitlines()) == fewest


check(run_within(MAX_SECONDS, "deal", "--blocks", str(BLOCKS)).split(), storm=30)

# Swapped pairs make the most cycles, so a solver that searched afresh for each would take hours.
pairs = BLOCKS // 2 - 1
swapped = [f"A{(piece ^ 1) + 1}" for piece in range(2 * pairs)] + [f"A{BLOCKS - 1}", "."]
check(swapped, storm=0, par=3 * pairs)
