#!/usr/bin/env python3
"""Pipes endless texts into the built program, $PROGRAM, which has to refuse them as they come."""
import os
import subprocess

# The program keeps four bytes for a word, so by here it holds 20 MB of them at most.
MAX_BYTES = 10_000_000

for line, message in [
    (b".\n", "a disk needs one free block, but block 2 is a second dot"),
    (b"A1\n", "A1 is in two blocks"),
]:
    for options in [[], ["--any-order"]]:
        with subprocess.Popen(
            [os.environ["PROGRAM"], "solve", *options],
            bufsize=0,
            stdin=subprocess.PIPE,
            stdout=subprocess.PIPE,
            stderr=subprocess.PIPE,
        ) as solve:
            try:
                for _ in range(MAX_BYTES // (1000 * len(line))):
                    solve.stdin.write(1000 * line)

                raise AssertionError(f"it was still reading {line} after {MAX_BYTES:,} bytes")
            except BrokenPipeError:
                answer = (solve.stdout.read(), solve.stderr.read().decode(), solve.wait())
                assert answer == (b"", f"defrag: {message}\n", 1), answer
