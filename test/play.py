#!/usr/bin/env python3
"""Plays a level of the built program, $PROGRAM, on a pseudo-terminal, with the solver's moves."""
import fcntl
import os
import pty
import signal
import struct
import subprocess
import termios

PROGRAM = os.environ["PROGRAM"]
LEVEL = ["--seed", "7", "--level", "4"]
signal.alarm(50)  # If the screen never shows what's expected, fail instead of hanging.

disk = subprocess.check_output([PROGRAM, "deal", *LEVEL])
*moves, _ = subprocess.check_output([PROGRAM, "solve"], input=disk).splitlines()

keyboard, terminal = pty.openpty()
fcntl.ioctl(terminal, termios.TIOCSWINSZ, struct.pack("4H", 24, 80, 0, 0))
game = subprocess.Popen([PROGRAM, "play", *LEVEL], stdin=terminal, stdout=terminal)
os.close(terminal)


def wait_for(text):
    screen = b""
    while text.encode() not in screen:
        screen += os.read(keyboard, 4096)


try:
    wait_for("Cloudburst")

    # The extra Enters retry a move that was struck. After one that wasn't, they fall on the free
    # block, and do nothing. A1 is already home, so moving it is a slip that has to be taken back.
    os.write(keyboard, b"1" + b"\r" * 8 + b"u")
    for move in moves:
        os.write(keyboard, move.split()[1] + b"\r" * 8)

    wait_for("★★★")
    os.write(keyboard, b"q")
    wait_for("defrag play --seed 7 --level 4")
    assert game.wait() == 0
finally:
    game.kill()
