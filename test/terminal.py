#!/usr/bin/env python3
"""Checks that the built program, $PROGRAM, takes its width from the terminal that it prints to."""
import os
import subprocess
import termios


def first_line(terminal_width, *options):
    screen, terminal = os.openpty()
    termios.tcsetwinsize(terminal, (24, terminal_width))
    subprocess.run([os.environ["PROGRAM"], *options], input=b"x" * 228, stdout=terminal, check=True)
    with open(screen, "rb") as output:
        line = output.readline().rstrip()
    os.close(terminal)
    return line


assert len(first_line(42)) == 42
assert len(first_line(42, "--width", "61")) == 61

# A serial console may report a width of 0.
assert len(first_line(0)) == 80
