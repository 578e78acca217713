#!/usr/bin/env python3
"""Checks that the built program, $PROGRAM, takes its width from a terminal, and ends with its notes there."""
import os
import subprocess
import termios


def first_line(terminal_width, *options):
    screen, terminal = os.openpty()
    termios.tcsetwinsize(terminal, (24, terminal_width))
    subprocess.run([os.environ["PROGRAM"], *options], input=b"x" * 228, stdout=terminal, check=True)
    with open(screen, "rb") as output:
        line = output.readline().rstrip()
    os.close(terminal)
    return line


def first_characters(rows, line_count):
    screen, terminal = os.openpty()
    subprocess.run([os.environ["PROGRAM"]], input=rows.encode(), stdout=terminal, stderr=terminal, check=True)
    with open(screen, "rb") as output:
        characters = b"".join(output.readline()[:1] for _ in range(line_count))
    os.close(terminal)
    return characters


assert len(first_line(42)) == 42
assert len(first_line(42, "--width", "61")) == 61

# A serial console may report a width of 0.
assert len(first_line(0)) == 80

# The note, which starts with "lineup", comes below the table.
assert first_characters("é", 4) == b"+|+l"
