"""Runs the built program, $PROGRAM, for the scripts beside this file."""
import csv
import io
import os
import subprocess


def run(rows, options):
    """Gives it the rows as CSV. Returns the lines of the table, and those of the notes."""
    source = io.StringIO()
    csv.writer(source, quoting=csv.QUOTE_ALL).writerows(rows)
    command = [os.environ["PROGRAM"], *options]
    result = subprocess.run(command, input=source.getvalue().encode(), capture_output=True, check=True)
    return lines_of(result.stdout), lines_of(result.stderr)


def lines_of(output):
    """Only LF ends a line, so any other line break that was printed is left for the checks to find."""
    *lines, unfinished = output.decode().split("\n")
    assert not unfinished, ascii(unfinished)
    return lines


def rows_in(table):
    """Returns each row's lines, as the pieces between their borders. No cell may have | or : in it."""
    rows = []
    for line in table:
        if line.startswith("|"):
            rows.append([])
        if not line.startswith("+"):
            rows[-1].append(line.split(line[0])[1:-1])
    return rows
