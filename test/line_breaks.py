#!/usr/bin/env python3
"""Compares where the built program, $PROGRAM, breaks lines with a plain model of NOTES.md's rules."""
import csv
import io
import os
import random
import subprocess
from unicodedata import category, east_asian_width

NO_BREAKS = "\u00a0\u2007\u202f\u2011\u2060\ufeff"
ACCENT = "\u0301"
VISIBLE = 'aab7--–－山田。ー「("\u00a0\u2007\u202f\u2011'
INVISIBLE = "\u2060\ufeff\u200b" + ACCENT


def width(text):
    return sum(2 if east_asian_width(char) in "WF" else 1 for char in text if char not in INVISIBLE)


def is_letter(char):
    return category(char).startswith("L")


def may_break(word, char):
    """The word is all that has come since the last place where a line could break."""
    if char in INVISIBLE:
        return False
    if word.endswith("\u200b"):
        return True
    if char in NO_BREAKS or word.rstrip(ACCENT)[-1] in NO_BREAKS:
        return False
    has_letter_or_digit = any(is_letter(earlier) or earlier.isdecimal() for earlier in word)
    if category(word[-1]) == "Pd" and is_letter(char) and has_letter_or_digit:
        return True
    base = word.rstrip(INVISIBLE)[-1]
    strands_punctuation = category(base) in ("Ps", "Pi") or category(char) in ("Pe", "Pf", "Po", "Lm")
    return 2 in (width(base), width(char)) and not strands_punctuation


def words_of(text):
    """A word that follows a space begins with it."""
    words = []
    for run in text.split(" "):
        words.append(" " + run[0])
        for char in run[1:]:
            if may_break(words[-1], char):
                words.append("")
            words[-1] += char
    return words


def wrapped(text, column):
    lines = []
    for word in words_of(text):
        if lines and width(lines[-1] + word) <= column:
            lines[-1] += word
            continue
        lines.append("")
        for char in word.lstrip(" "):
            if width(lines[-1] + char) > column:
                lines.append("")
            lines[-1] += char
    return lines


def printed(texts, column):
    source = io.StringIO()
    csv.writer(source, quoting=csv.QUOTE_ALL).writerows([text] for text in ["h", *texts])
    command = [os.environ["PROGRAM"], f"--width={column + 4}", f"--min=h={column}"]
    run = subprocess.run(command, input=source.getvalue().encode(), capture_output=True, check=True)
    cells = []
    for line in run.stdout.decode().splitlines()[3:-1]:
        if line.startswith("|"):
            cells.append([])
        cells[-1].append(line[2:-1].rstrip(" "))
    return cells


def random_run(rng):
    return rng.choice(VISIBLE) + "".join(rng.choices(VISIBLE + INVISIBLE, k=rng.randint(0, 12)))


for column in range(2, 14):
    rng = random.Random(column)
    texts = [" ".join(random_run(rng) for _ in range(rng.randint(1, 3))) for _ in range(2000)]
    for text, lines in zip(texts, printed(texts, column), strict=True):
        assert lines == wrapped(text, column), ascii((text, column, lines))
