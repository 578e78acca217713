#!/usr/bin/env python3
"""Compares the number columns that the built program, $PROGRAM, prints with a plain model's."""
import random
import re
import sys
from unicodedata import category, east_asian_width

from program import rows_in, run

BREAKS = "\n\r\u2028"
ACCENT = "\u0301"
DIGITS = [*"0123456789７٣𝟜"]
PUNCTUATION = [*"....,,,,．，'’ \t\u00a0\u202f"]
EXPONENTS = ["e", "E", "e+", "e-", "E-", "e+-", "e−", "ｅ"]
SIGNS = [*"-+E($¥°±円k²  \u200b\u2007\x07", ACCENT, "e" + ACCENT]
BLANKS = ["", "", "", "", " ", "\t ", "\n", " \r\n ", "\u2028"]


def number_in(text, decimal):
    """Returns the text up to the end of the whole part, and the rest of it."""
    mark, other = ("[.．]", ",，") if decimal == "point" else ("[,，]", ".．")
    text = re.sub(f"^[ \t]*(?!{ACCENT})", "", text)
    text = re.sub(f"[ \t]*(\r\n|[{BREAKS}])?[ \t]*\\Z", "", text, count=1)
    affix = f"[^\\d{BREAKS}]{{0,5}}"
    whole = f"(?<!{mark})\\d(?:[{other}'’ \t\u00a0\u202f]?\\d)*"
    ending = f"(?:[eE][+-]?\\d+)?{affix}"
    with_whole = re.fullmatch(f"({affix}{whole})((?:{mark}\\d+)?{ending})", text)
    match = with_whole or re.fullmatch(f"({affix})({mark}\\d+{ending})", text)
    return match and match.groups()


def shown(text):
    text = re.sub(f"(^\u200b*|\x07\u200b*|(?<=[ \t])\u200b+){ACCENT}", f"\\1◌{ACCENT}", text)
    return text.replace("\t", " ").replace("\x07", "\\x07")


def width(text, policy):
    widths = {"W": 2, "F": 2, "A": 2 if policy == "wide" else 1}
    return sum(widths.get(east_asian_width(char), 1) for char in text if category(char) not in ("Mn", "Cf"))


def check_column(texts, decimal, policy, is_named, spare, cap=None):
    """The column is beside a more important one, on a screen that has `spare` cells to spare for it."""
    numbers = [None] + [number_in(text, decimal) for text in texts[1:]]
    others = [row for row in range(1, len(texts)) if not numbers[row] and texts[row].strip(" \t" + BREAKS)]
    heads = {row: width(shown(number[0]), policy) for row, number in enumerate(numbers) if number}
    tails = {row: width(shown("".join(numbers[row])), policy) - heads[row] for row in heads}
    tail = max(tails.values(), default=0)

    # No cluster here is wider than the minimum that's asked for.
    minimum = max(4, max(heads.values(), default=0) + tail)
    screen = 8 + minimum + spare
    rows = [["x", text] for text in texts]
    options = [f"--width={screen}", f"--min={texts[0]}=4", f"--decimal={decimal}", f"--ambiguous={policy}"]
    if cap:
        options.append(f"--max={texts[0]}={cap}")
    table, notes = run(rows, [*options, f"--number={texts[0]}" if is_named else "--find-numbers"])
    if not is_named and len(heads) <= len(others):
        assert (table, notes) == run(rows, options), ascii(texts)
        return

    printed = [[[piece[1:-1] for piece in pieces] for pieces in lines] for lines in rows_in(table)]
    if spare < 0:
        assert notes == [f'lineup: dropped column 2 "{texts[0]}" to fit the screen'], ascii((texts, notes))
        assert printed == [[["x"]]] * len(texts)
        return

    column = width(printed[0][0][1], policy)
    assert not cap or column <= max(cap, minimum), (column, cap, minimum)
    for row, (number, lines) in enumerate(zip(numbers, printed, strict=True)):
        lines = [cells[1] for cells in lines]
        if number:
            expected = " " * (column - tail - heads[row]) + shown("".join(number)) + " " * (tail - tails[row])
            assert lines == [expected], ascii((texts[row], lines, expected))
        else:
            assert all(line == " " * column or not line.endswith(" ") for line in lines), ascii(lines)

    note = f'lineup: column 2 "{texts[0]}" has cells that aren\'t numbers, first in row '
    assert [line for line in notes if "aren't numbers" in line] == [f"{note}{row}" for row in others[:1]]


def random_cell(rng):
    def some(choices, most):
        return "".join(rng.choices(choices, k=rng.randint(0, rng.choice([1, most]))))

    def link():
        return some(PUNCTUATION, 1) + (rng.choice(EXPONENTS) if rng.random() < 0.2 else "")

    digits = "".join(some(DIGITS, 4) + rng.choice(DIGITS) + link() for _ in range(rng.randint(0, 3)))
    signs = SIGNS + PUNCTUATION
    return some(BLANKS, 2) + some(signs, 7) + digits + some(signs, 7) + some(BLANKS, 3)


def check_random_columns():
    for seed in range(200):
        rng = random.Random(seed)
        cells = [random_cell(rng) for _ in range(rng.choice([0, 1, 2, 4, 8, 1000]))]
        decimal, policy = rng.choice(["point", "comma"]), rng.choice(["narrow", "wide"])
        heading = rng.choice(["n", "2026", "net amount"])
        is_named, spare = rng.random() < 0.5, rng.choice([-1, 0, 0, 1, 30])
        check_column([heading, *cells], decimal, policy, is_named, spare)
        if seed % 2:
            check_column([heading, *cells], decimal, policy, is_named, rng.choice([-1, 0, 30]), rng.randint(4, 15))


def check_every_numeral():
    numerals = [chr(code) for code in range(sys.maxunicode + 1) if category(chr(code)).startswith("N")]
    check_column(["n", "1.5", *numerals], "point", "wide", True, 0)


check_random_columns()
check_every_numeral()
