#!/usr/bin/env python3
"""Measures what the built program, $PROGRAM, prints, by README.md's policy and none of its code."""
import functools
import random
import sys
import unicodedata

from program import rows_in, run

DRAWN_FORMATS = "\u00ad\u0600\u0601\u0602\u0603\u0604\u0605\u06dd\u070f\u0890\u0891\u08e2\U000110bd\U000110cd"
BIDI_CONTROLS = "\u202a\u202b\u202c\u202d\u202e\u2066\u2067\u2068\u2069"
BLANKS = " \t\r\n\u2028\u2029"
EMOJI_PARTS = ("REGIONAL INDICATOR SYMBOL", "EMOJI MODIFIER")
FRAGMENTS = [*"a é山。「-\u0301\u3099\u093e\n\r\t\0\x1b\x9b\u202e\u200b\u200d\ufe0f\u0600\u1112\u1161👍🏽🇯א", "table "]
NOTED_CATEGORIES = {
    "Mc": "spacing marks",
    "Cf": "format characters",
    "Co": "private-use characters were counted as {policy}",
    "Cn": f"characters that aren't in Unicode {unicodedata.unidata_version}",
}


def is_trailing_jamo(char):
    return "\u1160" <= char <= "\u11ff" or "\ud7b0" <= char <= "\ud7ff"


@functools.cache
def char_width(char, policy):
    if unicodedata.category(char) in ("Mn", "Me", "Cf") and char not in DRAWN_FORMATS:
        return 0
    if is_trailing_jamo(char):
        return 0
    return {"W": 2, "F": 2, "A": 2 if policy == "wide" else 1}.get(unicodedata.east_asian_width(char), 1)


def is_mark(char):
    return unicodedata.category(char).startswith("M")


def escaped(char):
    if char in BIDI_CONTROLS:
        return f"\\u{ord(char):04x}"
    return f"\\x{ord(char):02x}" if unicodedata.category(char) == "Cc" else char


def without_blanks(text):
    """Also leaves out the dotted circle, which the program adds as a base."""
    return "".join(char for char in text if char not in BLANKS + "◌")


def doubt(char, policy):
    """Returns the words that the character's note has to start with, if it has to have one."""
    category = unicodedata.category(char)
    if char in BLANKS:
        return None
    if escaped(char) != char:
        return "control characters"
    if char in "\ufe0e\ufe0f\u20e3" or unicodedata.name(char, "").startswith(EMOJI_PARTS):
        return "emoji sequences"
    if is_trailing_jamo(char):
        return "Korean vowels"
    if category in ("Mn", "Me"):
        return None
    if category in NOTED_CATEGORIES:
        return NOTED_CATEGORIES[category].format(policy=policy)
    if unicodedata.bidirectional(char) in ("R", "AL"):
        return "right-to-left text"
    if unicodedata.east_asian_width(char) == "A":
        return f"characters of ambiguous width were counted as {policy}"
    return None


def check_doubts(notes, rows, shown, policy):
    """A note counts its characters, so this fails if even one is left out."""
    places, codes = {}, {}
    for number, row in enumerate(rows):
        for at in shown:
            place = f"{f'row {number}' if number else 'the heading'} of column {at + 1}"
            for char in dict.fromkeys(row[at]):
                if words := doubt(char, policy):
                    places.setdefault(words, place)
                    codes.setdefault(words, []).append(ord(char))

    for note, (words, place) in zip(notes, places.items(), strict=True):
        distinct = list(dict.fromkeys(codes[words]))
        examples = " ".join(f"U+{code:04X}" for code in distinct[:5])
        more = f" and {len(distinct) - 5} more" if len(distinct) > 5 else ""
        details = f': {examples}{more}, first in {place} "'
        assert note.startswith(f"lineup: {words}") and details in note, ascii((note, words, details))


def check_lines(table, notes, width, policy):
    widths = {sum(char_width(char, policy) for char in line) for line in table}
    assert len(widths) == 1 and max(widths) <= width, widths
    for char in set("".join(table + notes)):
        assert escaped(char) == char and char not in "\u2028\u2029", ascii(char)


def check_table(rows, width, policy, options=()):
    """Reads the cells back from the table, and returns each shown column's width."""
    table, notes = run(rows, [f"--width={width}", f"--ambiguous={policy}", *options])
    check_lines(table, notes, width, policy)
    shown = [at for at in range(len(rows[0])) if not any(f"dropped column {at + 1} " in note for note in notes)]
    dropped_count = len(rows[0]) - len(shown)
    check_doubts(notes[dropped_count:], rows, shown, policy)

    for row, lines in zip(rows, rows_in(table), strict=True):
        for at, *pieces in zip(shown, *lines, strict=True):
            assert not any(is_mark(piece[1]) for piece in pieces), ascii(pieces)
            expected = "".join(map(escaped, without_blanks(row[at])))
            assert without_blanks("".join(pieces)) == expected, ascii((row[at], pieces))
    return {at: len(dashes) - 2 for at, dashes in zip(shown, table[0].split("+")[1:-1], strict=True)}


def check_random_tables():
    for seed in range(200):
        rng = random.Random(seed)
        columns = rng.randint(1, 6)
        rows = [
            ["".join(rng.choices(FRAGMENTS, k=rng.randint(0, 25))) for _ in range(columns)]
            for _ in range(rng.randint(1, 5))
        ]
        check_table(rows, rng.randint(24, 100), rng.choice(["narrow", "wide"]))


def check_random_caps():
    """Where no character is wider than the least cap, every cap is kept to."""
    for seed in range(100):
        rng = random.Random(seed)
        fragments, least_cap = rng.choice([(FRAGMENTS, 1), ([*"a é山。-\n", "e\u0301", "table "], 2)])
        headings = [f"c{at}" for at in range(rng.randint(1, 6))]
        rows = [headings] + [
            ["".join(rng.choices(fragments, k=rng.randint(0, 25))) for _ in headings]
            for _ in range(rng.randint(1, 5))
        ]
        caps = {at: rng.randint(least_cap, rng.choice([3, 20])) for at in range(len(headings)) if rng.random() < 0.7}
        width, policy = rng.randint(24, 100), rng.choice(["narrow", "wide"])
        widths = check_table(rows, width, policy, [f"--max=c{at}={cap}" for at, cap in caps.items()])
        assert widths.keys() >= check_table(rows, width, policy).keys(), f"a cap dropped a column, with seed {seed}"
        if fragments is not FRAGMENTS:
            assert all(widths[at] <= cap for at, cap in caps.items() if at in widths), (seed, widths, caps)


def check_every_character():
    chars = [chr(code) for code in range(sys.maxunicode + 1) if not 0xD800 <= code <= 0xDFFF]
    chars = [char for char in chars if char not in "|:"]
    rows = [["x".join(chars[at : at + 32])] for at in range(0, len(chars), 32)]
    for policy in ["narrow", "wide"]:
        check_table(rows, 41, policy)


check_random_tables()
check_random_caps()
check_every_character()
