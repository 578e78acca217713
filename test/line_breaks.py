#!/usr/bin/env python3
"""Compares where the built program, $PROGRAM, breaks lines with a plain model of the rules."""
import random
import re
import sys
from unicodedata import category, combining, east_asian_width

from program import rows_in, run

NO_BREAKS = "\u00a0\u2007\u202f\u2011\u2060\ufeff"
QUOTES = "\"'"
MARKS = "\u0301\u0e48\u0ccd"
VISIBLE = '\x07aab7--–－山田。ー「」(“@"\'\u00a0\u2007\u202f\u2011'
INVISIBLE = "\u2060\ufeff\u200b" + MARKS
SYLLABLE_PARTS = "เໄกລาະನ"

CHARS = [chr(code) for code in range(sys.maxunicode + 1)]
VIRAMAS = [char for char in CHARS if combining(char) == 9]
CONSONANTS = "".join(char for char in re.findall("[ก-ฮກ-ຮໜ-ໟ]", "".join(CHARS)) if category(char) == "Lo")
LEADING_VOWELS = "เแโใไເແໂໃໄ"
FOLLOWING_VOWELS = "ะาำະາຳ"


def shown(text):
    """A mark that's on an escape is given a base of its own."""
    return re.sub(f"(\x07[\u2060\ufeff\u200b]*)(?=[{MARKS}])", r"\1◌", text)


def width(text):
    escaped = text.replace("\x07", r"\x07")
    return sum(2 if east_asian_width(char) in "WF" else 1 for char in escaped if char not in INVISIBLE)


def is_letter(char):
    return category(char).startswith("L")


def is_attached(before, char):
    return (
        char in INVISIBLE
        or before[-1] in LEADING_VOWELS and char in CONSONANTS
        or before.rstrip(MARKS)[-1] in CONSONANTS and char in FOLLOWING_VOWELS
        or combining(before[-1]) == 9 and is_letter(char)
    )


def clusters_of(word):
    clusters = []
    for char in word:
        if not (clusters and is_attached(clusters[-1], char)):
            clusters.append("")
        clusters[-1] += char
    return clusters


def is_all_punctuation(text):
    return all(category(char).startswith("P") for char in text if char not in INVISIBLE)


def may_break(word, before, after):
    """Before and after reach to the nearest spaces. The word is all since the last place to break."""
    char = after[0]
    if is_attached(word, char):
        return False
    if word.endswith("\u200b"):
        return True
    if char in NO_BREAKS or word.rstrip(MARKS)[-1] in NO_BREAKS:
        return False
    has_letter_or_digit = any(is_letter(earlier) or earlier.isdecimal() for earlier in word)
    if category(word[-1]) == "Pd" and is_letter(char) and has_letter_or_digit:
        return True
    base = word.rstrip(INVISIBLE)[-1]
    strands_punctuation = (
        category(base) in ("Ps", "Pi")
        or category(char) in ("Pe", "Pf", "Po", "Lm")
        or is_all_punctuation(before)
        or is_all_punctuation(after)
        or word.rstrip(MARKS)[-1] in QUOTES
        or char in QUOTES
    )
    return 2 in (width(base), width(char)) and not strands_punctuation


def words_of(text):
    """A word that follows a space begins with it."""
    words = []
    for chunk in text.split(" "):
        words.append(" " + chunk[0])
        for at in range(1, len(chunk)):
            if may_break(words[-1], chunk[:at], chunk[at:]):
                words.append("")
            words[-1] += chunk[at]
    return words


def wrapped(text, column):
    lines = []
    for word in words_of(text):
        if lines and width(lines[-1] + word) <= column:
            lines[-1] += word
            continue
        lines.append("")
        for cluster in clusters_of(word.lstrip(" ")):
            if width(lines[-1] + cluster) > column:
                lines.append("")
            lines[-1] += cluster
    return lines


def printed_cells(texts, column):
    table, _ = run([[text] for text in ["h", *texts]], [f"--min=h={column}", f"--max=h={column}"])
    return [[piece[1:].rstrip(" ") for [piece] in lines] for lines in rows_in(table)[1:]]


def random_text(rng):
    visible = rng.choice([VISIBLE, VISIBLE + SYLLABLE_PARTS * 3])
    return " ".join(
        rng.choice(visible) + "".join(rng.choices(visible + INVISIBLE, k=rng.randint(0, 12)))
        for _ in range(rng.randint(1, 3))
    )


def check_random_texts():
    for column in range(2, 14):
        rng = random.Random(column)
        texts = [random_text(rng) for _ in range(4000)]

        # A wider cluster would raise the column's width.
        texts = [text for text in texts if max(map(width, clusters_of(shown(text)))) <= column]
        for text, lines in zip(texts, printed_cells(texts, column), strict=True):
            expected = [line.replace("\x07", r"\x07") for line in wrapped(shown(text), column)]
            assert lines == expected, ascii((text, column, lines))


def check_every_syllable():
    """Each raises a cap of 1 to its own width, so that it fills a line."""
    with_leading = [vowel + consonant for vowel in LEADING_VOWELS for consonant in CONSONANTS]
    with_following = [f"{consonant}\u0e48{vowel}" for vowel in FOLLOWING_VOWELS for consonant in CONSONANTS]
    for syllables in [with_leading, with_following, *([f"ನ{virama}ನ"] for virama in VIRAMAS)]:
        cells = printed_cells([f"x{syllable}x" for syllable in syllables], 1)
        assert cells == [["x", syllable, "x"] for syllable in syllables], ascii(cells[0])


check_random_texts()
check_every_syllable()
