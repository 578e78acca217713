#!/usr/bin/env python3
"""Checks that the time that the built program, $PROGRAM, takes goes by how much text it's given.

It shouldn't matter much how that's divided into cells, or how wide the screen is. Each table is
compared with the same text in short cells, in processor time, so a slow or busy machine will do.
"""
import os
import random
import resource
import subprocess

TOTAL_LENGTH = 2_000_000
MAX_RATIO = 5

rng = random.Random(0)
TEXTS = {
    "words": "".join(rng.choices(["a ", "of ", "table ", "multilingual "], k=TOTAL_LENGTH)),
    "one word": "x" * TOTAL_LENGTH,
    "Japanese": "".join(rng.choices("山田の会議。", k=TOTAL_LENGTH)),
    "paragraphs": "".join(rng.choices(["table ", "of ", "\n"], weights=[500, 500, 1], k=TOTAL_LENGTH)),
}


def seconds_for(text, cell_length, width):
    cells = [f'"{text[at : at + cell_length]}"' for at in range(0, TOTAL_LENGTH, cell_length)]
    rows = "".join(f"{left},{right}\n" for left, right in zip(cells[::2], cells[1::2]))
    before = resource.getrusage(resource.RUSAGE_CHILDREN).ru_utime
    command = [os.environ["PROGRAM"], f"--width={width}"]
    subprocess.run(command, input=rows.encode(), stdout=subprocess.DEVNULL, check=True)
    return resource.getrusage(resource.RUSAGE_CHILDREN).ru_utime - before


for name, text in TEXTS.items():
    usual = seconds_for(text, 20, 40)
    for cell_length in [1000, 50_000, 1_000_000]:
        for width in [80, 300, 65_535]:
            ratio = seconds_for(text, cell_length, width) / usual
            assert ratio <= MAX_RATIO, f"{name}, in cells of {cell_length}, at a width of {width}: {ratio:.1f} times as long"
