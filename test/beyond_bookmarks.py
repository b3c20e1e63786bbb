#!/usr/bin/env python3
"""Tries the built program on a file that has more cells' places than there are bookmarks.

Each field takes a place for each byte of its file, so one wide file is enough to run out.
"""
import os
import subprocess

PLACES = 2**35 - 2**32
WIDTH, ROWS = 2000, 10_000


def long_id(number):
    return f"c386-4bc4-8d61-3e30d8f16adf-{number:06}"


header = ",".join(f"c{field}" for field in range(WIDTH)) + "\n"
size = len(header) + ROWS * (WIDTH + 3 * len(long_id(0)))

# The first field has bookmarks, the middle one has them for its early rows, and the last has none.
middle, places_left = divmod(PLACES, size)
assert 0 < middle < WIDTH - 1 and size // 10 < places_left < size - size // 10
first_ids = {0: 0, middle: 4, WIDTH - 1: 8}

with open("wide", "w") as file:
    file.write(header)
    for row in range(ROWS):
        cells = [""] * WIDTH
        for field, first in first_ids.items():
            cells[field] = long_id(first + row)
        file.write(",".join(cells) + "\n")
assert os.path.getsize("wide") == size


def link_text(source, target):
    ids = {field: set(range(first, first + ROWS)) for field, first in first_ids.items()}
    missing = sorted(ids[source] - ids[target])
    found = ROWS - len(missing)
    shown = ", ".join(f'"{long_id(number)}"' for number in missing[:3])
    return (
        f"wide:c{source} -> wide:c{target}\n"
        f"  values found: {found:,} of {ROWS:,} ({1000 * found // ROWS / 10}%),"
        f" among the target's {ROWS:,}\n"
        f"  not found: {shown}, and {len(missing) - 3} more"
    )


report = subprocess.run([os.environ["PROGRAM"], "wide"], check=True, capture_output=True, text=True)
printed = [block.strip() for block in report.stdout.split("\n\n") if " -> " in block]
expected = [link_text(a, b) for a in first_ids for b in first_ids if a != b]
assert sorted(printed) == sorted(expected), printed
assert report.stderr == "", report.stderr
