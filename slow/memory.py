#!/usr/bin/env python3
"""Measures the built program's peak memory on four cores, against what README.md promises.

Run it by hand, as `PROGRAM=tmp/main slow/memory.py`. It writes its piles in a temporary folder.
"""
import os
import subprocess
import sys
import tempfile

PROGRAM = os.path.abspath(os.environ["PROGRAM"])
MB = 2**20
ALLOWED_OVER = 100 * MB
failures = 0


def run(folder, *options):
    """Returns the report, and the peak in bytes."""
    with tempfile.NamedTemporaryFile("r") as peak:
        command = ["/usr/bin/time", "-f", "%M", "-o", peak.name, PROGRAM, folder, *options]
        environment = {**os.environ, "STET_CORES": "4"}
        finished = subprocess.run(command, env=environment, check=True, capture_output=True)
        return finished.stdout, 1024 * int(peak.read())


def check(title, files, limits, *options):
    """Each file is given as its values, and each limit is in megabytes."""
    global failures
    with tempfile.TemporaryDirectory() as folder:
        for number, values in enumerate(files):
            with open(f"{folder}/{number:03}.csv", "w") as file:
                file.write("t\n")
                file.writelines(f"{value}\n" for value in values)
        whole, _ = run(folder, *options)
        for limit in limits:
            report, peak = run(folder, *options, "--memory", f"{limit}M")
            is_good = report == whole and peak <= limit * MB + ALLOWED_OVER + len(report)
            failures += not is_good
            print(f"{'ok' if is_good else 'FAILED'}: {title}, {limit}M: {peak // MB} MB", flush=True)


def versions(count, shared, own, size):
    """Versions of a list, each with some values of its own."""
    for file in range(count):
        first = shared + own * file
        yield (f"P{n}" + "x" * size for n in [*range(shared), *range(first, first + own)])


def copies(count, rows, size):
    """Copies of a list, each with five rows fewer than the one before."""
    for file in range(count):
        yield (f"T{n:0{size - 1}}" for n in range(1, rows - 5 * file + 1))


check("two lists of 200 bytes", copies(2, 5_000_000, 200), [250, 500])
check("two lists of 30 bytes", copies(2, 20_000_000, 30), [500])
check("three lists of 60 bytes", copies(3, 8_000_000, 60), [500])
check("two lists of 140 KB", copies(2, 7000, 140_000), [250])
check("two lists of 270 KB", copies(2, 4000, 270_000), [250])
check("two lists of 1 MB", copies(2, 700, 1_100_000), [250])
ids = [(f"T{n:029}" for n in range(rows)) for rows in [45_000_000, 500_000]]
check("long values that are nearly all mismatches", ids, [500], "--min-match", "1")
check("100 versions of 60 long values", versions(100, 57, 3, 30_000), [20])
check("600 versions of 60 long values", versions(600, 57, 3, 3000), [20])
check("250 versions of 3,150 long values", versions(250, 3000, 150, 170), [2, 20])
sys.exit(failures > 0)
