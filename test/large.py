#!/usr/bin/env python3
"""Compares the built program, on all of its cores, with Python's csv module and sets.

The pile has 37 files and over 200 fields, in mixed separators and encodings. It's read as it is,
then with most of its files in tables, and last with two more files whose numbers are to be matched.
"""
import csv
import os
import random
import re
import subprocess

rng = random.Random(1)
columns = {}


def save(name, header, rows, separator, encoding):
    with open(name, "w", newline="", encoding=encoding) as file:
        csv.writer(file, delimiter=separator).writerows([header] + rows)
    for heading, cells in zip(header, zip(*rows)):
        columns[f"{name}:{heading}"] = [cell.strip() for cell in cells if cell.strip()]


def supplier(n):
    return [f"PEÑ{n:06}AB1", f'CONSTRUCTORA "EL SOL" {n},\nSA DE CV', f"{7 * n:07}"]


def payment(file, row):
    rfc, name, code = supplier(rng.randrange(20_400))
    blank = rng.choice(["", " ", "\xa0"])
    return [
        f"F{file}-{row}",
        blank if row % 9 == 0 else rfc,
        name,
        code.lstrip("0") if file % 2 else code,
        str(rng.randrange(1, 13)),
        f"{rng.randrange(10**6)}.50",
        # Each id is in two files, but for a few that are in only one.
        f"{file // 2:08}-c386-4bc4-8d61-{row if row % 50 else 10**6 * file + row:012}",
    ]


def expected_links(columns):
    sets = {label: set(values) for label, values in columns.items()}
    targets = [label for label in sets if len(sets[label]) == len(columns[label])]
    for source, values in sets.items():
        for target in targets:
            found = len(values & sets[target])
            if source != target and 100 * found >= 95 * len(values):
                yield link_text(source, target, values, sets[target])


def link_text(source, target, values, target_values):
    missing = sorted(values - target_values)
    found = len(values) - len(missing)
    share = f"{found:,} of {len(values):,} ({1000 * found // len(values) / 10}%)"
    text = f"{source} -> {target}\n  values found: {share}, among the target's {len(target_values):,}"
    shown = ['"%s"' % value.replace('"', '""').replace("\n", "\ufffd") for value in missing[:3]]
    if len(missing) > 3:
        shown.append(f"and {len(missing) - 3:,} more")
    return text + ("\n  not found: " + ", ".join(shown) if missing else "")


def run(*options):
    command = [os.environ["PROGRAM"], "pile", *options]
    return subprocess.run(command, check=True, capture_output=True, encoding="utf-8")


os.mkdir("pile")
save("pile/padron.csv", ["rfc", "nombre", "clave"], [supplier(n) for n in range(20_000)], ",", "utf-8-sig")
for file in range(36):
    save(
        f"pile/pagos{file:02}.csv",
        ["folio", "rfc", "razón", "clave", "mes", "monto", "id"],
        [payment(file, row) for row in range(5000)],
        ",;\t|"[file % 4],
        "cp1252" if file % 3 == 0 else "utf-8",
    )


def check(columns, link_count, *options):
    whole, split = run(*options), run(*options, "--memory", "3M")
    printed = [block.strip() for block in whole.stdout.split("\n\n") if " -> " in block]
    assert len(printed) == link_count, len(printed)
    assert sorted(printed) == sorted(expected_links(columns))
    assert whole.stderr == "", whole.stderr
    assert "the work was split" in split.stderr, split.stderr
    assert split.stdout == whole.stdout


check(columns, 126)

# The even files are one table, and the odd ones another, so each table has an id only once. The
# last two files stay apart.
options, pasted = ["--rename", "odd:razón=nombre"], {}
tables = {f"pile/pagos{file:02}.csv": "odd" if file % 2 else "even" for file in range(34)}
for name, table in tables.items():
    options += ["--table", f"{table}={name}"]
for label, values in columns.items():
    name, heading = label.split(":")
    label = f"{tables.get(name, name)}:{heading}".replace("odd:razón", "odd:nombre")
    pasted.setdefault(label, []).extend(values)
check(pasted, 14, *options)


def exported(n):
    number = f"{'0' * (n % 7 == 0)}{n}1{'0' * (n % 31)}{'' if n % 3 else '.05'}"
    zeros = "0" * rng.choice([0, 1, 2, 30])
    return rng.choice(["", "", " "]) + number + ("." if zeros and "." not in number else "") + zeros


def shortest(value):
    return value.rstrip("0").rstrip(".") if re.fullmatch(r"[0-9]+\.[0-9]+", value) else value


save("pile/cuentas.csv", ["cuenta"], [[exported(n)] for n in range(50_000)], ",", "utf-8")
charges = [[exported(rng.randrange(51_000)), f"-{exported(row)}"] for row in range(100_000)]
save("pile/cargos.csv", ["cuenta", "saldo"], charges, ",", "utf-8")
matched = {label: [shortest(value) for value in values] for label, values in columns.items()}
check(matched, 127, "--match-numbers")
