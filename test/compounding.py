#!/usr/bin/env python3
"""Runs the built program, $PROGRAM, on ten years in which ten revised causes all feed one index.

The index is a product of equal factors, one for each cause, so each cause's share is known.
"""
import os
import resource
import subprocess
from fractions import Fraction

CAUSES, YEARS = range(10), range(2027, 2037)

with open("model", "w") as model:
    for cause in CAUSES:
        print(f"cause C{cause}: x{cause}", file=model)
    print("index = previous(index, 1)", *(f"(1 + x{c})" for c in CAUSES), sep=" * ", file=model)
    print("forecast = 1000 * index", file=model)

for file, value in [("old", "0.2%"), ("new", "0.31%")]:
    with open(file, "w") as rows:
        print("assumption", *YEARS, sep=",", file=rows)
        for cause in CAUSES:
            print(f"x{cause}", *[value] * len(YEARS), sep=",", file=rows)

# It should take seconds. The limit is on CPU time, so that a busy machine doesn't matter.
resource.setrlimit(resource.RLIMIT_CPU, (30, 30))
command = [os.environ["PROGRAM"], "model", "old", "new", "--exact"]
blocks = subprocess.run(command, check=True, capture_output=True, text=True).stdout.split("\n\n")

for year, block in zip(YEARS, blocks, strict=True):
    factors = (year - 2026) * len(CAUSES)
    old, new = (1000 * Fraction(each) ** factors for each in ["1.002", "1.0031"])
    rows = [line.split() for line in block.splitlines()]
    shares = [Fraction(row[1]) for row in rows if row[0].startswith("C")]
    assert rows[0][0] == f"{year}:" and Fraction(rows[0][-1]) == new - old, year
    assert shares == [(new - old) / len(CAUSES)] * len(CAUSES), year
