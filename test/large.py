#!/usr/bin/env python3
"""Runs the built program, $PROGRAM, on a model far larger than a few causes need.

The forecast is a product of equal factors, one for each cause, so each cause's share is known.
"""
import os
import subprocess
from fractions import Fraction

CAUSES, ASSUMPTIONS_EACH, YEARS = 8, 10, range(2027, 2057)

groups = {f"C{c}": [f"x{c}_{a}" for a in range(ASSUMPTIONS_EACH)] for c in range(CAUSES)}
with open("model", "w") as model:
    for cause, names in groups.items():
        print(f"cause {cause}: {', '.join(names)}", file=model)
        print(f"factor_{cause} = (1 + {' + '.join(names)}) ^ (year - 2026)", file=model)
    print("forecast = 10 ^ 12 *", " * ".join(f"factor_{cause}" for cause in groups), file=model)

for file, value in [("old", "0.01%"), ("new", "0.013%")]:
    with open(file, "w") as rows:
        print("assumption", *YEARS, sep=",", file=rows)
        for names in groups.values():
            for name in names:
                print(name, *[value] * len(YEARS), sep=",", file=rows)

command = [os.environ["PROGRAM"], "model", "old", "new", "--exact"]
blocks = subprocess.run(command, check=True, capture_output=True, text=True).stdout.split("\n\n")

for year, block in zip(YEARS, blocks, strict=True):
    old, new = (10**12 * Fraction(factor) ** ((year - 2026) * CAUSES) for factor in ["1.001", "1.0013"])
    rows = [line.split() for line in block.splitlines()]
    shares = {row[0]: Fraction(row[1]) for row in rows if row[0] in groups}
    assert rows[0][0] == f"{year}:" and Fraction(rows[0][-1]) == new - old, year
    assert shares == {cause: (new - old) / CAUSES for cause in groups}, year
