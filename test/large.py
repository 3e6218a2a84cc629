#!/usr/bin/env python3
"""Runs the built program, $PROGRAM, on a model far larger than a few causes need.

The forecast is a product of equal factors, one for each cause, so each cause's share is known.
"""
from fractions import Fraction

from harness import expect_equal_shares, in_every_year, run, write_files

CAUSES = {f"C{c}": [f"x{c}_{a}" for a in range(10)] for c in range(8)}
YEARS = range(2027, 2057)


def forecast(year, factor):
    return 10**12 * Fraction(factor) ** ((year - 2026) * len(CAUSES))


model = []
for cause, names in CAUSES.items():
    model.append(f"cause {cause}: {', '.join(names)}")
    model.append(f"factor_{cause} = (1 + {' + '.join(names)}) ^ (year - 2026)")
model.append("forecast = 10 ^ 12 * " + " * ".join(f"factor_{cause}" for cause in CAUSES))

assumptions = [name for names in CAUSES.values() for name in names]
old_set = in_every_year(YEARS, dict.fromkeys(assumptions, "0.01%"))
new_set = in_every_year(YEARS, dict.fromkeys(assumptions, "0.013%"))
write_files(model, YEARS, old_set, new_set)

changes = {year: forecast(year, "1.0013") - forecast(year, "1.001") for year in YEARS}
expect_equal_shares(run("--exact"), CAUSES, changes)
