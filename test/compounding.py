#!/usr/bin/env python3
"""Runs the built program, $PROGRAM, on ten years in which ten revised causes all feed one index.

The index is a product of equal factors, one for each cause, so each cause's share is known.
"""
import resource
from fractions import Fraction

from harness import expect_equal_shares, in_every_year, run, write_files

CAUSES = {f"C{c}": f"x{c}" for c in range(10)}
YEARS = range(2027, 2037)


def forecast(year, factor):
    return 1000 * Fraction(factor) ** ((year - 2026) * len(CAUSES))


names = CAUSES.values()
model = [f"cause {cause}: {name}" for cause, name in CAUSES.items()]
model.append("index = previous(index, 1) * " + " * ".join(f"(1 + {name})" for name in names))
model.append("forecast = 1000 * index")
old_set = in_every_year(YEARS, dict.fromkeys(names, "0.2%"))
new_set = in_every_year(YEARS, dict.fromkeys(names, "0.31%"))
write_files(model, YEARS, old_set, new_set)

# It should take seconds. The limit is on CPU time, so that a busy machine doesn't matter.
resource.setrlimit(resource.RLIMIT_CPU, (30, 30))
changes = {year: forecast(year, "1.0031") - forecast(year, "1.002") for year in YEARS}
expect_equal_shares(run("--exact"), CAUSES, changes)
