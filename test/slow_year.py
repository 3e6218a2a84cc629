#!/usr/bin/env python3
"""Runs the built program, $PROGRAM, on budgets that would take hours, until it warns of that."""
import re
import select
import subprocess
import time

from harness import command, in_every_year, write_files

WARNING = (
    r"forecast-moved: (\d+) is slow to work out exactly,"
    r" and the run may take very long; see README\.md\n"
)


def expect_warning(model, years, old_values, new_values, *options):
    """The warning has to name the year that's being worked out, and come before its report."""
    old_set, new_set = in_every_year(years, old_values), in_every_year(years, new_values)
    write_files(model.splitlines(), years, old_set, new_set)

    start = time.monotonic()
    with open("out", "w") as out:
        run = subprocess.Popen(command(*options), stdout=out, stderr=subprocess.PIPE, text=True)
    try:
        assert select.select([run.stderr], [], [], 40)[0], f"no warning for:\n{model}"
        line = run.stderr.readline()
    finally:
        run.kill()
        run.wait()

    warning = re.fullmatch(WARNING, line)
    assert warning and time.monotonic() - start >= 5, line
    with open("out") as out:
        printed = [int(year) for year in re.findall(r"^(\d+):", out.read(), re.MULTILINE)]

    # The year may have been about to end, but no later one can have.
    assert int(warning[1]) - years[0] in (len(printed), len(printed) - 1), (line, printed)


# The debt feeds its own rate, so each year takes about four times as long as the one before.
DEBT = """cause Rates: base
cause Growth: growth
cause Policy: deficit
gdp = previous(gdp, 30000) * (1 + growth)
rate = base + 2% * (previous(debt, 30000) / gdp - 1)
forecast = previous(debt, 30000) * rate
debt = previous(debt, 30000) + forecast + deficit
"""
old = {"base": "3.1%", "growth": "4%", "deficit": 800}
new = {"base": "3.4%", "growth": "3.8%", "deficit": 900}
expect_warning(DEBT, range(2027, 2047), old, new)

# Python soon has this answer. It's putting it in lowest terms and into digits that takes minutes.
LONG_FRACTION = "cause A: a\nforecast = a * (2 / 3) ^ 12000000"
expect_warning(LONG_FRACTION, [2027], {"a": 1}, {"a": 1}, "--exact")
