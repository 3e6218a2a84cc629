#!/usr/bin/env python3
"""Runs the built program, $PROGRAM, on budgets that would take hours, until it warns of that."""
import os
import re
import select
import subprocess
import time

WARNING = (
    r"forecast-moved: (\d+) is slow to work out exactly,"
    r" and the run may take very long; see README\.md\n"
)


def expect_warning(model, years, revisions, *options):
    """The warning has to name the year that's being worked out, and come before its report."""
    with open("model", "w") as file:
        file.write(model)
    for side, name in enumerate(["old", "new"]):
        with open(name, "w") as rows:
            print("assumption", *years, sep=",", file=rows)
            for assumption, values in revisions.items():
                print(assumption, *[values[side]] * len(years), sep=",", file=rows)

    start = time.monotonic()
    command = [os.environ["PROGRAM"], "model", "old", "new", *options]
    with open("out", "w") as out:
        run = subprocess.Popen(command, stdout=out, stderr=subprocess.PIPE, text=True)
    try:
        assert select.select([run.stderr], [], [], 40)[0], f"no warning for:\n{model}"
        line = run.stderr.readline()
    finally:
        run.kill()
        run.wait()

    warning = re.fullmatch(WARNING, line)
    assert warning and time.monotonic() - start >= 5, line
    with open("out") as out:
        printed = [int(year) for year in re.findall(r"^(\d+):", out.read(), re.MULTILINE)]

    # The year may have been about to end, but no later one can have.
    assert int(warning[1]) - years[0] in (len(printed), len(printed) - 1), (line, printed)


# The debt feeds its own rate, so each year takes about four times as long as the one before.
DEBT = """cause Rates: base
cause Growth: growth
cause Policy: deficit
gdp = previous(gdp, 30000) * (1 + growth)
rate = base + 2% * (previous(debt, 30000) / gdp - 1)
forecast = previous(debt, 30000) * rate
debt = previous(debt, 30000) + forecast + deficit
"""
revisions = {"base": ("3.1%", "3.4%"), "growth": ("4%", "3.8%"), "deficit": (800, 900)}
expect_warning(DEBT, range(2027, 2047), revisions)

# Python soon has this answer. It's putting it in lowest terms and into digits that takes minutes.
expect_warning("cause A: a\nforecast = a * (2 / 3) ^ 12000000", [2027], {"a": (1, 1)}, "--exact")
