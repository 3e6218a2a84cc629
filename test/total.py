#!/usr/bin/env python3
"""Runs the built program, $PROGRAM, with and without --total, where the years are hard to add.

Six causes feed a rate that's discounted over 30 years, and it's different in each of 30 years. So
the years' denominators have little in common, and the total's has about 400,000 digits.
"""
import random
import resource
import sys
import time
from fractions import Fraction

from harness import run, write_files

CAUSES, YEARS = range(6), range(2027, 2057)
sys.set_int_max_str_digits(0)

model = [f"cause C{c}: x{c}" for c in CAUSES]
model.append(f"forecast = 10 ^ 9 / (1 + {' + '.join(f'x{c}' for c in CAUSES)}) ^ 30")

draw, sets, forecasts = random.Random(1), {}, {}
for file in ["old", "new"]:
    rates = {f"x{c}": [Fraction(draw.randrange(10**6), 10**8) for _ in YEARS] for c in CAUSES}
    sets[file] = rates
    forecasts[file] = sum(10**9 / (1 + sum(year)) ** 30 for year in zip(*rates.values()))
write_files(model, YEARS, sets["old"], sets["new"])


def cpu_seconds():
    usage = resource.getrusage(resource.RUSAGE_CHILDREN)
    return usage.ru_utime + usage.ru_stime


def timed_run(clock, *options):
    start = clock()
    report = run(*options)
    return report, clock() - start


def cents(amount):
    return round(amount * 100)


# Without --thorough, the build is unoptimized, which slows the adding but not Python. The exact
# total then takes about 3 times the usual run, or 10 if it's put in lowest terms by a plain gcd.
for options, as_printed, slowdown in [([], cents, 3), (["--exact"], Fraction, 6)]:
    # The limit is on CPU time, so that a busy machine doesn't matter. The usual run is timed by
    # the clock, since the CPU time of its Python process isn't always counted.
    usual, usual_time = timed_run(time.monotonic, *options)
    report, total_time = timed_run(cpu_seconds, *options, "--total")
    assert report.startswith(usual + "\nTotal of 30 years, 2027 to 2056: "), options
    assert total_time < slowdown * usual_time, (options, total_time, usual_time)

    rows = [line.split() for line in report[len(usual) :].strip().splitlines()]
    printed = {row[0].lower(): row[2].replace(",", "") for row in rows if row[1] == "forecast"}
    for file, expected in forecasts.items():
        assert as_printed(Fraction(printed[file])) == as_printed(expected), (options, file)
