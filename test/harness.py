"""What the Python scripts share: writing the three files, and running $PROGRAM on them."""
import os
import subprocess
from fractions import Fraction
from pathlib import Path


def write_files(model, years, old_set, new_set):
    """The model is a list of lines. A set has each assumption's values, one for each year."""
    Path("model").write_text("\n".join(model) + "\n")
    for file, assumptions in [("old", old_set), ("new", new_set)]:
        with open(file, "w") as rows:
            print("assumption", *years, sep=",", file=rows)
            for name, values in assumptions.items():
                print(name, *values, sep=",", file=rows)


def in_every_year(years, values):
    """Returns a set in which each assumption keeps its one value."""
    return {name: [value] * len(years) for name, value in values.items()}


def command(*options):
    return [os.environ["PROGRAM"], "model", "old", "new", *options]


def run(*options):
    """Returns the report of a run that has to exit with 0."""
    return subprocess.run(command(*options), check=True, capture_output=True, text=True).stdout


def expect_equal_shares(report, causes, change_by_year):
    """An --exact report has to have just these changes, each divided equally among the causes."""
    for (year, change), block in zip(change_by_year.items(), report.split("\n\n"), strict=True):
        heading, _old_forecast, *rows, _new_forecast = (line.split() for line in block.splitlines())
        assert heading[0] == f"{year}:" and Fraction(heading[-1]) == change, year

        # A line that starts with an assumption and a colon only adds a reason to the row above.
        shares = [(row[0], Fraction(row[1])) for row in rows if not row[0].endswith(":")]
        assert shares == [(cause, change / len(causes)) for cause in causes], year
