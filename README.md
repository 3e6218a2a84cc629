# Why the Forecast Moved

This command explains why a budget forecast has changed. It's for an analyst who has to tell
legislators why a program now costs more, or less, than the last estimate said.

You give it the program's formulas and the old and new assumptions, grouped into a few causes such as
prices, caseload and policy. For each year, it says how much of the change is due to each cause.

Causes interact: a rise in rents costs more once the caseload has grown. Applying them one at a time
would therefore give an answer that depends on the order. So the command works out every *mixture* of
old and new causes exactly, with Python's `fractions`, and gives each cause its average effect over
all the orders. That average is known as its Shapley value.

## A first example
You need three files. The **model** puts each assumption in one cause, and then gives the formulas.
The formula named `forecast` is the one that's explained. This is example/housing.model:

    # A made-up housing program, which pays the part of the rent that a tenant doesn't.
    cause Prices: rent, admin_fee
    cause Caseload: households
    cause Incomes: income
    cause Policy: tenant_share, rent_cap

    covered_rent = min(rent, rent_cap)
    subsidy = max(covered_rent - tenant_share * income, 0)

    # In millions of dollars a year.
    forecast = households * 12 * (subsidy + admin_fee) / 1000000

The two **sets of assumptions** are CSV files, with a row for each assumption and a column for each
year. The old set is example/old.csv:

    assumption,2026,2027,2028
    rent,1150,1200,1240
    admin_fee,80,80,82
    households,49000,50000,51000
    income,1450,1500,1550
    tenant_share,30%,30%,30%
    rent_cap,1300,1300,1300

The new set is example/new.csv:

    assumption,2027,2028,2029
    rent,1260,1390,1450
    admin_fee,80,85,88
    households,53000,56500,58000
    income,1500,1580,1640
    tenant_share,30%,30%,30%
    rent_cap,1300,1500,1500

To build the command, you need Stet, Python 3.11 or later, and a C compiler. Run these from the top
of the project:

    stet build
    tmp/main example/housing.model example/old.csv example/new.csv

The second one prints this report:

    2026: not compared, because only the old assumptions cover it

    2027: the forecast rose by 68.04
      Old forecast  498.00
        Prices      +37.08  rent: 1200 to 1260
        Caseload    +30.96  households: 50000 to 53000
        Incomes       0.00  unchanged
        Policy        0.00  unchanged
      New forecast  566.04

    2028: the forecast rose by 154.20
      Old forecast  524.48
      * Prices      +70.16  rent: 1240 to 1390
                            admin_fee: 82 to 85
        Caseload    +60.32  households: 51000 to 56500
      * Policy      +29.52  rent_cap: 1300 to 1500
        Incomes      -5.81  income: 1550 to 1580
        (rounding)   +0.01
      New forecast  678.68
      * Prices depends heavily on the other causes. Its effect ranges between:
           +38.56  if applied first
          +103.73  if applied after Caseload and Policy
      * Policy depends heavily on the other causes. Its effect ranges between:
            0.00  if applied first
          +61.02  if applied after Caseload and Prices

    2029: not compared, because only the new assumptions cover it

If you move the command, keep `tmp/main.foreign` beside it.

## Reading the report
Each year that both sets cover gets a table. A cause's row has its contribution, and then the revised
assumptions that are the reasons for it. Each figure is rounded to the nearest, and a `(rounding)`
line holds anything that's left over, so the column always adds up.

A star **flags** a cause whose effect depends heavily on the others. In 2028, raising the rent cap
costs nothing until rents rise past the old cap. So Policy's +29.52 is an average of effects that run
from 0.00 to +61.02.

If any mixture divides by zero, or raises a number to a power that isn't whole, the year is
**withheld**. The report shows that mixture in place of the table.

| Option | What it does |
|-|-|
| `--decimals N` | Rounds to N decimal places. The default is 2. |
| `--exact` | Prints fractions instead, with no rounding. |
| `--flag-above PERCENT` | Flags a cause whose lowest and highest effects differ by more than this share of its contribution. The default is 50. |
| `--total` | Ends with the total of the years that both sets cover. |

The exit code is 1 if a year is withheld, 2 if the input is refused, and 3 if the report couldn't be
finished. It's 0 if every year that both sets cover is explained.

## Writing your own files
In a set, a number is written as `1250`, `-0.5`, `2.5%` or `1/3`.

A formula can use `year`, the assumptions and formulas above it, `+ - * / ^`, parentheses,
`min(a, b, …)`, `max(a, b, …)`, `previous(NAME, FIRST)` and `if(a < b, c, d)`, which compares by
`< <= = <> >= >`. It can go on over several lines. A line of just two or more dashes would be read as
minus signs, so it's refused. To rule a line, make it a comment: `# ------`.

Write a number with no thousands separator, and with a point for its decimals. `0,5` and `1, 500` are
each two numbers. A comma that's straight after a number and straight before exactly three digits is
refused, as in `min(rent, 1,500)` or even `max(0,100)`. Remove the comma, or put a space after it.

The forecast uses whatever it mentions, directly or through other formulas, including any part of an
`if` or a `previous`. An assumption that it doesn't use contributes nothing, which could pass for a
finding. So each one gets a line on standard error, and the report goes on as usual:

    forecast-moved: the forecast doesn't use rent_cap

## Using the year before
`previous(NAME, FIRST)` is the value that NAME had in the year before. NAME is any assumption or
formula, even the one being defined or one below it. FIRST is an expression that stands in for that
value in the first year. So this compounds:

    index = previous(index, 1) * (1 + inflation)

A cause is old in every year or new in every year, so a revision can contribute long after it's
made. In this example, inflation is revised only for 2027 and 2028:

    tmp/main example/compounding/meals.model example/compounding/old.csv example/compounding/new.csv

It's still the largest cause in the last year:

    2029: the forecast rose by 27.34
      Old forecast  389.68
        Prices      +19.52  inflation: revised earlier, in 2027, 2028
        Caseload     +7.83  pupils: 510000 to 520000
        (rounding)   -0.01
      New forecast  417.02

Earlier revisions are listed only for a *carried* assumption: one that's a NAME, or that a formula
which is a NAME mentions, directly or through other formulas. Both sets have to begin in the same
year, and neither may skip one. A year that reads an undefined value from an earlier one is withheld
too, and names the formula and year where the trouble began.

## A total for the budget window
With `--total`, the report ends with one more table, which adds up the years that both sets cover:

    tmp/main example/housing.model example/old.csv example/new.csv --total

For the first example, that table is:

    Total of 2 years, 2027 to 2028: the forecast rose by 222.24
      Old forecast  1,022.48
      * Prices       +107.24
        Caseload      +91.28
      * Policy        +29.52
        Incomes        -5.81
        (rounding)     +0.01
      New forecast  1,244.72
      * Prices depends heavily on the other causes in 2028.
      * Policy depends heavily on the other causes in 2028.

**The heading counts the years that it adds, and doesn't list any that it leaves out.** If one set
lacks 2028, the heading can be "Total of 2 years, 2027 to 2029". So check the count before you quote
a total as the cost of a whole window.

The years' exact figures are added first and rounded after, so a total can differ a little from the
sum of the printed ones. A cause is "unchanged" only if it is in every year. It's flagged if it's
flagged in any year, and its note lists those years.

A cause that's steady in each year can still have a total that depends on the order, if it saves in
some years and costs in others. So each year's highest effect minus its lowest is added up, and if
that's more than the `--flag-above` share of the size of its total, it's flagged too:

      * Timing may depend heavily on the other causes, since its years offset each other.

This errs toward a flag. The years' highest effects may come in different orders, and so may their
lowest, so the total may vary less than that sum, or not at all. It never varies more.

If a year is withheld, so is the total:

    Total of 3 years, 2027 to 2029: withheld, because 2028 is withheld

No mixture is worked out again, so a total adds little time. The exception is `--exact` when the
causes feed a divisor. The total's fractions can then be as long as all the years' together, which
doubles the output, and can take two or three times as long.

## When a run is slow
Figures are exact, and nothing limits the work. The first time that a year has taken five seconds,
the command says so on standard error, and carries on:

    forecast-moved: 2040 is slow to work out exactly, and the run may take very long; see README.md

If you interrupt it, the years already printed stand. Fewer `--decimals` won't help, since rounding
comes last. These are what make a run slow, with times measured on one machine.

**Many causes.** Each revised cause at least doubles the work, and a year with 16 or more gets a
warning before it starts. For a short product, a year with 12 takes under a second, and one with 18
about half a minute. If the causes all feed a divisor, the exact fractions grow too, and each cause
can make it four times slower. Group the assumptions into fewer causes.

**A balance that feeds its own rate,** such as a debt whose interest rate rises with the debt. Its
digits double every year, so each year takes about four times as long as the one before. With three
causes, the 14th year took 5 seconds and the 16th took 76, so the 20th would take hours. Cut both sets
to fewer years, or give the rate as an assumption for each year, with which all 20 took a tenth of a
second. The rate then no longer responds to the other causes.

**Large powers.** With four causes, a year of 30-year loans that compound daily, as in
`(1 + rate / 365) ^ (365 * 30)`, took 27 seconds. Compounding monthly took a tenth of a second, and
moved the change by half a percent. Use longer periods, or work the factor out elsewhere and give it
as an assumption. `--exact` also has to write long figures out: `(2 / 3) ^ 3000000` took ten seconds
with it, and under one without.

**Rates with many digits,** such as the 15 that a spreadsheet exports. One year of discounting over
30 years, at a rate that 12 causes feed, took 7 minutes with 15 significant digits, 82 seconds with 6,
and 10 seconds with 3. Round the rates to the digits that matter before you export them.

**Many years that look back.** The earlier years are worked out again for each year, so the time
grows at least with the square of their number. If ten revised causes all feed one index, ten years
take about four seconds, and thirty take half a minute.

## What's proved and what's only tested
**Python's arithmetic is only tested.** Python evaluates the formulas, finds any undefined mixture,
and works out each cause's average, lowest and highest effect. On every run, the command checks that
the contributions add exactly to the change in the forecast, and stops if they don't. A wrong split
that still added up would pass that check, and all the proofs too.

### Proved
The proofs start once the files are read, and stop before the report is put into words and digits.

- Each assumption gets its old values from the old set and its new ones from the new set, for the
  right years. What a set says about later years doesn't change them.
- Python is asked once about a year, and gets the causes in the same order however they're listed.
- Python's figures are used unaltered. They're refused just when they don't add up or leave out a
  revised cause. A year is withheld just when Python reports an undefined mixture.
- A cause with no revised assumption contributes zero and isn't flagged. In a year's table, only such
  a cause is called "unchanged". Any other has each of its revised assumptions as a reason, and no
  unchanged one. An earlier revision of a carried assumption counts here.
- Each cause has one row in a table, with its own figure. In a year, it gets a star and a note just
  when its lowest and highest effects are further apart than `--flag-above` allows.
- Before it's rounded, each figure in the total is the exact sum over the years that the total is
  given. A cause is "unchanged" there, or flagged, just when the section on totals says so.
- If any two orders give a cause totals that are further apart than `--flag-above` allows, it's
  flagged. That takes Python's word for each year's lowest and highest effects.
- Each forecast and contribution is rounded to the nearest, or not at all with `--exact`. With the
  rounding line they add up, and that line is at most half a last digit for each other line.
- An assumption is found to be unused just when no chain of mentions leads to it from the forecast.
- If a set skips years, the earliest one is found.

### Only tested
- All that Python does is only tested. On generated budgets of three years and up to five causes,
  whole `--exact` reports and totals are compared with a plain version that tries every order. A
  year's figures are also compared with those that come of writing the earlier years out in full.
- The rules about the whole report are only tested. Reordering the causes changes nothing, and an
  unchanged assumption adds nothing to a revised cause. Neither revising a later year nor asking for
  a total changes what's printed for a year.
- Reading the files is only tested, and so are finding which assumptions are carried and refusing bad
  input, including a set that skips a year.
- The loop over the years is only tested. It hands each year its formulas and values, and hands the
  total its years, their `--flag-above` and which were withheld. It also stops if Python crashes, and
  chooses the exit code.
- Writing the warnings is only tested, as is the rule that they change neither the report nor the
  exit code.
- Writing the report is only tested. That covers its wording and layout, the order of its rows, a
  figure's digits and number of places, and what a heading, a note, a reason or a mixture says.

## Changing the program
These two commands run all the proofs and tests:

    stet prove --thorough
    stet test --thorough --scripts

Start reading at src/main.stet, which goes through the years. The Python is in src/mixtures.py. A
module's own tests are beside it, and src/command/ tests the whole command, with a file for each
subject. The scripts in test/ run the built program. NOTES.md has the rules that must always hold,
and the finer ones that this page leaves out.
