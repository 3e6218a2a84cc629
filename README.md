# Why the Forecast Moved

Divides the change in a budget forecast among its revised assumptions, year by year. It evaluates
every mixture of old and new causes with Python's `fractions`, and gives each cause its average
effect over all the orders in which the causes could be applied (its Shapley value).

## Running it
Building needs Python 3.11 or later and a C compiler. Keep `tmp/main.foreign` beside the program.

    stet build
    tmp/main example/housing.model example/old.csv example/new.csv

One of the years that this prints:

    2028: the forecast rose by 154.20
      Old forecast  524.48
      * Prices      +70.16  rent: 1240 to 1390
                            admin_fee: 82 to 85
        Caseload    +60.32  households: 51000 to 56500
      * Policy      +29.52  rent_cap: 1300 to 1500
        Incomes      -5.81  income: 1550 to 1580
        (rounding)   +0.01
      New forecast  678.68
      * Prices depends heavily on the other causes. Its effect ranges between:
           +38.56  if applied first
          +103.73  if applied after Caseload and Policy
      * Policy depends heavily on the other causes. Its effect ranges between:
            0.00  if applied first
          +61.02  if applied after Caseload and Prices

| Option | |
|-|-|
| `--decimals N` | Round to N decimal places. The default is 2. |
| `--exact` | Print fractions instead, with no rounding. |
| `--flag-above PERCENT` | Flag a cause whose lowest and highest effects differ by more than this share of its contribution. The default is 50. |
| `--total` | End with the total of the years that both sets cover. |

If a mixture divides by zero, or raises a number to a power that isn't whole, that year shows the
mixture in place of an explanation. The exit code is then 1. It's 2 for bad input, and 3 if the
report couldn't be finished.

## When a run is slow
Figures are exact, and nothing limits the work. The first time that a year has taken five seconds,
the command says so on standard error, and carries on:

    forecast-moved: 2040 is slow to work out exactly, and the run may take very long; see README.md

If you interrupt it, the years already printed stand. Fewer `--decimals` won't help, since rounding
comes last. These are what make a run slow, with times measured on one machine.

**Many causes.** Each revised cause at least doubles the work, and a year with 16 or more gets a
warning before it starts. For a short product, a year with 12 takes under a second, and one with 18
about half a minute. If the causes all feed a divisor, the exact fractions grow too, and each cause
can make it four times slower. Group the assumptions into fewer causes.

**A balance that feeds its own rate,** such as a debt whose interest rate rises with the debt. Its
digits double every year, so each year takes about four times as long as the one before. With three
causes, the 14th year took 5 seconds and the 16th took 76, so the 20th would take hours. Cut both sets
to fewer years, or give the rate as an assumption for each year, with which all 20 took a tenth of a
second. The rate then no longer responds to the other causes.

**Large powers.** With four causes, a year of 30-year loans that compound daily, as in
`(1 + rate / 365) ^ (365 * 30)`, took 27 seconds. Compounding monthly took a tenth of a second, and
moved the change by half a percent. Use longer periods, or work the factor out elsewhere and give it
as an assumption. `--exact` also has to write long figures out: `(2 / 3) ^ 3000000` took ten seconds
with it, and under one without.

**Rates with many digits,** such as the 15 that a spreadsheet exports. One year of discounting over
30 years, at a rate that 12 causes feed, took 7 minutes with 15 significant digits, 82 seconds with 6,
and 10 seconds with 3. Round the rates to the digits that matter before you export them.

**Many years that look back.** The earlier years are worked out again for each year, so the time
grows at least with the square of their number. If ten revised causes all feed one index, ten years
take about four seconds, and thirty take half a minute.

## A total for the budget window
    tmp/main example/housing.model example/old.csv example/new.csv --total

After the usual report, this prints one more table, for all the years that both sets cover:

    Total of 2 years, 2027 to 2028: the forecast rose by 222.24
      Old forecast  1,022.48
      * Prices       +107.24
        Caseload      +91.28
      * Policy        +29.52
        Incomes        -5.81
        (rounding)     +0.01
      New forecast  1,244.72
      * Prices depends heavily on the other causes in 2028.
      * Policy depends heavily on the other causes in 2028.

The years' exact figures are added first and rounded after, so a total can differ a little from the
sum of the printed ones. A cause is starred if it's starred in any year, and is "unchanged" only if
it is in every year.

A cause that's steady in each year can still have a total that depends on the order, if it saves in
some years and costs in others. So each year's highest effect minus its lowest is added up, and if
that's more than the `--flag-above` share of the size of its total, it's starred too:

      * Timing may depend heavily on the other causes, since its years offset each other.

This errs toward a star. The years' highest effects may come in different orders, and so may their
lowest, so the total may vary less than that sum, or not at all. It never varies more.

If a year is withheld, so is the total:

    Total of 3 years, 2027 to 2029: withheld, because 2028 is withheld

No mixture is worked out again, so a total adds little time. The exception is `--exact` when the
causes feed a divisor. The total's fractions can then be as long as all the years' together, which
doubles the output, and can take two or three times as long.

## The files
**The model** puts each assumption in one cause, and then gives the formulas. The one named
`forecast` is explained.

    # A made-up housing program, which pays the part of the rent that a tenant doesn't.
    cause Prices: rent, admin_fee
    cause Caseload: households
    cause Incomes: income
    cause Policy: tenant_share, rent_cap

    covered_rent = min(rent, rent_cap)
    subsidy = max(covered_rent - tenant_share * income, 0)

    # In millions of dollars a year.
    forecast = households * 12 * (subsidy + admin_fee) / 1000000

A formula can use `year`, the assumptions and formulas above it, `+ - * / ^`, parentheses,
`min(a, b, …)`, `max(a, b, …)`, `previous(NAME, FIRST)` and `if(a < b, c, d)`, which compares by
`< <= = <> >= >`. It can go on over several lines. A line of just two or more dashes would be read as
minus signs, so it's refused. To rule a line, make it a comment: `# ------`.

Write a number with no thousands separator, and with a point for its decimals. `0,5` and `1, 500` are
each two numbers. A comma that's straight after a number and straight before exactly three digits is
refused, as in `min(rent, 1,500)` or even `max(0,100)`. Remove the comma, or put a space after it.

The forecast uses whatever it mentions, directly or through other formulas, including any part of an
`if` or a `previous`. An assumption that it doesn't use contributes nothing, which could pass for a
finding. So each one gets a line on standard error, and the report goes on as usual:

    forecast-moved: the forecast doesn't use rent_cap

**The old and the new assumptions** are CSV files, with a row for each assumption and a column for
each year. A number is written as `1250`, `-0.5`, `2.5%` or `1/3`.

    assumption,2026,2027,2028
    rent,1150,1200,1240
    admin_fee,80,80,82

## Using the year before
`previous(NAME, FIRST)` is the value that NAME had in the year before. NAME is any assumption or
formula, even the one being defined or one below it. FIRST is an expression that stands in for that
value in the first year. So this compounds:

    index = previous(index, 1) * (1 + inflation)

A cause is old in every year or new in every year, so a revision can contribute long after it's
made. In this example, inflation is revised only for 2027 and 2028:

    cd example/compounding
    ../../tmp/main meals.model old.csv new.csv

It's still the largest cause in the last year:

    2029: the forecast rose by 27.34
      Old forecast  389.68
        Prices      +19.52  inflation: revised earlier, in 2027, 2028
        Caseload     +7.83  pupils: 510000 to 520000
        (rounding)   -0.01
      New forecast  417.02

Earlier revisions are listed only for a *carried* assumption: one that's a NAME, or that a formula
which is a NAME mentions, directly or through other formulas. Both sets have to begin in the same
year, and neither may skip one. A year that reads an undefined value from an earlier one is withheld
too, and names the formula and year where the trouble began.

## What's proved, checked and tested
**Checked on every run:** the contributions add exactly to the change in the forecast. It's proved
that Python's figures are refused just when they fail this check or leave out a revised cause.

The proofs say nothing of what Python works out, so a wrong split that still adds up would pass them.
They start once the files are read, and stop before the report is put into words and digits.

**Proved about unused assumptions:** one is listed as unused just when no chain of mentions leads to
it from the forecast. Writing a warning for each on that list, in order of name, is only tested.

**Proved about what Python is given:**
- No two causes have the same name. Each gets its own assumptions' values for the year, the old from
  the old set and the new from the new. A carried assumption gets those of each earlier year too, and
  any other gets none. Finding which are carried is only tested.
- What a set says about later years doesn't change the values that a year is explained from.
- If a set skips years, the earliest one is found. Refusing the set for it is only tested.
- Python is asked once about a year, with its formulas, its causes and its earlier years. It gets the
  causes in the same order, however the model lists them.

**Proved about a year's report:**
- It's made from Python's answer for that year. The forecasts are Python's own, and so are each
  revised cause's contribution, its lowest and highest effects, and the causes that those come after.
- A year is withheld just when Python reports an undefined mixture, and the report is given that
  mixture. Showing it, with each cause as "old", "new" or "unchanged", is only tested.
- In an explained year, each cause has one row, with its own figure. It gets a star and a note just
  when its lowest and highest effects are further apart than `--flag-above` allows.
- A cause contributes zero and isn't starred if none of its assumptions is revised, either in the year
  or in an earlier one that's carried. In an explained year, only such a cause is called "unchanged".
- Beside a revised cause, an assumption gets one line if it's revised in the year, and one if it's
  carried and was revised earlier. It gets no others, so an unchanged one is never listed.

**Proved about the total:**
- Before it's rounded, each figure is the exact sum of that figure over the years, and the
  contributions add exactly to the change.
- Each cause has one row, with its own figure. It's "unchanged" just if it is in every year, and gets
  a star and a note just if it's starred in some year, or if the exact sum of each year's highest
  effect minus its lowest is more than `--flag-above` allows. Which note it gets is only tested.
- If any two orders give a cause totals that are further apart than `--flag-above` allows, it's
  starred. That takes Python's word for each year's lowest and highest effects.
- All of those are proved for the years that the total is given. It's only tested that it's given the
  right ones, with the same `--flag-above`, and is told which were withheld.

**Proved about rounding, in a year and in the total:**
- Each forecast and contribution is rounded to the nearest, and with the rounding line they add up.
  That line is at most half a last digit for each other line.
- They're rounded to the places that `--decimals` gives, and not at all with `--exact`. Turning a
  number of places into a step, such as 2 into 0.01, is only tested.

**Only tested:**
- All that Python does: evaluating the formulas, in earlier years too, finding undefined mixtures
  and where their trouble began, and finding each cause's average, lowest and highest effect. Whole
  `--exact` reports are compared with a plain version that tries every order
  (src/plain_report.tests). That's done on generated budgets of three years and up to five causes,
  with grouped assumptions, fractions, and formulas that use other formulas or look back.
- That a year's figures are those that come of writing the earlier years out in full
  (src/written_out.tests), and that its whole report stays the same when later years are revised.
- That an unchanged assumption adds nothing to a revised cause. On such budgets, it gives the same
  figures in any cause as a constant in its place does.
- That the whole output stays the same when the causes are reordered.
- That `--total` changes nothing that's printed for any year. Whole `--exact` totals, withheld ones
  too, are also compared with the plain version.
- That a thousands separator and a line of dashes are refused, and that other commas and dashes
  aren't.
- That a slow year gets its warning on time and just once, and that no warning changes the report or
  the exit code.
- Reading the files, and the loop that goes through the years, hands each its sets and formulas, and
  chooses the exit code. That includes stopping with code 3 if Python crashes.
- The report's wording and layout, and the order of its rows.
- Writing a figure out, with its sign, commas and decimal point, or as a fraction in lowest terms.
- The figures, years and causes that are named in a heading, in a note, or in a reason such as
  `rent: 1240 to 1390`.
