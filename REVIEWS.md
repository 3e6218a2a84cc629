# Reviews

## 2027-01-08, at 2ecd3b9
One bug, of speed. No figure was wrong for the formulas as the program read them.

### What I tried
- 2,000 random budgets against a separate version that tries every order. They had up to five causes,
  every operator, `previous`, ties, withheld years and years that only one set covers. The reports,
  totals and exit codes all agreed, rounded and `--exact`, and `--total` changed no year.
- About 80 odd numbers, CSV files and models, such as a byte order mark, a lone CR, a file pasted
  twice, names in other scripts, 500 levels of nesting and a number of 5,000 digits.
- Pipes, links, a file cut short, the program's own output as a set, a full disk, and interruptions.
- 300 causes with many ties, 5,000 assumptions, and loans discounted in each of 75 years. `--total`
  added almost no time, except with `--exact`, where it took up to 1.7 times as long.

### Bug: a 20-year model of interest on the debt doesn't finish, and gives no warning
The model, in which the interest rate rises with the debt's share of GDP:

    cause Rates: base
    cause Growth: growth
    cause Policy: deficit
    gdp = previous(gdp, 30000) * (1 + growth)
    rate = base + 2% * (previous(debt, 30000) / gdp - 1)
    forecast = previous(debt, 30000) * rate
    debt = previous(debt, 30000) + forecast + deficit

Both sets cover 2027 to 2046, with the same values in every year. `base` goes from 3.1% to 3.4%,
`growth` from 4% to 3.8%, and `deficit` from 800 to 900. No options are given.

**The right answer** is all 20 years in seconds, ending with 2046: old forecast 2,571.31, Rates
+527.14, Policy +206.74, Growth +118.42, new forecast 3,423.60. Decimals of 60 digits give those in a
millisecond. README.md says that the time of a model that looks back "grows with the square" of its
years, and that thirty years with ten causes take half a minute. This has three causes. If exact
figures can't be had in that time, the user should be told so.

**What it did:** each year took nearly four times as long as the one before. It printed 2038 after
1 s, 2040 after 9 s, 2042 after 126 s and 2043 after 473 s, and I stopped it at eight minutes. At
that rate 2046 would take about seven hours. Standard error was empty.

### For the owner to decide
I saw each of these. They follow the rules as written, but could hurt a user.
1. **Should a thousands separator inside `min`, `max` or `if` be refused?** `min(rent, 1,500)` is read
   as the least of rent, 1 and 500. With rent revised from 1200 to 1390, the forecast is 1.00 and
   "didn't move", with code 0 and no warning. The report writes its own numbers with such commas, and
   a set or a plain sum refuses them.
2. **Should a total say which years it leaves out?** If the new set lacks 2028, the heading is "Total
   of 2 years, 2027 to 2029", with code 0. That can be quoted as the whole window's cost, which is the
   reason that NOTES.md gives for withholding a total when a year is withheld.
3. **Should a formula that the forecast doesn't use withhold the total?** A side figure that divides by
   zero in one year withholds that year, and so now the whole window, though every forecast is defined.
4. **Should a set whose last line has no line end get a warning?** One cut short inside its last
   number, from `1500` to `15`, is explained as a revision, with code 0.

## 2027-01-08, a second review, at 20b20ba
One more bug of speed, milder than the one above, and no wrong figure. The code hasn't changed since
that review, so its bug and its questions still stand.

### What I tried
- 1,500 budgets of very long fractions, many beside a power of 2 or 10, against a separate version
  that tries every order. Every forecast and contribution agreed, in the years and in the total, in
  lowest terms and at 0, 2, 19 and 255 places.
- Odd option values, a model with no causes, the largest years, assumptions named `min` and
  `previous`, a `previous` inside a FIRST, 50,000 formulas, and 600 periods that compound.
- The program moved, linked, run twelve times at once, and run with closed streams, an empty
  environment or a stray `fractions.py`. Without `main.foreign` it says so, though its code is then 2,
  which README.md gives to bad input.
- A run suspended for 40 s while a set was overwritten, Python killed or out of memory, and the
  program itself killed. No total was printed from part of a run, and no Python was left running.
- Daily and monthly compounding, and rates of 15 digits. Where a run took over a second, `--total`
  added little, and with `--exact` it stayed within README.md's three times.

### Bug: discounting takes minutes if it's daily, or if the rates have a spreadsheet's 15 digits
Neither input uses `previous`. Both gave the right figures, and nothing on standard error.

**Thirty-year loans that compound daily,** with four causes:

    cause Rates: treasury
    cause Policy: margin
    cause Risk: premium
    cause Volume: loans
    owed = (1 + (treasury + margin) / 365) ^ (365 * 30)
    discount = (1 + (treasury + premium) / 365) ^ (365 * 30)
    forecast = loans * (1 - owed / discount)

Both sets cover 2027 to 2036, with the same values in every year. `treasury` goes from 4.13% to 4.37%,
`margin` from 2.05% to 1.8%, `premium` from 2.5% to 2.66%, and `loans` from 90000 to 95000. With
`--total`, **it took 305 s** to say that each year rose from 11,363.71 to 21,600.03.

**README.md's own case,** discounting over 30 years, which it says takes "a minute with 12" causes.
Cause `Ci` has the assumption `xi`, for i from 1 to 12, and there's one year:

    forecast = 1000000 / (1 + x1 + x2 + x3 + x4 + x5 + x6 + x7 + x8 + x9 + x10 + x11 + x12) ^ 30

`xi` goes from 1/(300 + 7i) to 1/(200 + 7i), written as a decimal. With 15 significant digits, as in
`0.00325732899022801`, **it took 450 s.** With 6 it took 92 s, and with 3 it took 12 s. Up to two
other runs shared the machine's four cores during these timings.

**The right answer** is the same reports in seconds. Decimals of 60 digits give the forecasts and
contributions of either in a fiftieth of a second. The owner has accepted that the work has no limit,
and that a dozen causes in a divisor can take a minute a year, so may accept this too. But nothing
tells a user that four causes can take minutes, or that a rate's digits matter so much.

### For the owner to decide
I saw each of these. They follow the rules as written, with code 0 and no warning, but could hurt a
user. The numbers go on from the review above.

5. **Should an assumption that never reaches the forecast get a warning?** In example/housing.model,
   write `rent` for `covered_rent` in the `subsidy` line, which is an easy slip. Every old and new
   forecast stays the same, so checking them against the published ones finds nothing. But 2028 now
   says `Policy 0.00  rent_cap: 1300 to 1500`, where it said +29.52, and Prices goes from +70.16 to
   +98.69. That reads as a finding that raising the cap cost nothing.
6. **Should a cause be starred when only its total depends heavily on the others?** Take
   `forecast = p * q` for 2027 and 2028. Prices has `p`, which goes from 10, 10 to 10, 14. Timing has
   `q`, which goes from 100, 100 to 45, 150. No year has a star, so the total shows a plain
   `Timing +50.00`, as the ticket asks. But over the window, Timing saves 50 if it's applied first, and
   costs 150 after Prices. The same sum written as one year's formula gets a star and that note.
7. **Should a line of dashes inside a formula be refused?** It's read as that many minus signs, so a
   rule drawn under a subtotal can turn the next term around. With nine dashes, this adds the fees,
   and raising them from 100 to 150 gives "rose by 50.00". With ten, it gives "fell by 50.00".

       forecast = benefits
           + admin
           ---------
           - fees
