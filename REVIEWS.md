# Reviews

## 2027-01-08, at 2ecd3b9
One bug, of speed. No figure was wrong for the formulas as the program read them.

### What I tried
- 2,000 random budgets against a separate version that tries every order. They had up to five causes,
  every operator, `previous`, ties, withheld years and years that only one set covers. The reports,
  totals and exit codes all agreed, rounded and `--exact`, and `--total` changed no year.
- About 80 odd numbers, CSV files and models, such as a byte order mark, a lone CR, a file pasted
  twice, names in other scripts, 500 levels of nesting and a number of 5,000 digits.
- Pipes, links, a file cut short, the program's own output as a set, a full disk, and interruptions.
- 300 causes with many ties, 5,000 assumptions, and loans discounted in each of 75 years. `--total`
  added almost no time, except with `--exact`, where it took up to 1.7 times as long.

### Bug: a 20-year model of interest on the debt doesn't finish, and gives no warning
The model, in which the interest rate rises with the debt's share of GDP:

    cause Rates: base
    cause Growth: growth
    cause Policy: deficit
    gdp = previous(gdp, 30000) * (1 + growth)
    rate = base + 2% * (previous(debt, 30000) / gdp - 1)
    forecast = previous(debt, 30000) * rate
    debt = previous(debt, 30000) + forecast + deficit

Both sets cover 2027 to 2046, with the same values in every year. `base` goes from 3.1% to 3.4%,
`growth` from 4% to 3.8%, and `deficit` from 800 to 900. No options are given.

**The right answer** is all 20 years in seconds, ending with 2046: old forecast 2,571.31, Rates
+527.14, Policy +206.74, Growth +118.42, new forecast 3,423.60. Decimals of 60 digits give those in a
millisecond. README.md says that the time of a model that looks back "grows with the square" of its
years, and that thirty years with ten causes take half a minute. This has three causes. If exact
figures can't be had in that time, the user should be told so.

**What it did:** each year took nearly four times as long as the one before. It printed 2038 after
1 s, 2040 after 9 s, 2042 after 126 s and 2043 after 473 s, and I stopped it at eight minutes. At
that rate 2046 would take about seven hours. Standard error was empty.

### For the owner to decide
I saw each of these. They follow the rules as written, but could hurt a user.
1. **Should a thousands separator inside `min`, `max` or `if` be refused?** `min(rent, 1,500)` is read
   as the least of rent, 1 and 500. With rent revised from 1200 to 1390, the forecast is 1.00 and
   "didn't move", with code 0 and no warning. The report writes its own numbers with such commas, and
   a set or a plain sum refuses them.
2. **Should a total say which years it leaves out?** If the new set lacks 2028, the heading is "Total
   of 2 years, 2027 to 2029", with code 0. That can be quoted as the whole window's cost, which is the
   reason that NOTES.md gives for withholding a total when a year is withheld.
3. **Should a formula that the forecast doesn't use withhold the total?** A side figure that divides by
   zero in one year withholds that year, and so now the whole window, though every forecast is defined.
4. **Should a set whose last line has no line end get a warning?** One cut short inside its last
   number, from `1500` to `15`, is explained as a revision, with code 0.
