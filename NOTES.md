# Notes

## Rules that must always hold
1. The contributions add exactly to the change in the forecast, and the printed column adds up too.
2. An assumption that's unchanged in a year and in all before it contributes zero: a cause that has
   only those gets zero, and one of them adds nothing to a revised cause. For an assumption that
   isn't carried, only that year counts.
3. A cause's contribution is its average effect over all the orders in which the causes could be
   applied, and reordering the causes changes nothing in the report.
4. A cause whose effect depends heavily on the order is always flagged, in a year and in the total.
5. A year is withheld just when one of its own formulas is undefined in some mixture, and that
   mixture is shown. Whatever reads an undefined value is undefined too, even through `previous`.
6. An explained year's figures are those that come of writing the earlier years out in full, with
   each assumption's values for all those years in its one cause. Revising a later year never
   changes an earlier year's explanation.
7. Each figure in the total is the exact sum of that figure over the years, before it's rounded. A
   withheld year withholds the total, since a sum of the others could be quoted as the cost of the
   whole window.
8. Asking for a total changes nothing that's printed for any year.
9. An assumption is warned about just when the forecast doesn't use it.
10. No warning changes the report or the exit code.

## Other rules
These are the ones that neither SPEC.md nor README.md gives.

### The model
- An assumption's or a formula's name is ASCII letters, digits and `_`, starts with a letter, and
  isn't `year` or `cause`.
- A cause's name is any text without `:`, `#` or a control character. It can't start with `*` or be
  `(rounding)`, which the report uses. Two can't differ only in case, but two that only look alike,
  such as with an extra space inside, are two causes.
- A line ends with LF or CR LF. A model is refused if a line goes on after a lone CR, or after
  another character that an editor may show as a line break.
- Blanks and a comment don't excuse a line of dashes, so `- - -` is refused too. Nor does a point or
  a `%` excuse a thousands separator, as in `5%,100` or `1,500.25`.
- A NAME in `previous` that's no assumption or formula, even `year` or `(a)`, is refused and named.
- A formula can nest 500 levels deep, counting itself as the first.

### The sets
- Both sets need a number for each assumption in each of their years, and no other rows. A blank
  cell, a thousands separator or an exponent such as `1e6` is refused, and so are two sets that share
  no year. The header's first cell is ignored, as are empty rows. The last line needs no line end.
- If a model has a `previous` anywhere, a set can't skip a year even past the end of the other. The
  refusal names each set that begins late or skips a year, with the earliest year that it lacks.
- Values are compared as numbers, so a change from `0.5` to `50%` isn't a revision.

### Arithmetic
- `-2^2` is -4, `2^3^2` is 512 and `0^0` is 1. Zero to a negative power divides by zero, and even
  `4 ^ 0.5` is undefined.
- In a set, `1/3%` is a third of a percent. In a formula, it's 1 divided by 3%.
- The branch that an `if` doesn't choose isn't worked out, and nor is a FIRST after the first year.
- A year works out the carried formulas of every earlier year, even of one that was withheld. So a
  power such as `2 ^ 10 ^ 30` there holds up the later years too.

### Withheld years
- A mixture is made of whole causes, so a formula that's undefined only when one cause is half
  revised doesn't withhold the year. A formula that the forecast doesn't use can withhold it.
- Of several undefined mixtures, the one shown has the fewest new causes, and ties go by name. It's
  shown with that year's values, and with the first trouble that its first undefined formula meets.

### The report
- Causes are listed by the size of their contribution, largest first, and ties by name.
- A half rounds away from zero. The heading's change is the difference of the two printed forecasts,
  so it can be one last digit away from the exact change.
- `--decimals` goes up to 255, and `--exact` overrides it.
- A flag goes by the exact figures, so a cause can be flagged though its effects all print as 0.00.
  A total of zero is flagged if any year's effects differ.
- Of several orders that give a flagged cause its lowest or its highest effect, the note names the one
  with the fewest causes before it, and ties go by name. A name there that has the word `and` or a
  `"` is quoted, as in a CSV file.
- A carried assumption's earlier revisions are listed in order, on a line after its own for this
  year. Its cause then counts as revised, even if its figure is zero, and so it's "old" or "new" in
  a withheld year's mixture.
- For what's carried, as for what's used, every mention counts: one in a FIRST, one in either branch
  of an `if`, and one that can't matter, as in `0 * a`.
- The total comes last, even after years that aren't compared. A report that stops has none.

### Warnings and crashes
- Unused assumptions are named once the input is accepted, before any year, in ASCII order, so `Z`
  comes before `a`.
- A year's five seconds go by the clock, in Python or in writing the figures out. Waiting for the
  report's reader, such as a pager, doesn't count. Reading the files and adding up the total aren't
  years, so they get no warning.
- If Python crashes or runs out of memory, the years already printed stand, and no later one is
  tried. The crash's details go to standard error, and then a line that names the year.
