# Notes

## Open questions
- Should waiting for the report's reader count toward a year's five seconds? The ticket says "for
  whatever reason", but a run that's paused in a pager isn't "slow to work out". So for now it doesn't.

## Rules that must always hold
1. The contributions add exactly to the change in the forecast, and the printed column adds up too.
2. An assumption that's unchanged in a year and in all before it contributes zero: a cause that has
   only those gets zero, and one of them adds nothing to a revised cause. For an assumption that
   isn't carried, only that year counts.
3. Reordering the causes changes nothing.
4. A cause's contribution is its average effect over all the orders in which the causes could be
   applied.
5. A year is withheld just when one of its own formulas is undefined in some mixture, and that
   mixture is shown. Whatever reads an undefined value is undefined too, even through `previous`.
6. A cause whose effect depends heavily on the others is flagged.
7. An explained year's figures are those that come of writing the earlier years out in full, with
   each assumption's values for all those years in its one cause.
8. Revising a later year never changes an earlier year's explanation.
9. Each figure in the total is the exact sum of that figure over the years, before it's rounded.
10. Asking for a total changes nothing that's printed for any year.
11. A withheld year withholds the total, since a sum of the others could be quoted as the cost of
    the whole window.
12. An assumption is warned about just when the forecast doesn't use it.
13. No warning changes the report or the exit code.
14. A cause whose total depends heavily on the order is always starred in the total.

## Other rules
- A mixture is made of whole causes: a cause's assumptions are all old or all new, in every year. So
  a formula that's undefined only when one cause is half revised doesn't withhold the year.
- `previous(NAME, FIRST)` is NAME's value in the year before, in the same mixture. NAME is any
  assumption or formula, wherever it's defined. Anything else there, even `year` or `(a)`, is
  refused and named. FIRST is worked out only in the first year. `previous` can still be a name.
- If a model has a `previous` anywhere, both sets have to begin in the same year and skip none, even
  past the end of the shorter one. Each set that breaks this is named, with the earliest year that
  it lacks.
- The years that both sets cover are explained, and the others are named as not compared.
- An assumption is carried if it's the NAME of some `previous`, or if a formula that's such a NAME
  mentions it, directly or through other formulas. A mention in a FIRST or in either branch of an
  `if` counts.
- A carried assumption's earlier revisions are listed in order, on a line after its own for this
  year. Its cause then counts as revised, even if its figure is zero, and so it's "old" or "new" in
  a withheld year's mixture. Other assumptions' earlier revisions aren't mentioned.
- A withheld year's mixture is shown with that year's values. If the first trouble that its first
  undefined formula meets began in an earlier year, the formula and year where it began are named.
- A flag goes by the exact figures, so a cause can be starred though its effects all print as 0.00.
- Each figure is rounded to the nearest, and what that leaves over has a line of its own.
- The work has no limit. Dozens of revised causes, or a power such as `2 ^ 10 ^ 30`, run until
  they're interrupted or memory runs out. A year works out the carried formulas of every earlier
  year, even of one that was withheld, so such a power there holds up the later years too.
- Any power that isn't whole is undefined, even `4 ^ 0.5`.
- A formula is refused at a comma that's straight after a number and straight before exactly three
  digits. The number may have a point or a `%`, and so may the digits, as in `5%,100` or `1,500.25`.
- In a set, `1/3%` is a third of a percent. In a formula, it's 1 divided by 3%.
- The heading's change is the difference of the two printed forecasts, so it can be one last digit
  away from the exact change. A half rounds away from zero.
- Causes are listed by the size of their contribution, largest first, and ties by name.
- Of several undefined mixtures, the one shown has the fewest new causes, and ties go by name. The
  trouble named is that of its first undefined formula. A flag's note picks among ties the same way.
- A formula that the forecast doesn't use can still withhold a year, and so the total. The branch
  that an `if` doesn't choose can't, since it isn't worked out.
- `-2^2` is -4, `2^3^2` is 512 and `0^0` is 1. Zero to a negative power divides by zero.
- Values are compared as numbers, so a change from `0.5` to `50%` isn't a revision.
- Both sets need a number for each assumption in each of their years, and no other rows. A blank
  cell, a thousands separator or an exponent such as `1e6` is refused, and so are two sets that share
  no year. The header's first cell is ignored, as are empty rows. The last line needs no line end.
- An assumption's or a formula's name is ASCII letters, digits and `_`, starts with a letter, and
  isn't `year` or `cause`. A cause's name is any text without `:`, `#` or a control character, and
  two can't differ only in case. It can't start with `*` or be `(rounding)`, which the report uses.
  Two names that only look alike, such as with an extra space inside, are two causes.
- After "if applied after", a name that has the word `and` or a `"` is quoted, as in a CSV file.
- A line ends with LF or CR LF. A model is refused if a line goes on after a lone CR, or after
  another character that an editor may show as a line break.
- A model is refused if a line has only two or more dashes, apart from blanks and a comment. Blanks
  between the dashes make no difference, so `- - -` is refused too.
- A formula can nest 500 levels deep, counting itself as the first.
- `--decimals` goes up to 255, and `--exact` overrides it.
- Unused assumptions are named once the input is accepted, before any year, in ASCII order, so `Z`
  comes before `a`. A mention counts even if it can't matter, as in `0 * a`.
- A year with 16 or more revised causes gets a warning on standard error, and is still worked out.
- The first year to take five seconds gets a warning right then, and no later one does. That's time
  by the clock, in Python or in writing the figures out. It leaves out waiting for the report's
  reader, such as a pager. Reading the files and adding up the total aren't years, so they get none.
- If Python crashes or runs out of memory, the years already printed stand, and no later one is
  tried. The crash's details go to standard error, and then a line that names the year.
- The total's heading counts the years that both sets cover, so with gaps it can be "3 years, 2027 to
  2035". The total comes last, even after years that aren't compared. A report that stops has none.
- In the total, a cause is "unchanged" only if it is in every year, so revisions that cancel out get
  a bare zero. If it's starred in some year, its note lists those years. Otherwise it's starred just
  if each year's highest effect minus its lowest adds up to more than the `--flag-above` share of the
  size of its total. Both are exact, so a total of zero is starred if any year's effects differ.
