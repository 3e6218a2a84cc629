# Notes

## Open questions
- **When does an effect depend "heavily" on the others?** SPEC.md gives no measure. A cause is
  flagged when the gap between its lowest and highest effect, over all orders, is more than half the
  size of its contribution. `--flag-above` changes that share.
- **How do rounded figures "add exactly"?** Each figure is rounded to the nearest, and what that
  leaves over is printed on a line of its own. Nudging a cause's figure instead would favor one of
  two equal causes. `--exact` prints the fractions, which need no such line.
- **What if the two sets cover different years,** as when the budget window has moved? The years
  that both cover are explained, and the others are named as not compared.
- **Can a formula use an earlier year's result?** It can't, so that each year is explained or
  withheld on its own. Growth is given as a level for each year, or as a power of `year`.
- **Should the work have a limit?** SPEC.md gives none, so there's none. Dozens of revised causes,
  or a power such as `2 ^ 10 ^ 30`, run until they're interrupted or memory runs out. A dozen causes
  that all feed a divisor can take a minute a year, with no warning. A limit would end those runs,
  but would also refuse some that could have finished.
- **Is a mixture made of whole causes?** It is: a cause's assumptions are all old or all new. So a
  formula that's undefined only when one cause is half revised doesn't withhold the year. Mixing
  single assumptions would withhold more years, for mixtures that no figure uses.
- **Is a root undefined?** Any power that isn't whole withholds the year, even `4 ^ 0.5`, since most
  roots aren't fractions. So a half year's growth, `(1 + r) ^ 0.5`, has to be given as an assumption.
  The alternative is to approximate roots, and then the figures wouldn't be exact.
- **Should a tiny cause be flagged?** The flag goes by the exact figures, so a cause can be starred
  though its effects all print as 0.00. The alternative is to flag only a range that shows.
- **What does `1/3%` mean?** In a set it's one number, a third of a percent. In a formula `/`
  divides, so it's 1 divided by 3%, as in a spreadsheet. A set could refuse it instead.

## Rules that must always hold
1. The contributions add exactly to the change in the forecast, and the printed column adds up too.
2. An unchanged assumption contributes zero: a cause whose assumptions didn't change gets zero, and
   one unchanged assumption adds nothing to a revised cause.
3. Reordering the causes changes nothing.
4. A cause's contribution is its average effect over all the orders in which the causes could be
   applied.
5. If any mixture makes a formula undefined, that year's explanation is withheld and the mixture is
   shown.
6. A cause whose effect depends heavily on the others is flagged.

## Other rules
- The heading's change is the difference of the two printed forecasts, so it can be one last digit
  away from the exact change. A half rounds away from zero.
- Causes are listed by the size of their contribution, largest first, and ties by name.
- Of several undefined mixtures, the one shown has the fewest new causes, and ties go by name. The
  formula named is the first that's undefined in it. A flag's note picks among ties the same way.
- A formula that the forecast doesn't use can still withhold a year. The branch that an `if` doesn't
  choose can't, since it isn't worked out.
- `-2^2` is -4, `2^3^2` is 512 and `0^0` is 1. Zero to a negative power divides by zero.
- Values are compared as numbers, so a change from `0.5` to `50%` isn't a revision.
- Both sets need a number for each assumption in each of their years, and no other rows. A blank
  cell, a thousands separator or an exponent such as `1e6` is refused, and so are two sets that share
  no year. The header's first cell is ignored, as are empty rows.
- An assumption's or a formula's name is ASCII letters, digits and `_`, starts with a letter, and
  isn't `year` or `cause`. A cause's name is any text without `:`, `#` or a control character, and
  two can't differ only in case. It can't start with `*` or be `(rounding)`, which the report uses.
  Two names that only look alike, such as with an extra space inside, are two causes.
- After "if applied after", a name that has the word `and` or a `"` is quoted, as in a CSV file.
- A line ends with LF or CR LF. A model is refused if a line goes on after a lone CR, or after
  another character that an editor may show as a line break.
- A formula can nest 500 levels deep, counting itself as the first.
- `--decimals` goes up to 255, and `--exact` overrides it.
- A year with 16 or more revised causes gets a warning on standard error, and is still worked out.
- If Python crashes or runs out of memory, the years already printed stand, and no later one is
  tried. The crash's details go to standard error, and then a line that names the year.
