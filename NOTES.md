# Notes

## Open questions
- **When does an effect depend "heavily" on the others?** SPEC.md gives no measure. A cause is
  flagged when the gap between its lowest and highest effect, over all orders, is more than half the
  size of its contribution. `--flag-above` changes that share.
- **How do rounded figures "add exactly"?** Each figure is rounded to the nearest, and what that
  leaves over is printed on a line of its own. Nudging a cause's figure instead would favor one of
  two equal causes. `--exact` prints the fractions, which need no such line.
- **What if the two sets cover different years,** as when the budget window has moved? The years
  that both cover are explained, and the others are named as not compared.
- **Can a formula use an earlier year's result?** It can't, so that each year is explained or
  withheld on its own. Growth is given as a level for each year, or as a power of `year`.

## Rules that must always hold
1. The contributions add exactly to the change in the forecast, and the printed column adds up too.
2. A cause whose assumptions didn't change contributes zero.
3. Reordering the causes changes nothing.
4. A cause's contribution is its average effect over all the orders in which the causes could be
   applied.
5. If any mixture makes a formula undefined, that year's explanation is withheld and the mixture is
   shown.
6. A cause whose effect depends heavily on the others is flagged.
