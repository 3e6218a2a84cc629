2026: not compared, because only the old assumptions cover it

2027: the forecast rose by 68.04
  Old forecast  498.00
    Prices      +37.08  rent: 1200 to 1260
    Caseload    +30.96  households: 50000 to 53000
    Incomes       0.00  unchanged
    Policy        0.00  unchanged
  New forecast  566.04

2028: the forecast rose by 154.20
  Old forecast  524.48
  * Prices      +70.16  rent: 1240 to 1390
                        admin_fee: 82 to 85
    Caseload    +60.32  households: 51000 to 56500
  * Policy      +29.52  rent_cap: 1300 to 1500
    Incomes      -5.81  income: 1550 to 1580
    (rounding)   +0.01
  New forecast  678.68
  * Prices depends heavily on the other causes. Its effect ranges between:
       +38.56  if applied first
      +103.73  if applied after Caseload and Policy
  * Policy depends heavily on the other causes. Its effect ranges between:
        0.00  if applied first
      +61.02  if applied after Caseload and Prices

2029: not compared, because only the new assumptions cover it
