Total of 2 years, 2027 to 2028: the forecast rose by 222.24
  Old forecast  1,022.48
  * Prices       +107.24
    Caseload      +91.28
  * Policy        +29.52
    Incomes        -5.81
    (rounding)     +0.01
  New forecast  1,244.72
  * Prices depends heavily on the other causes in 2028.
  * Policy depends heavily on the other causes in 2028.
