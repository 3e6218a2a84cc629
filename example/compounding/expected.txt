2027: the forecast rose by 10.80
  Old forecast  367.20
    Prices      +10.80  inflation: 2% to 5%
    Caseload      0.00  unchanged
  New forecast  378.00

2028: the forecast rose by 22.69
  Old forecast  378.29
    Prices      +18.85  inflation: 2% to 4%
                        inflation: revised earlier, in 2027
    Caseload     +3.84  pupils: 505000 to 510000
  New forecast  400.98

2029: the forecast rose by 27.34
  Old forecast  389.68
    Prices      +19.52  inflation: revised earlier, in 2027, 2028
    Caseload     +7.83  pupils: 510000 to 520000
    (rounding)   -0.01
  New forecast  417.02
