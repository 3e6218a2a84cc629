# A made-up school meals program, whose price per meal rises with each year's inflation.
cause Prices: inflation
cause Caseload: pupils

# The index builds on the year before, and on 1 in the first year.
index = previous(index, 1) * (1 + inflation)

# In millions of dollars a year, for 180 meals that cost $4 before the first year's inflation.
forecast = pupils * 180 * 4 * index / 1000000
