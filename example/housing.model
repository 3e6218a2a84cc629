# A made-up housing program, which pays the part of the rent that a tenant doesn't.
cause Prices: rent, admin_fee
cause Caseload: households
cause Incomes: income
cause Policy: tenant_share, rent_cap

covered_rent = min(rent, rent_cap)
subsidy = max(covered_rent - tenant_share * income, 0)

# In millions of dollars a year.
forecast = households * 12 * (subsidy + admin_fee) / 1000000
