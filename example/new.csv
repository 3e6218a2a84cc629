assumption,2027,2028,2029
rent,1260,1390,1450
admin_fee,80,85,88
households,53000,56500,58000
income,1500,1580,1640
tenant_share,30%,30%,30%
rent_cap,1300,1500,1500
