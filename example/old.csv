assumption,2026,2027,2028
rent,1150,1200,1240
admin_fee,80,80,82
households,49000,50000,51000
income,1450,1500,1550
tenant_share,30%,30%,30%
rent_cap,1300,1300,1300
