assumption,2027,2028,2029
inflation,2%,2%,2%
pupils,500000,505000,510000
