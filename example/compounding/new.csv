assumption,2027,2028,2029
inflation,5%,4%,2%
pupils,500000,510000,520000
