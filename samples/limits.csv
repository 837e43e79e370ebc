household_size,monthly_limit
1,1650
2,2230
3,2810
4,3390
additional,580
