household_size,monthly_limit
1,2640
2,3568
3,4496
4,5424
additional,928
