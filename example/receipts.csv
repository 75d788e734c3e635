name,date,amount
Shop takings,2027-01-11,3900.00
Shop takings,2027-01-18,3900.00
Hotel account,2027-01-21,3200.00
Shop takings,2027-01-25,3900.00
Shop takings,2027-02-01,3900.00
Shop takings,2027-02-08,3900.00
