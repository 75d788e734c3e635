name,date,amount,payroll
Wages,2027-01-15,5200.00,yes
Wages,2027-01-29,5200.00,yes
Rent,2027-02-01,2400.00,
Wages,2027-02-12,5200.00,yes
