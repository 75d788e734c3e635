name,net_days,discount_percent,discount_days,late_fee,monthly_interest_percent,credit_limit,stop_after_days,stop_cost,essential,accepts_partial
Stone Mill,30,2,10,,1.5,6000,21,2500,yes,yes
Valley Dairy,14,,,35,,,10,1200,yes,no
Box & Bag,30,3,15,,1,,30,150,no,no
City Power,21,,,60,1.5,,,,no,yes
Oven Repair,30,,,,,,,,no,no
