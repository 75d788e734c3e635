Plan for 4 weeks from 2027-01-08
  Lowest cash                  2,000.00 on 2027-01-15
  Cushion                      2,000.00
  Payrolls listed              up to 2027-02-12
  Cost of deferrals and stops  209.14

2027-01-08: pay 3,200.00, and end the day with 3,300.00
  Pay           Invoice    Amount  Discount  Still owed  Why
  Stone Mill    M-311    2,259.50         -      540.50  keeps deliveries coming
  Valley Dairy  7781       940.50         -           -  keeps deliveries coming
  Defer         Invoice    Amount  Lost discount  Late fee  Interest  Price  Days late
  Stone Mill    M-311      540.50              -         -      1.89   1.89         12
  Valley Dairy  7820     1,010.25              -     35.00         -  35.00          2
  Box & Bag     BB-52      720.00              -         -      1.68   1.68         21
  Oven Repair   1094     1,600.00              -         -         -      -         36

2027-01-15: pay 0.00, and end the day with 2,000.00
  Defer         Invoice    Amount  Lost discount  Late fee  Interest  Price  Days late
  Stone Mill    M-311      540.50              -         -      1.89   1.89         19
  Stone Mill    M-327    2,650.00              -         -      6.63   6.63          5
  Stone Mill    M-340    2,400.00          48.00         -         -  48.00          -
  Valley Dairy  7820     1,010.25              -         -         -      -          9
  Box & Bag     BB-52      720.00              -         -      1.68   1.68         28
  Box & Bag     BB-67    1,150.00          34.50         -         -  34.50          -
  City Power    DEC      1,340.80              -     60.00      2.68  62.68          4
  Oven Repair   1094     1,600.00              -         -         -      -         43

2027-01-22: pay 5,800.00, and end the day with 3,300.00
  Pay           Invoice    Amount  Discount  Still owed  Why
  Stone Mill    M-311      540.50         -           -  keeps deliveries coming
  Stone Mill    M-327    1,929.25         -      720.75  avoids late charges
  Valley Dairy  7820     1,010.25         -           -  keeps deliveries coming
  Box & Bag     BB-52      720.00         -           -  keeps deliveries coming
  Oven Repair   1094     1,600.00         -           -  can't wait any longer
  Defer       Invoice    Amount  Lost discount  Late fee  Interest  Price  Days late
  Stone Mill  M-327      720.75              -         -      2.52   2.52         12
  City Power  DEC      1,340.80              -         -      4.69   4.69         11

2027-01-29: pay 0.00, and end the day with 2,000.00
  Defer       Invoice    Amount  Lost discount  Late fee  Interest  Price  Days late
  Stone Mill  M-327      720.75              -         -      2.52   2.52         19
  Box & Bag   BB-67    1,150.00              -         -      0.77   0.77          2
  City Power  DEC      1,340.80              -         -      4.69   4.69         18

Every bill, as of 2027-02-05
  Supplier      Invoice     Billed      Paid  Discount  Deferred   Price
  Stone Mill    M-311     2,800.00  2,800.00         -         -    3.78
  Stone Mill    M-327     2,650.00  1,929.25         -    720.75   11.67
  Stone Mill    M-340     2,400.00         -         -  2,400.00   48.00
  Valley Dairy  7781        940.50    940.50         -         -       -
  Valley Dairy  7820      1,010.25  1,010.25         -         -   35.00
  Valley Dairy  7835        380.00         -         -    380.00       -  disputed
  Box & Bag     BB-52       720.00    720.00         -         -    3.36
  Box & Bag     BB-67     1,150.00         -         -  1,150.00   35.27
  City Power    DEC       1,340.80         -         -  1,340.80   72.06
  Oven Repair   1094      1,600.00  1,600.00         -         -       -
  Total                  14,991.55  9,000.00         -  5,991.55  209.14
