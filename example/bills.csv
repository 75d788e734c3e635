supplier,invoice,issued,due,amount,disputed
Stone Mill,M-311,2026-12-04,,2800.00,
Stone Mill,M-327,2026-12-18,,2650.00,
Stone Mill,M-340,2027-01-06,,2400.00,
Valley Dairy,7781,2026-12-18,,940.50,
Valley Dairy,7820,2026-12-30,,1010.25,
Valley Dairy,7835,2027-01-04,,380.00,yes
Box & Bag,BB-52,2026-11-25,,720.00,
Box & Bag,BB-67,2027-01-04,,1150.00,
City Power,DEC,2026-12-28,,1340.80,
Oven Repair,1094,2026-11-10,,1600.00,
