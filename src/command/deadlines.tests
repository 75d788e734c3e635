// Plans with promised bills, and with bills that reach the waiting limit.
import server/scenarios
import ../main { listing, run_on }
import ../sheets { Sheets, example, example_policy, numbered }

test "a promised bill is paid on the last payment day in time, though it isn't due" with scenarios {
  client = Sheets {
    suppliers: [
      "Oven Repair,30,0.00,0,0.00,0.00,,,0.00,no,no",
      "Printer,30,0.00,0,0.00,0.00,,,0.00,no,no",
    ],
    bills: [
      "Oven Repair,1094,2027-01-06,2027-02-05,1600.00,no,2027-01-20",
      "Printer,P-7,2026-12-25,2027-01-24,300.00,no,",
    ],
  }

  run = run_on(client, "--cash 4000.00 --cushion 500.00 --weeks 3")
  expect run.exit_code == 0
  expect run.stdout == """
    Plan for 3 weeks from 2027-01-08
      Lowest cash                  2,100.00 on 2027-01-22
      Cushion                      500.00
      Payrolls listed              none
      Cost of deferrals and stops  0.00

    2027-01-08: pay 0.00, and end the day with 4,000.00

    2027-01-15: pay 1,600.00, and end the day with 2,400.00
      Pay          Invoice    Amount  Discount  Still owed  Why
      Oven Repair  1094     1,600.00         -           -  was promised

    2027-01-22: pay 300.00, and end the day with 2,100.00
      Pay      Invoice  Amount  Discount  Still owed  Why
      Printer  P-7      300.00         -           -  is due

    Every bill, as of 2027-01-29
      Supplier     Invoice    Billed      Paid  Discount  Deferred  Price
      Oven Repair  1094     1,600.00  1,600.00         -         -      -
      Printer      P-7        300.00    300.00         -         -      -
      Total                 1,900.00  1,900.00         -         -      -

    """
}

test "a promised bill is paid sooner for the usual reasons, and takes the discount that it earns"
    with scenarios {
  client = Sheets {
    suppliers: [
      "Mill,30,2.00,10,0.00,0.00,,,0.00,no,no",
      "Dairy,30,0.00,0,0.00,0.00,,10,1200.00,yes,no",
      "Oven Repair,30,0.00,0,0.00,0.00,,,0.00,no,no",
    ],
    bills: [
      "Mill,M-1,2027-01-03,2027-02-02,1000.00,no,2027-01-28",
      "Mill,M-2,2027-01-07,2027-02-06,500.00,no,2027-01-15",
      "Dairy,7781,2026-12-18,2027-01-01,940.50,no,2027-01-11",
      "Oven Repair,1094,2026-10-12,2026-11-11,1600.00,no,2027-01-11",
      "Oven Repair,1101,2026-12-11,2027-01-10,200.00,no,2027-01-23",
    ],
  }

  run = run_on(client, "--cash 9000.00 --cushion 500.00 --weeks 3 --csv payments")
  expect run.exit_code == 0
  expect run.stdout == """
    date,supplier,invoice,amount,discount,still_owed,reason,uses_cushion,counts_on_receipts
    2027-01-08,Mill,M-1,980.00,20.00,0.00,discount,false,false
    2027-01-08,Dairy,7781,940.50,0.00,0.00,deliveries,false,false
    2027-01-08,Oven Repair,1094,1600.00,0.00,0.00,promised,false,false
    2027-01-08,Oven Repair,1101,200.00,0.00,0.00,due,false,false
    2027-01-15,Mill,M-2,490.00,10.00,0.00,promised,false,false

    """
}

test "a promise for the first payment day after the plan changes nothing" with scenarios {
  client = Sheets {
    suppliers: ["Oven Repair,30,0.00,0,0.00,0.00,,,0.00,no,no"],
    bills: [
      "Oven Repair,1094,2027-01-06,2027-02-05,1600.00,no,2027-01-21",
      "Oven Repair,1101,2027-01-06,2027-02-05,200.00,no,2027-01-22",
    ],
  }

  run = run_on(client, "--cash 4000.00 --cushion 500.00 --weeks 2")
  expect run.exit_code == 0
  expect run.stdout == """
    Plan for 2 weeks from 2027-01-08
      Lowest cash                  2,400.00 on 2027-01-15
      Cushion                      500.00
      Payrolls listed              none
      Cost of deferrals and stops  0.00

    2027-01-08: pay 0.00, and end the day with 4,000.00

    2027-01-15: pay 1,600.00, and end the day with 2,400.00
      Pay          Invoice    Amount  Discount  Still owed  Why
      Oven Repair  1094     1,600.00         -           -  was promised

    Every bill, as of 2027-01-22
      Supplier     Invoice    Billed      Paid  Discount  Deferred  Price
      Oven Repair  1094     1,600.00  1,600.00         -         -      -
      Oven Repair  1101       200.00         -         -    200.00      -
      Total                 1,800.00  1,600.00         -    200.00      -

    """
}

test "a promise with no payment day in time is reported, and paid on the first one" with scenarios {
  client = Sheets {
    suppliers: [
      "Printer,30,0.00,0,0.00,0.00,,,0.00,no,no",
      "Oven Repair,30,0.00,0,0.00,0.00,,,0.00,no,no",
    ],
    bills: [
      "Printer,P-9,2027-01-10,2027-02-09,300.00,no,2027-01-13",
      "Oven Repair,1094,2026-12-29,2027-01-28,1600.00,no,2027-01-07",
    ],
  }

  run = run_on(client, "--cash 4000.00 --cushion 500.00 --weeks 2")
  expect run.exit_code == 0
  expect run.stdout == """
    Plan for 2 weeks from 2027-01-08
      Lowest cash                  2,100.00 on 2027-01-15
      Cushion                      500.00
      Payrolls listed              none
      Cost of deferrals and stops  0.00

    Warnings
      Printer P-9 was promised by 2027-01-13, and isn't paid by then.
      Oven Repair 1094 was promised by 2027-01-07, and isn't paid by then.

    2027-01-08: pay 1,600.00, and end the day with 2,400.00
      Pay          Invoice    Amount  Discount  Still owed  Why
      Oven Repair  1094     1,600.00         -           -  was promised

    2027-01-15: pay 300.00, and end the day with 2,100.00
      Pay      Invoice  Amount  Discount  Still owed  Why
      Printer  P-9      300.00         -           -  was promised

    Every bill, as of 2027-01-22
      Supplier     Invoice    Billed      Paid  Discount  Deferred  Price
      Printer      P-9        300.00    300.00         -         -      -
      Oven Repair  1094     1,600.00  1,600.00         -         -      -
      Total                 1,900.00  1,900.00         -         -      -

    """
}

test "two small promises are kept before a large one, and a disputed one is broken" with scenarios {
  client = Sheets {
    suppliers: [
      "Oven,30,0.00,0,0.00,0.00,,,0.00,no,no",
      "Printer,30,0.00,0,0.00,0.00,,,0.00,no,no",
    ],
    bills: [
      "Oven,1094,2027-01-04,2027-02-03,500.00,no,2027-01-10",
      "Printer,P-7,2027-01-04,2027-02-03,250.00,no,2027-01-11",
      "Printer,P-8,2027-01-04,2027-02-03,250.00,no,2027-01-12",
      "Printer,P-9,2027-01-04,2027-02-03,10.00,yes,2027-01-13",
    ],
  }

  run = run_on(client, "--cash 1000.00 --cushion 500.00 --weeks 1")
  expect run.exit_code == 0
  expect run.stdout == """
    Plan for 1 week from 2027-01-08
      Lowest cash                  500.00 on 2027-01-08
      Cushion                      500.00
      Payrolls listed              none
      Cost of deferrals and stops  0.00

    Warnings
      Oven 1094 was promised by 2027-01-10, and isn't paid by then.
      Printer P-9 was promised by 2027-01-13, and isn't paid by then.

    2027-01-08: pay 500.00, and end the day with 500.00
      Pay      Invoice  Amount  Discount  Still owed  Why
      Printer  P-7      250.00         -           -  was promised
      Printer  P-8      250.00         -           -  was promised

    Every bill, as of 2027-01-15
      Supplier  Invoice    Billed    Paid  Discount  Deferred  Price
      Oven      1094       500.00       -         -    500.00      -
      Printer   P-7        250.00  250.00         -         -      -
      Printer   P-8        250.00  250.00         -         -      -
      Printer   P-9         10.00       -         -     10.00      -  disputed
      Total              1,010.00  500.00         -    510.00      -

    """
}

test "broken promises are listed as entered, after essential stops and before overlong waits"
    with scenarios {
  client = Sheets {
    suppliers: example().suppliers,
    bills: [
      "Oven Repair,1094,2026-11-10,,1600.00,,2027-01-20",
      "Valley Dairy,7781,2026-12-18,,940.50,,2027-01-07",
    ],
  }

  run = run_on(client, "{example_policy} --cash 100")
  expect run.exit_code == 0
  expect run.stdout.split_text("\n\n").get(1) == """
    Warnings
      Cash falls below the cushion, to 100.00 on 2027-01-08.
      Valley Dairy is essential, and won't deliver for 4 weeks, first on 2027-01-08.
      Oven Repair 1094 was promised by 2027-01-20, and isn't paid by then.
      Valley Dairy 7781 was promised by 2027-01-07, and isn't paid by then.
      Oven Repair 1094 waits beyond the limit, from the week of 2027-01-22.
    """
}

test "a promise comes ahead of the waiting limit" with scenarios {
  client = Sheets {
    suppliers: [
      "Printer,30,0.00,0,0.00,0.00,,,0.00,no,no",
      "Oven Repair,30,0.00,0,0.00,0.00,,,0.00,no,no",
    ],
    bills: [
      "Printer,P-7,2026-10-12,2026-11-11,900.00,no,",
      "Oven Repair,1094,2026-12-29,2027-01-28,1000.00,no,2027-01-14",
    ],
    receipts: ["Sales,2027-01-13,900.00,,"],
  }

  run = run_on(client, "--cash 1600.00 --cushion 500.00 --weeks 2")
  expect run.exit_code == 0
  expect run.stdout == """
    Plan for 2 weeks from 2027-01-08
      Lowest cash                  600.00 on 2027-01-08
      Cushion                      500.00
      Payrolls listed              none
      Cost of deferrals and stops  0.00

    Warnings
      Printer P-7 waits beyond the limit, from the week of 2027-01-08.

    2027-01-08: pay 1,000.00, and end the day with 600.00
      Pay          Invoice    Amount  Discount  Still owed  Why
      Oven Repair  1094     1,000.00         -           -  was promised
      Defer    Invoice  Amount  Lost discount  Late fee  Interest  Price  Days late
      Printer  P-7      900.00              -         -         -      -         65  over the limit

    2027-01-15: pay 900.00, and end the day with 600.00
      Pay      Invoice  Amount  Discount  Still owed  Why
      Printer  P-7      900.00         -           -  can't wait any longer

    Every bill, as of 2027-01-22
      Supplier     Invoice    Billed      Paid  Discount  Deferred  Price
      Printer      P-7        900.00    900.00         -         -      -
      Oven Repair  1094     1,000.00  1,000.00         -         -      -
      Total                 1,900.00  1,900.00         -         -      -

    """
}

test "a promise comes ahead of a discount and a late fee" with scenarios {
  client = Sheets {
    suppliers: [
      "Oven Repair,30,0.00,0,0.00,0.00,,,0.00,no,no",
      "Mill,30,2.00,10,0.00,0.00,,,0.00,no,no",
      "Power,30,0.00,0,60.00,0.00,,,0.00,no,no",
    ],
    bills: [
      "Oven Repair,1094,2026-11-29,2026-12-29,1600.00,no,2027-01-08",
      "Mill,M-1,2027-01-03,2027-02-02,1000.00,no,",
      "Power,DEC,2026-12-12,2027-01-11,600.00,no,",
    ],
    receipts: ["Sales,2027-01-12,700.00,,"],
  }

  run = run_on(client, "--cash 2100.00 --cushion 500.00 --weeks 2")
  expect run.exit_code == 0
  expect run.stdout == """
    Plan for 2 weeks from 2027-01-08
      Lowest cash                  500.00 on 2027-01-08
      Cushion                      500.00
      Payrolls listed              none
      Cost of deferrals and stops  80.00

    2027-01-08: pay 1,600.00, and end the day with 500.00
      Pay          Invoice    Amount  Discount  Still owed  Why
      Oven Repair  1094     1,600.00         -           -  was promised
      Defer  Invoice    Amount  Lost discount  Late fee  Interest  Price  Days late
      Mill   M-1      1,000.00          20.00         -         -  20.00          -
      Power  DEC        600.00              -     60.00         -  60.00          4

    2027-01-15: pay 600.00, and end the day with 600.00
      Pay    Invoice  Amount  Discount  Still owed  Why
      Power  DEC      600.00         -           -  is due

    Every bill, as of 2027-01-22
      Supplier     Invoice    Billed      Paid  Discount  Deferred  Price
      Oven Repair  1094     1,600.00  1,600.00         -         -      -
      Mill         M-1      1,000.00         -         -  1,000.00  20.00
      Power        DEC        600.00    600.00         -         -  60.00
      Total                 3,200.00  2,200.00         -  1,000.00  80.00

    """
}

test "cash is kept back for a later promise, though interest runs on another bill" with scenarios {
  client = Sheets {
    suppliers: [
      "Power,30,0.00,0,0.00,1.50,,,0.00,no,yes",
      "Oven Repair,30,0.00,0,0.00,0.00,,,0.00,no,no",
    ],
    bills: [
      "Power,DEC,2026-11-29,2026-12-29,2000.00,no,",
      "Oven Repair,1094,2026-12-29,2027-01-28,1600.00,no,2027-01-17",
    ],
  }

  run = run_on(client, "--cash 2500.00 --cushion 500.00 --weeks 2")
  expect run.exit_code == 0
  expect run.stdout == """
    Plan for 2 weeks from 2027-01-08
      Lowest cash                  500.00 on 2027-01-15
      Cushion                      500.00
      Payrolls listed              none
      Cost of deferrals and stops  11.20

    2027-01-08: pay 400.00, and end the day with 2,100.00
      Pay    Invoice  Amount  Discount  Still owed  Why
      Power  DEC      400.00         -    1,600.00  avoids late charges
      Defer  Invoice    Amount  Lost discount  Late fee  Interest  Price  Days late
      Power  DEC      1,600.00              -         -      5.60   5.60         17

    2027-01-15: pay 1,600.00, and end the day with 500.00
      Pay          Invoice    Amount  Discount  Still owed  Why
      Oven Repair  1094     1,600.00         -           -  was promised
      Defer  Invoice    Amount  Lost discount  Late fee  Interest  Price  Days late
      Power  DEC      1,600.00              -         -      5.60   5.60         24

    Every bill, as of 2027-01-22
      Supplier     Invoice    Billed      Paid  Discount  Deferred  Price
      Power        DEC      2,000.00    400.00         -  1,600.00  11.20
      Oven Repair  1094     1,600.00  1,600.00         -         -      -
      Total                 3,600.00  2,000.00         -  1,600.00  11.20

    """
}

test "the waiting limit comes ahead of a late fee" with scenarios {
  client = Sheets {
    suppliers: [
      "Gas,30,0.00,0,90.00,0.00,,,0.00,no,no",
      "Printer,30,0.00,0,0.00,0.00,,,0.00,no,no",
    ],
    bills: [
      "Gas,G-1,2026-12-12,2027-01-11,500.00,no,",
      "Printer,P-7,2026-11-15,2026-12-15,500.00,no,",
    ],
  }

  run = run_on(client, "--cash 1000.00 --cushion 500.00 --weeks 1 --wait-limit 30")
  expect run.exit_code == 0
  expect run.stdout == """
    Plan for 1 week from 2027-01-08
      Lowest cash                  500.00 on 2027-01-08
      Cushion                      500.00
      Payrolls listed              none
      Cost of deferrals and stops  90.00

    2027-01-08: pay 500.00, and end the day with 500.00
      Pay      Invoice  Amount  Discount  Still owed  Why
      Printer  P-7      500.00         -           -  can't wait any longer
      Defer  Invoice  Amount  Lost discount  Late fee  Interest  Price  Days late
      Gas    G-1      500.00              -     90.00         -  90.00          4

    Every bill, as of 2027-01-15
      Supplier  Invoice    Billed    Paid  Discount  Deferred  Price
      Gas       G-1        500.00       -         -    500.00  90.00
      Printer   P-7        500.00  500.00         -         -      -
      Total              1,000.00  500.00         -    500.00  90.00

    """
}

test "over 52 weeks, a promise or the waiting limit still comes ahead of essential discounts"
    with scenarios {
  set_time_limit(120s)
  (oven, reason) = each(
    ("Oven,1094,2027-01-04,2027-02-03,6000.00,no,2027-01-11", "promised"),
    ("Oven,1094,2026-10-12,2026-11-11,6000.00,no,", "wait_limit"),
  )

  client = Sheets {
    suppliers: [
      "Mill,14,3.00,10,0.00,0.00,,0,1000.00,yes,no", "Oven,30,0.00,0,0.00,0.00,,,0.00,no,no",
    ],
    bills: numbered("Mill,M", 60, ",2027-01-01,2027-01-15,100.00,no,") + [oven],
    receipts: ["Sales,2027-01-15,50000.00,,"],
  }

  run = run_on(client, "--cash 7000 --cushion 1000 --weeks 52 --csv payments")
  expect run == listing(
    ["2027-01-08,Oven,1094,6000.00,0.00,0.00,{reason},false,false"]
      + numbered("2027-01-15,Mill,M", 60, ",100.00,0.00,0.00,deliveries,false,false")
  )
}
