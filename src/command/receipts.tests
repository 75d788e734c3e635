// Plans with receipts that may come late or short.
import server/scenarios
import ../main { run_on }
import ../sheets { Headings, Sheets, example, example_policy }

test "the summary counts the doubtful receipts, at their expected amounts" with scenarios {
  var client = example()
  client.headings.receipts = "name,date,amount,latest,at_least"
  client.receipts = [
    "Hotel,2027-01-12,4000,2027-01-26,",
    "Sublet,2027-01-12,100,2027-01-12,100",
    "Shop,2027-01-13,500,,300",
  ]

  expect run_on(client, "{example_policy} --cash 6500").stdout.lines()[3..5] == [
    "  Payrolls listed              up to 2027-02-12",
    "  Doubtful receipts            2, for 4,500.00",
  ]
}

test "a bill waits for a receipt that payroll needs, and its list counts on it" with scenarios {
  client = Sheets {
    suppliers: ["Oven Repair,30,0.00,0,0.00,0.00,,,0.00,no,no"],
    bills: ["Oven Repair,1094,2026-11-29,2026-12-29,1500.00,no,"],
    receipts: ["Hotel,2027-01-12,4000.00,2027-01-26,"],
    obligations: ["Wages,2027-01-15,5000.00,yes"],
  }

  run = run_on(client, "--cash 6000.00 --cushion 500.00 --weeks 2")
  expect run.exit_code == 0
  expect run.stdout == """
    Plan for 2 weeks from 2027-01-08
      Lowest cash                  3,500.00 on 2027-01-15
      Cushion                      500.00
      Payrolls listed              up to 2027-01-15
      Doubtful receipts            1, for 4,000.00
      Cost of deferrals and stops  0.00

    2027-01-08: pay 0.00, and end the day with 6,000.00
      Defer        Invoice    Amount  Lost discount  Late fee  Interest  Price  Days late
      Oven Repair  1094     1,500.00              -         -         -      -         17

    2027-01-15: pay 1,500.00, and end the day with 3,500.00
      Counts on Hotel: 4,000.00, expected 2027-01-12
      Pay          Invoice    Amount  Discount  Still owed  Why
      Oven Repair  1094     1,500.00         -           -  is due

    Every bill, as of 2027-01-22
      Supplier     Invoice    Billed      Paid  Discount  Deferred  Price
      Oven Repair  1094     1,500.00  1,500.00         -         -      -
      Total                 1,500.00  1,500.00         -         -      -

    """
}

test "the same bill is paid at once if the receipt is certain" with scenarios {
  client = Sheets {
    headings: Headings { receipts: "name,date,amount" },
    suppliers: ["Oven Repair,30,0.00,0,0.00,0.00,,,0.00,no,no"],
    bills: ["Oven Repair,1094,2026-11-29,2026-12-29,1500.00,no,"],
    receipts: ["Hotel,2027-01-12,4000.00"],
    obligations: ["Wages,2027-01-15,5000.00,yes"],
  }

  run = run_on(client, "--cash 6000.00 --cushion 500.00 --weeks 2 --csv payments")
  expect run.exit_code == 0
  expect run.stdout == """
    date,supplier,invoice,amount,discount,still_owed,reason,uses_cushion,counts_on_receipts
    2027-01-08,Oven Repair,1094,1500.00,0.00,0.00,due,false,false

    """
}

test "a receipt that may come short is spent only as far as it's sure" with scenarios {
  client = Sheets {
    suppliers: ["Power,30,0.00,0,0.00,3.00,,,0.00,no,yes"],
    bills: ["Power,DEC,2026-11-29,2026-12-29,1800.00,no,"],
    receipts: ["Shop takings,2027-01-11,2000.00,,1200.00", "Loan,2027-01-22,5000.00,,"],
    obligations: ["Wages,2027-01-14,3000.00,yes"],
  }

  run = run_on(client, "--cash 3000.00 --cushion 500.00 --weeks 3 --csv payments")
  expect run.exit_code == 0
  expect run.stdout == """
    date,supplier,invoice,amount,discount,still_owed,reason,uses_cushion,counts_on_receipts
    2027-01-08,Power,DEC,700.00,0.00,1100.00,late_charges,false,false
    2027-01-15,Power,DEC,800.00,0.00,300.00,late_charges,false,true
    2027-01-22,Power,DEC,300.00,0.00,0.00,late_charges,false,false

    """
}

test "a list counts only on earlier receipts that may still be missing" with scenarios {
  client = Sheets {
    suppliers: ["Oven Repair,30,0.00,0,0.00,0.00,,,0.00,no,no"],
    bills: ["Oven Repair,1094,2026-11-29,2026-12-29,1500.00,no,"],
    receipts: [
      "Hotel,2027-01-13,600.00,2027-01-16,",
      "School,2027-01-10,500.00,2027-01-15,",
      "Shop takings,2027-01-11,400.00,,300.00",
      "Cafe,2027-01-15,900.00,2027-01-22,",
      "Sublet,2027-01-12,100.00,2027-01-12,100.00",
    ],
  }

  run = run_on(client, "--cash 500.00 --cushion 500.00 --weeks 2")
  expect run.exit_code == 0
  expect run.stdout == """
    Plan for 2 weeks from 2027-01-08
      Lowest cash                  500.00 on 2027-01-08
      Cushion                      500.00
      Payrolls listed              none
      Doubtful receipts            4, for 2,400.00
      Cost of deferrals and stops  0.00

    2027-01-08: pay 0.00, and end the day with 500.00
      Defer        Invoice    Amount  Lost discount  Late fee  Interest  Price  Days late
      Oven Repair  1094     1,500.00              -         -         -      -         17

    2027-01-15: pay 1,500.00, and end the day with 1,500.00
      Counts on Shop takings: 400.00, expected 2027-01-11
      Counts on Hotel: 600.00, expected 2027-01-13
      Pay          Invoice    Amount  Discount  Still owed  Why
      Oven Repair  1094     1,500.00         -           -  is due

    Every bill, as of 2027-01-22
      Supplier     Invoice    Billed      Paid  Discount  Deferred  Price
      Oven Repair  1094     1,500.00  1,500.00         -         -      -
      Total                 1,500.00  1,500.00         -         -      -

    """
}

test "an essential supplier stops sooner than put payroll at more risk" with scenarios {
  client = Sheets {
    suppliers: ["Mill,30,0.00,0,0.00,0.00,,10,2500.00,yes,no"],
    bills: ["Mill,M-1,2026-12-04,2027-01-03,1000.00,no,"],
    receipts: ["Hotel,2027-01-15,3000.00,2027-01-29,"],
    obligations: ["Wages,2027-01-15,5000.00,yes"],
  }

  run = run_on(client, "--cash 4300.00 --cushion 500.00 --weeks 3")
  expect run.exit_code == 0
  expect run.stdout == """
    Plan for 3 weeks from 2027-01-08
      Lowest cash                  1,300.00 on 2027-01-22
      Cushion                      500.00
      Payrolls listed              up to 2027-01-15
      Doubtful receipts            1, for 3,000.00
      Cost of deferrals and stops  5,000.00

    Warnings
      Payroll is at risk on 2027-01-15 (Wages): cash could be 700.00 short.
      Mill is essential, and won't deliver for 2 weeks, first on 2027-01-08.

    2027-01-08: pay 0.00, and end the day with 4,300.00
      Defer  Invoice    Amount  Lost discount  Late fee  Interest  Price  Days late
      Mill   M-1      1,000.00              -         -         -      -         12
      No deliveries     Price
      Mill           2,500.00

    2027-01-15: pay 0.00, and end the day with 2,300.00
      Defer  Invoice    Amount  Lost discount  Late fee  Interest  Price  Days late
      Mill   M-1      1,000.00              -         -         -      -         19
      No deliveries     Price
      Mill           2,500.00

    2027-01-22: pay 1,000.00, and end the day with 1,300.00
      Counts on Hotel: 3,000.00, expected 2027-01-15
      Pay   Invoice    Amount  Discount  Still owed  Why
      Mill  M-1      1,000.00         -           -  keeps deliveries coming

    Every bill, as of 2027-01-29
      Supplier  Invoice    Billed      Paid  Discount  Deferred  Price
      Mill      M-1      1,000.00  1,000.00         -         -      -
      Total              1,000.00  1,000.00         -         -      -

    """
}

test "an essential payment is from the cushion while a refund may never come" with scenarios {
  client = Sheets {
    suppliers: [
      "Mill,30,0.00,0,0.00,0.00,,10,2500.00,yes,no", "Windows,30,0.00,0,0.00,0.00,,,0.00,no,no",
    ],
    bills: [
      "Mill,M-1,2026-12-04,2027-01-03,800.00,no,", "Windows,W-1,2026-12-04,2027-01-03,100.00,no,",
    ],
    receipts: ["Tax refund,2027-01-12,4000.00,,0.00"],
    obligations: ["Wages,2027-01-14,5000.00,yes"],
  }

  run = run_on(client, "--cash 6000.00 --cushion 500.00 --weeks 2 --csv payments")
  expect run.exit_code == 0
  expect run.stdout == """
    date,supplier,invoice,amount,discount,still_owed,reason,uses_cushion,counts_on_receipts
    2027-01-08,Mill,M-1,800.00,0.00,0.00,deliveries,true,false
    2027-01-15,Windows,W-1,100.00,0.00,0.00,due,false,true

    """
}

test "obligations at risk are listed after those that can't be met" with scenarios {
  client = Sheets {
    suppliers: ["Oven Repair,30,0.00,0,0.00,0.00,,,0.00,no,no"],
    bills: ["Oven Repair,1094,2026-11-29,2026-12-29,1500.00,no,"],
    receipts: ["Hotel,2027-01-11,2000.00,2027-01-18,1500.00"],
    obligations: ["Rent,2027-01-13,2500.00,no", "Wages,2027-01-20,1000.00,yes"],
  }

  run = run_on(client, "--cash 1000.00 --cushion 500.00 --weeks 1")
  expect run.exit_code == 1
  expect run.stdout == """
    Plan for 1 week from 2027-01-08
      Lowest cash                  -500.00 on 2027-01-20
      Cushion                      500.00
      Payrolls listed              up to 2027-01-20
      Doubtful receipts            1, for 2,000.00
      Cost of deferrals and stops  0.00

    Warnings
      Payroll can't be met on 2027-01-20 (Wages): cash is 500.00 short.
      A fixed obligation is at risk on 2027-01-13 (Rent): cash could be 1,500.00 short.
      Cash falls below the cushion, to -500.00 on 2027-01-20.

    2027-01-08: pay 0.00, and end the day with 1,000.00
      Defer        Invoice    Amount  Lost discount  Late fee  Interest  Price  Days late
      Oven Repair  1094     1,500.00              -         -         -      -         17

    Every bill, as of 2027-01-15
      Supplier     Invoice    Billed  Paid  Discount  Deferred  Price
      Oven Repair  1094     1,500.00     -         -  1,500.00      -
      Total                 1,500.00     -         -  1,500.00      -

    """
}
