// Plans that keep essential suppliers delivering.
import server/scenarios
import ../main { listing, run_on }
import ../sheets { Sheets, numbered }

test "small bills bring an essential supplier within its limit, where a large one is too much"
    with scenarios {
  cash = each("--cash 4500 --cushion 1000", "--cash 10000 --cushion 6000")
  client = Sheets {
    suppliers: ["Mill,90,0.00,0,0.00,0.00,50000.00,,1000.00,yes,no"],
    bills: numbered("Mill,L", 10, ",2027-01-04,2027-04-04,5000.00,no,")
      + numbered("Mill,S", 10, ",2027-01-05,2027-04-05,100.00,no,"),
  }

  run = run_on(client, "{cash} --weeks 8 --csv payments")
  expect run
    == listing(numbered("2027-01-08,Mill,S", 10, ",100.00,0.00,0.00,deliveries,false,false"))
}

test "a promised bill is paid in place of many small ones that would meet a credit limit"
    with scenarios {
  client = Sheets {
    suppliers: ["Mill,30,0.00,0,0.00,0.00,3050.00,,1000.00,yes,no"],
    bills: numbered("Mill,M", 30, ",2027-01-01,2027-01-31,100.00,no,")
      + ["Mill,BIG,2027-01-04,2027-02-03,3050.00,no,2027-01-11"],
  }

  run = run_on(client, "--cash 4050 --cushion 1000 --weeks 2 --csv payments")
  expect run == listing(["2027-01-08,Mill,BIG,3050.00,0.00,0.00,deliveries,false,false"])
}

test "one essential supplier is stopped to keep two, if that costs less" with scenarios {
  client = Sheets {
    suppliers: [
      "Mill,30,0.00,0,0.00,0.00,,0,1000.00,yes,no",
      "Dairy,30,0.00,0,0.00,0.00,,0,900.00,yes,no",
      "Eggs,30,0.00,0,0.00,0.00,,0,900.00,yes,no",
    ],
    bills: numbered("Mill,M", 6, ",2026-12-01,2026-12-31,1000.00,no,")
      + ["Dairy,D1,2026-12-01,2026-12-31,3000.00,no,", "Eggs,E1,2026-12-01,2026-12-31,3000.00,no,"],
  }

  run = run_on(client, "--cash 7500 --cushion 1000 --weeks 8 --csv payments")
  expect run == listing(
    [
      "2027-01-08,Dairy,D1,3000.00,0.00,0.00,deliveries,false,false",
      "2027-01-08,Eggs,E1,3000.00,0.00,0.00,deliveries,false,false",
    ],
    "warning: Mill is essential, and won't deliver for 8 weeks, first on 2027-01-08.\n"
      + numbered("warning: Mill M", 6, " waits beyond the limit, from the week of 2027-02-26.\n")
        .join(""),
  )
}

test "a disputed bill uses up credit, so another is paid down from the cushion" with scenarios {
  client = Sheets {
    suppliers: ["Mill,30,0.00,0,0.00,0.00,1000.00,,500.00,yes,yes"],
    bills: [
      "Mill,M-1,2026-12-29,2027-01-28,900.00,no,",
      "Mill,M-2,2026-11-29,2026-12-29,400.01,yes,",
    ],
  }

  run = run_on(client, "--cash 700.00 --cushion 500.00 --weeks 1")
  expect run.exit_code == 0
  expect run.stdout == """
    Plan for 1 week from 2027-01-08
      Lowest cash                  399.99 on 2027-01-08
      Cushion                      500.00
      Payrolls listed              none
      Cost of deferrals and stops  0.00

    Warnings
      Cash falls below the cushion, to 399.99 on 2027-01-08.

    2027-01-08: pay 300.01, and end the day with 399.99
      Pay   Invoice  Amount  Discount  Still owed  Why
      Mill  M-1      300.01         -      599.99  keeps deliveries coming, from the cushion

    Every bill, as of 2027-01-15
      Supplier  Invoice    Billed    Paid  Discount  Deferred  Price
      Mill      M-1        900.00  300.01         -    599.99      -
      Mill      M-2        400.01       -         -    400.01      -  disputed
      Total              1,300.01  300.01         -  1,000.00      -

    """
}
