// These tests run the real main on a simulated machine.
import random
import server/scenarios { CommandResult, run_command, start_command }
import ./books { Money }
import ./ledger { Payment }
import ./model
import ./samples { day }
import ./sheets { Headings, Sheets, example, example_policy, numbered, options_of, sheets_of }
import ./terms { Price }

const example_plan: Str = embed "../example/plan.txt"

fn with_sheets(client: Sheets, scene: fn()) {
  files = client.files()
  scenarios.run(main, autostart: false, files: files.map(file => (file.0[..], file.1.bytes)), scene)
}

// Plans from 2027-01-08, which is day 0 of the sample books.
fn run_on(client: Sheets, options: Str) -> CommandResult {
  var run = CommandResult {}
  with_sheets(client, () => { run = run_command("in --start 2027-01-08 {options}") })
  run
}

test "the example's plan is printed" with scenarios {
  expect run_on(example(), "{example_policy} --cash 6500") == CommandResult { stdout: example_plan }
}

test "a plan that can't protect everything says so first, and fails if payroll is short"
    with scenarios {
  run = run_on(example(), "{example_policy} --cash -1000")
  expect run.exit_code == 1
  expect run.stdout.split_text("\n\n").get(1) == """
    Warnings
      Payroll can't be met on 2027-01-15 (Wages): cash is 2,300.00 short.
      Cash falls below the cushion, to -2,300.00 on 2027-01-15.
      Stone Mill is essential, and won't deliver for 2 weeks, first on 2027-01-08.
      Valley Dairy is essential, and won't deliver for 4 weeks, first on 2027-01-08.
      Oven Repair 1094 waits beyond the limit, from the week of 2027-01-22.
    """
}

test "broken promises are listed as entered, after essential stops and before overlong waits"
    with scenarios {
  client = Sheets {
    suppliers: example().suppliers,
    bills: [
      "Oven Repair,1094,2026-11-10,,1600.00,,2027-01-20",
      "Valley Dairy,7781,2026-12-18,,940.50,,2027-01-07",
    ],
  }

  run = run_on(client, "{example_policy} --cash 100")
  expect run.exit_code == 0
  expect run.stdout.split_text("\n\n").get(1) == """
    Warnings
      Cash falls below the cushion, to 100.00 on 2027-01-08.
      Valley Dairy is essential, and won't deliver for 4 weeks, first on 2027-01-08.
      Oven Repair 1094 was promised by 2027-01-20, and isn't paid by then.
      Valley Dairy 7781 was promised by 2027-01-07, and isn't paid by then.
      Oven Repair 1094 waits beyond the limit, from the week of 2027-01-22.
    """
}

test "a payment from the cushion is marked" with scenarios {
  run = run_on(example(), "{example_policy} --cash 5000")
  expect run.exit_code == 0
  expect run.stdout.contains("Cash falls below the cushion, to 909.50 on 2027-01-15.")
  expect run.stdout.contains("keeps deliveries coming, from the cushion")
}

test "the summary counts the doubtful receipts, at their expected amounts" with scenarios {
  var client = example()
  client.headings.receipts = "name,date,amount,latest,at_least"
  client.receipts = [
    "Hotel,2027-01-12,4000,2027-01-26,",
    "Sublet,2027-01-12,100,2027-01-12,100",
    "Shop,2027-01-13,500,,300",
  ]

  expect run_on(client, "{example_policy} --cash 6500").stdout.lines()[3..5] == [
    "  Payrolls listed              up to 2027-02-12",
    "  Doubtful receipts            2, for 4,500.00",
  ]
}

test "a list is printed as CSV, with any warnings kept out of it" with scenarios {
  run = run_on(example(), "{example_policy} --cash 5000 --csv payments")
  expect run.stdout.lines()[1]
    == "2027-01-08,Stone Mill,M-311,1850.00,0.00,950.00,deliveries,true,false"
  expect run.stderr == "warning: Cash falls below the cushion, to 909.50 on 2027-01-15.\n"
}

test "bad input gets a message and no plan" with scenarios {
  with_sheets(example(), () => {
    expect run_command("out --start 2027-01-08 {example_policy} --cash 1")
      == refusal(`"out/suppliers.csv": no such file or folder`)
    expect run_command("in --start 9999-12-30 --cash 1 --cushion 1")
      == refusal("--start: that runs past the year 9999")
  })

  expect run_on(example(), "{example_policy} --cash 1.005").exit_code == 2

  var client = example()
  client.bills.push("stone mill,M-311,2026-12-04,,2800.00,")
  expect run_on(client, "{example_policy} --cash 1")
    == refusal("bills.csv: this invoice is listed twice for its supplier, on line 12")
}

test "a plan that's lost in a closed pipe gets a message and exit code 3" with scenarios {
  options = each("", "--csv payments")
  with_sheets(example(), () => {
    command = start_command("in --start 2027-01-08 {example_policy} --cash -1000 {options}")
    command.close_output()
    expect command.wait_for_exit(10s) == 3
    expect command.stderr().contains("bills-to-pay: the plan is incomplete")
  })
}

fn refusal(message: Str) -> CommandResult {
  CommandResult { exit_code: 2, stderr: "bills-to-pay: {message}\n" }
}

type BillCount = Int where 0 <= it <= 6

fn any_books(seed: u64, bill_count: BillCount) -> Books {
  var rng = random.new(seed)
  var client = model.random_books(edit rng, bill_count, step: 1, has_partial: true)
  if rng.chance(0.6) { model.add_doubts(edit client, edit rng, 4) }
  if rng.chance(0.6) { model.with_promises(client, edit rng) } else { client }
}

// The warnings about obligations, stops, promises and waits that the model finds.
fn expected_warnings(client: Books, payments: [Payment]) -> List<Text> {
  var lines = List<Text>()
  for due in client.obligations {
    balance = model.balances(client, [], due.date)[0]
    worst = model.balances_with(client.receipts.map(model.at_worst), client, [], due.date)[0]
    kind = if due.is_payroll { "Payroll" } else { "A fixed obligation" }
    if balance < 0 {
      missing = (-balance).text().with_commas()
      lines.push("{kind} can't be met on {due.date} ({due.name}): cash is {missing} short.")
    } else if worst < 0 {
      missing = (-worst).text().with_commas()
      lines.push("{kind} is at risk on {due.date} ({due.name}): cash could be {missing} short.")
    }
  }

  weeks = List.filled_by(client.policy.weeks, week => week)
  for at, supplier in client.suppliers {
    stopped = weeks.filter(week => model.is_stopped(client, payments, at, week))
    if not supplier.is_essential or stopped.is_empty() { continue }
    length = stopped.size.with_noun("week", "weeks")
    lines.push(
      "{supplier.name} is essential, and won't deliver for {length}, first on {day(7 * stopped[0])}."
    )
  }

  for (at, date) in model.broken_promises(client, payments) {
    bill = client.bills[at]
    name = client.suppliers[bill.supplier].name
    lines.push("{name} {bill.invoice} was promised by {date}, and isn't paid by then.")
  }

  for at, bill in client.bills {
    week = weeks.first_where(each => {
      time.days_between(bill.due, day(7 * each + 7)) > client.policy.wait_limit
    }) else continue

    if bill.is_disputed or model.owed_after(client, payments, at, day(7 * week)) == 0 { continue }
    name = client.suppliers[bill.supplier].name
    lines.push("{name} {bill.invoice} waits beyond the limit, from the week of {day(7 * week)}.")
  }

  lines
}

test "every output warns of each shortfall, risk, essential stop, broken promise and overlong wait" (
  seed: u64,
  bill_count: BillCount,
) with scenarios {
  client = any_books(seed, bill_count)
  payments = Plan(client).ledger.payments
  expected = expected_warnings(client, payments).sorted()
  is_short = expected.any(line => line.contains("can't be met"))
  is_low = model.lowest_balance(client, payments, day(0)) < client.policy.cushion
  for options in ["", "--csv payments", "--csv deferrals"] {
    run = run_on(sheets_of(client), "{options_of(client)} {options}")
    expect run.exit_code == if is_short { 1 } else { 0 }

    section = run.stdout.split_text("\n\n").first_where(text => text.starts_with("Warnings\n"))
    printed = if options == "" {
      section?.trim_prefix("Warnings\n") else ""
    } else {
      run.stderr[..]
    }

    lines = printed.lines().map(line => "{line.trim().trim_prefix("warning: ")}")
    expect lines.filter(line => not line.starts_with("Cash falls")).sorted() == expected
    expect lines.any(line => line.starts_with("Cash falls below the cushion")) == is_low
  }
}

// A row of a printed table, up to its last figure. A figure is written as it is in CSV.
fn cells_of(row: Str, count: Size) -> List<Text> {
  row.words()
    .list()
    .first_items(count)
    .map(word => if word == "-" { "0.00" } else { word.replace(",", "") })
}

// The rows under a heading of a week's section, such as "Pay".
fn rows_under(section: Str, heading: Str, count: Size) -> List<List<Text>> {
  var rows = List<List<Text>>(), is_under = false
  for line in section.lines()[1..] {
    if line.trim()[0].is_letter() {  // Drawn suppliers are named by a number.
      is_under = line.trim().starts_with(heading)
    } else if is_under {
      rows.push(cells_of(line, count))
    }
  }

  rows
}

fn csv_rows(text: Str, count: Size) -> List<List<Text>> {
  text.lines()[1..].map(line => line.split(',').list().first_items(count).map(cell => "{cell}"))
}

test "the printed lists have just the plan's payments, deferrals and stops, as text and as CSV" (
  seed: u64,
  bill_count: BillCount,
) with scenarios {
  client = any_books(seed, bill_count)
  plan = Plan(client)
  written = sheets_of(client)
  policy = options_of(client)
  sections = run_on(written, policy).stdout
  var payment_rows = List<List<Text>>(), deferral_rows = List<List<Text>>()
  for week in plan.weeks {
    date = "{week.date}"
    section = sections.split_text("\n\n").first_where(text => text.starts_with(date))
      else panic("each week has a section")

    payments = week.payments.map(listed => {
      row_of(client, listed.payment.bill, [
        listed.payment.amount,
        listed.payment.discount,
        listed.still_owed,
      ])
    })

    deferrals = week.deferrals.map(deferral => {
      Price { lost_discount, late_fee, interest } = deferral.price
      row_of(client, deferral.bill, [
        deferral.amount,
        lost_discount,
        late_fee,
        interest,
        lost_discount + late_fee + interest,
      ])
    })

    stops: List<List<Text>> =
      week.stops.map(stop => [client.suppliers[stop.supplier].name, stop.cost.text()])
    expect rows_under(section, "Pay", 5) == payments
    expect rows_under(section, "Defer", 7) == deferrals
    expect rows_under(section, "No deliveries", 2) == stops

    counted = week.counts_on.map(each => {
      "  Counts on {each.name}: {each.amount.text().with_commas()}, expected {each.date}\n"
    })

    expect (section.cut('\n').1 else "").starts_with(counted.join(""))
    expect section.count("Counts on") == counted.size

    for at, listed in week.payments {
      marks = [not listed.payment.is_optional, not counted.is_empty()].map(mark => "{mark}")
      payment_rows.push([date] + payments[at] + ["{listed.reason.name}"] + marks)
    }

    for row in deferrals { deferral_rows.push([date] + row[..6] + ["0.00", row[6]]) }
    for row in stops {
      deferral_rows.push([date, row[0], "", "", "", "", "", row[1], row[1]])
    }
  }

  expect csv_rows(run_on(written, "{policy} --csv payments").stdout, 9) == payment_rows
  expect csv_rows(run_on(written, "{policy} --csv deferrals").stdout, 9) == deferral_rows
}

fn row_of(client: Books, at: Size, figures: [Money]) -> List<Text> {
  bill = client.bills[at]
  [client.suppliers[bill.supplier].name, bill.invoice] + figures.map(figure => figure.text())
}

test "a bill waits for a receipt that payroll needs, and its list counts on it" with scenarios {
  client = Sheets {
    suppliers: ["Oven Repair,30,0.00,0,0.00,0.00,,,0.00,no,no"],
    bills: ["Oven Repair,1094,2026-11-29,2026-12-29,1500.00,no,"],
    receipts: ["Hotel,2027-01-12,4000.00,2027-01-26,"],
    obligations: ["Wages,2027-01-15,5000.00,yes"],
  }

  run = run_on(client, "--cash 6000.00 --cushion 500.00 --weeks 2")
  expect run.exit_code == 0
  expect run.stdout == """
    Plan for 2 weeks from 2027-01-08
      Lowest cash                  3,500.00 on 2027-01-15
      Cushion                      500.00
      Payrolls listed              up to 2027-01-15
      Doubtful receipts            1, for 4,000.00
      Cost of deferrals and stops  0.00

    2027-01-08: pay 0.00, and end the day with 6,000.00
      Defer        Invoice    Amount  Lost discount  Late fee  Interest  Price  Days late
      Oven Repair  1094     1,500.00              -         -         -      -         17

    2027-01-15: pay 1,500.00, and end the day with 3,500.00
      Counts on Hotel: 4,000.00, expected 2027-01-12
      Pay          Invoice    Amount  Discount  Still owed  Why
      Oven Repair  1094     1,500.00         -           -  is due

    Every bill, as of 2027-01-22
      Supplier     Invoice    Billed      Paid  Discount  Deferred  Price
      Oven Repair  1094     1,500.00  1,500.00         -         -      -
      Total                 1,500.00  1,500.00         -         -      -

    """
}

test "the same bill is paid at once if the receipt is certain" with scenarios {
  client = Sheets {
    headings: Headings { receipts: "name,date,amount" },
    suppliers: ["Oven Repair,30,0.00,0,0.00,0.00,,,0.00,no,no"],
    bills: ["Oven Repair,1094,2026-11-29,2026-12-29,1500.00,no,"],
    receipts: ["Hotel,2027-01-12,4000.00"],
    obligations: ["Wages,2027-01-15,5000.00,yes"],
  }

  run = run_on(client, "--cash 6000.00 --cushion 500.00 --weeks 2 --csv payments")
  expect run.exit_code == 0
  expect run.stdout == """
    date,supplier,invoice,amount,discount,still_owed,reason,uses_cushion,counts_on_receipts
    2027-01-08,Oven Repair,1094,1500.00,0.00,0.00,due,false,false

    """
}

test "a receipt that may come short is spent only as far as it's sure" with scenarios {
  client = Sheets {
    suppliers: ["Power,30,0.00,0,0.00,3.00,,,0.00,no,yes"],
    bills: ["Power,DEC,2026-11-29,2026-12-29,1800.00,no,"],
    receipts: ["Shop takings,2027-01-11,2000.00,,1200.00", "Loan,2027-01-22,5000.00,,"],
    obligations: ["Wages,2027-01-14,3000.00,yes"],
  }

  run = run_on(client, "--cash 3000.00 --cushion 500.00 --weeks 3 --csv payments")
  expect run.exit_code == 0
  expect run.stdout == """
    date,supplier,invoice,amount,discount,still_owed,reason,uses_cushion,counts_on_receipts
    2027-01-08,Power,DEC,700.00,0.00,1100.00,late_charges,false,false
    2027-01-15,Power,DEC,800.00,0.00,300.00,late_charges,false,true
    2027-01-22,Power,DEC,300.00,0.00,0.00,late_charges,false,false

    """
}

test "an essential supplier stops sooner than put payroll at more risk" with scenarios {
  client = Sheets {
    suppliers: ["Mill,30,0.00,0,0.00,0.00,,10,2500.00,yes,no"],
    bills: ["Mill,M-1,2026-12-04,2027-01-03,1000.00,no,"],
    receipts: ["Hotel,2027-01-15,3000.00,2027-01-29,"],
    obligations: ["Wages,2027-01-15,5000.00,yes"],
  }

  run = run_on(client, "--cash 4300.00 --cushion 500.00 --weeks 3")
  expect run.exit_code == 0
  expect run.stdout == """
    Plan for 3 weeks from 2027-01-08
      Lowest cash                  1,300.00 on 2027-01-22
      Cushion                      500.00
      Payrolls listed              up to 2027-01-15
      Doubtful receipts            1, for 3,000.00
      Cost of deferrals and stops  5,000.00

    Warnings
      Payroll is at risk on 2027-01-15 (Wages): cash could be 700.00 short.
      Mill is essential, and won't deliver for 2 weeks, first on 2027-01-08.

    2027-01-08: pay 0.00, and end the day with 4,300.00
      Defer  Invoice    Amount  Lost discount  Late fee  Interest  Price  Days late
      Mill   M-1      1,000.00              -         -         -      -         12
      No deliveries     Price
      Mill           2,500.00

    2027-01-15: pay 0.00, and end the day with 2,300.00
      Defer  Invoice    Amount  Lost discount  Late fee  Interest  Price  Days late
      Mill   M-1      1,000.00              -         -         -      -         19
      No deliveries     Price
      Mill           2,500.00

    2027-01-22: pay 1,000.00, and end the day with 1,300.00
      Counts on Hotel: 3,000.00, expected 2027-01-15
      Pay   Invoice    Amount  Discount  Still owed  Why
      Mill  M-1      1,000.00         -           -  keeps deliveries coming

    Every bill, as of 2027-01-29
      Supplier  Invoice    Billed      Paid  Discount  Deferred  Price
      Mill      M-1      1,000.00  1,000.00         -         -      -
      Total              1,000.00  1,000.00         -         -      -

    """
}

test "an essential payment is from the cushion while a refund may never come" with scenarios {
  client = Sheets {
    suppliers: [
      "Mill,30,0.00,0,0.00,0.00,,10,2500.00,yes,no", "Windows,30,0.00,0,0.00,0.00,,,0.00,no,no",
    ],
    bills: [
      "Mill,M-1,2026-12-04,2027-01-03,800.00,no,", "Windows,W-1,2026-12-04,2027-01-03,100.00,no,",
    ],
    receipts: ["Tax refund,2027-01-12,4000.00,,0.00"],
    obligations: ["Wages,2027-01-14,5000.00,yes"],
  }

  run = run_on(client, "--cash 6000.00 --cushion 500.00 --weeks 2 --csv payments")
  expect run.exit_code == 0
  expect run.stdout == """
    date,supplier,invoice,amount,discount,still_owed,reason,uses_cushion,counts_on_receipts
    2027-01-08,Mill,M-1,800.00,0.00,0.00,deliveries,true,false
    2027-01-15,Windows,W-1,100.00,0.00,0.00,due,false,true

    """
}

test "obligations at risk are listed after those that can't be met" with scenarios {
  client = Sheets {
    suppliers: ["Oven Repair,30,0.00,0,0.00,0.00,,,0.00,no,no"],
    bills: ["Oven Repair,1094,2026-11-29,2026-12-29,1500.00,no,"],
    receipts: ["Hotel,2027-01-11,2000.00,2027-01-18,1500.00"],
    obligations: ["Rent,2027-01-13,2500.00,no", "Wages,2027-01-20,1000.00,yes"],
  }

  run = run_on(client, "--cash 1000.00 --cushion 500.00 --weeks 1")
  expect run.exit_code == 1
  expect run.stdout == """
    Plan for 1 week from 2027-01-08
      Lowest cash                  -500.00 on 2027-01-20
      Cushion                      500.00
      Payrolls listed              up to 2027-01-20
      Doubtful receipts            1, for 2,000.00
      Cost of deferrals and stops  0.00

    Warnings
      Payroll can't be met on 2027-01-20 (Wages): cash is 500.00 short.
      A fixed obligation is at risk on 2027-01-13 (Rent): cash could be 1,500.00 short.
      Cash falls below the cushion, to -500.00 on 2027-01-20.

    2027-01-08: pay 0.00, and end the day with 1,000.00
      Defer        Invoice    Amount  Lost discount  Late fee  Interest  Price  Days late
      Oven Repair  1094     1,500.00              -         -         -      -         17

    Every bill, as of 2027-01-15
      Supplier     Invoice    Billed  Paid  Discount  Deferred  Price
      Oven Repair  1094     1,500.00     -         -  1,500.00      -
      Total                 1,500.00     -         -  1,500.00      -

    """
}

test "a list counts only on earlier receipts that may still be missing" with scenarios {
  client = Sheets {
    suppliers: ["Oven Repair,30,0.00,0,0.00,0.00,,,0.00,no,no"],
    bills: ["Oven Repair,1094,2026-11-29,2026-12-29,1500.00,no,"],
    receipts: [
      "Hotel,2027-01-13,600.00,2027-01-16,",
      "School,2027-01-10,500.00,2027-01-15,",
      "Shop takings,2027-01-11,400.00,,300.00",
      "Cafe,2027-01-15,900.00,2027-01-22,",
      "Sublet,2027-01-12,100.00,2027-01-12,100.00",
    ],
  }

  run = run_on(client, "--cash 500.00 --cushion 500.00 --weeks 2")
  expect run.exit_code == 0
  expect run.stdout == """
    Plan for 2 weeks from 2027-01-08
      Lowest cash                  500.00 on 2027-01-08
      Cushion                      500.00
      Payrolls listed              none
      Doubtful receipts            4, for 2,400.00
      Cost of deferrals and stops  0.00

    2027-01-08: pay 0.00, and end the day with 500.00
      Defer        Invoice    Amount  Lost discount  Late fee  Interest  Price  Days late
      Oven Repair  1094     1,500.00              -         -         -      -         17

    2027-01-15: pay 1,500.00, and end the day with 1,500.00
      Counts on Shop takings: 400.00, expected 2027-01-11
      Counts on Hotel: 600.00, expected 2027-01-13
      Pay          Invoice    Amount  Discount  Still owed  Why
      Oven Repair  1094     1,500.00         -           -  is due

    Every bill, as of 2027-01-22
      Supplier     Invoice    Billed      Paid  Discount  Deferred  Price
      Oven Repair  1094     1,500.00  1,500.00         -         -      -
      Total                 1,500.00  1,500.00         -         -      -

    """
}

test "a receipt whose latest is before its date is refused" with scenarios {
  client = Sheets {
    headings: Headings { receipts: "name,date,amount,latest" },
    suppliers: ["Oven Repair,30,0.00,0,0.00,0.00,,,0.00,no,no"],
    bills: ["Oven Repair,1094,2026-11-29,2026-12-29,1500.00,no,"],
    receipts: ["Hotel,2027-01-12,4000.00,2027-01-11"],
    obligations: ["Wages,2027-01-15,5000.00,yes"],
  }

  run = run_on(client, "--cash 6000.00 --cushion 500.00 --weeks 2")
  expect run == refusal("receipts.csv: this receipt's latest is before its date, on line 2")
}

test "a promised bill is paid on the last payment day in time, though it isn't due" with scenarios {
  client = Sheets {
    suppliers: [
      "Oven Repair,30,0.00,0,0.00,0.00,,,0.00,no,no",
      "Printer,30,0.00,0,0.00,0.00,,,0.00,no,no",
    ],
    bills: [
      "Oven Repair,1094,2027-01-06,2027-02-05,1600.00,no,2027-01-20",
      "Printer,P-7,2026-12-25,2027-01-24,300.00,no,",
    ],
  }

  run = run_on(client, "--cash 4000.00 --cushion 500.00 --weeks 3")
  expect run.exit_code == 0
  expect run.stdout == """
    Plan for 3 weeks from 2027-01-08
      Lowest cash                  2,100.00 on 2027-01-22
      Cushion                      500.00
      Payrolls listed              none
      Cost of deferrals and stops  0.00

    2027-01-08: pay 0.00, and end the day with 4,000.00

    2027-01-15: pay 1,600.00, and end the day with 2,400.00
      Pay          Invoice    Amount  Discount  Still owed  Why
      Oven Repair  1094     1,600.00         -           -  was promised

    2027-01-22: pay 300.00, and end the day with 2,100.00
      Pay      Invoice  Amount  Discount  Still owed  Why
      Printer  P-7      300.00         -           -  is due

    Every bill, as of 2027-01-29
      Supplier     Invoice    Billed      Paid  Discount  Deferred  Price
      Oven Repair  1094     1,600.00  1,600.00         -         -      -
      Printer      P-7        300.00    300.00         -         -      -
      Total                 1,900.00  1,900.00         -         -      -

    """
}

test "a promise comes ahead of a discount and a late fee" with scenarios {
  client = Sheets {
    suppliers: [
      "Oven Repair,30,0.00,0,0.00,0.00,,,0.00,no,no",
      "Mill,30,2.00,10,0.00,0.00,,,0.00,no,no",
      "Power,30,0.00,0,60.00,0.00,,,0.00,no,no",
    ],
    bills: [
      "Oven Repair,1094,2026-11-29,2026-12-29,1600.00,no,2027-01-08",
      "Mill,M-1,2027-01-03,2027-02-02,1000.00,no,",
      "Power,DEC,2026-12-12,2027-01-11,600.00,no,",
    ],
    receipts: ["Sales,2027-01-12,700.00,,"],
  }

  run = run_on(client, "--cash 2100.00 --cushion 500.00 --weeks 2")
  expect run.exit_code == 0
  expect run.stdout == """
    Plan for 2 weeks from 2027-01-08
      Lowest cash                  500.00 on 2027-01-08
      Cushion                      500.00
      Payrolls listed              none
      Cost of deferrals and stops  80.00

    2027-01-08: pay 1,600.00, and end the day with 500.00
      Pay          Invoice    Amount  Discount  Still owed  Why
      Oven Repair  1094     1,600.00         -           -  was promised
      Defer  Invoice    Amount  Lost discount  Late fee  Interest  Price  Days late
      Mill   M-1      1,000.00          20.00         -         -  20.00          -
      Power  DEC        600.00              -     60.00         -  60.00          4

    2027-01-15: pay 600.00, and end the day with 600.00
      Pay    Invoice  Amount  Discount  Still owed  Why
      Power  DEC      600.00         -           -  is due

    Every bill, as of 2027-01-22
      Supplier     Invoice    Billed      Paid  Discount  Deferred  Price
      Oven Repair  1094     1,600.00  1,600.00         -         -      -
      Mill         M-1      1,000.00         -         -  1,000.00  20.00
      Power        DEC        600.00    600.00         -         -  60.00
      Total                 3,200.00  2,200.00         -  1,000.00  80.00

    """
}

test "a promise comes ahead of the waiting limit" with scenarios {
  client = Sheets {
    suppliers: [
      "Printer,30,0.00,0,0.00,0.00,,,0.00,no,no",
      "Oven Repair,30,0.00,0,0.00,0.00,,,0.00,no,no",
    ],
    bills: [
      "Printer,P-7,2026-10-12,2026-11-11,900.00,no,",
      "Oven Repair,1094,2026-12-29,2027-01-28,1000.00,no,2027-01-14",
    ],
    receipts: ["Sales,2027-01-13,900.00,,"],
  }

  run = run_on(client, "--cash 1600.00 --cushion 500.00 --weeks 2")
  expect run.exit_code == 0
  expect run.stdout == """
    Plan for 2 weeks from 2027-01-08
      Lowest cash                  600.00 on 2027-01-08
      Cushion                      500.00
      Payrolls listed              none
      Cost of deferrals and stops  0.00

    Warnings
      Printer P-7 waits beyond the limit, from the week of 2027-01-08.

    2027-01-08: pay 1,000.00, and end the day with 600.00
      Pay          Invoice    Amount  Discount  Still owed  Why
      Oven Repair  1094     1,000.00         -           -  was promised
      Defer    Invoice  Amount  Lost discount  Late fee  Interest  Price  Days late
      Printer  P-7      900.00              -         -         -      -         65  over the limit

    2027-01-15: pay 900.00, and end the day with 600.00
      Pay      Invoice  Amount  Discount  Still owed  Why
      Printer  P-7      900.00         -           -  can't wait any longer

    Every bill, as of 2027-01-22
      Supplier     Invoice    Billed      Paid  Discount  Deferred  Price
      Printer      P-7        900.00    900.00         -         -      -
      Oven Repair  1094     1,000.00  1,000.00         -         -      -
      Total                 1,900.00  1,900.00         -         -      -

    """
}

test "a promised bill is paid sooner for the usual reasons, and takes the discount that it earns"
    with scenarios {
  client = Sheets {
    suppliers: [
      "Mill,30,2.00,10,0.00,0.00,,,0.00,no,no",
      "Dairy,30,0.00,0,0.00,0.00,,10,1200.00,yes,no",
      "Oven Repair,30,0.00,0,0.00,0.00,,,0.00,no,no",
    ],
    bills: [
      "Mill,M-1,2027-01-03,2027-02-02,1000.00,no,2027-01-28",
      "Mill,M-2,2027-01-07,2027-02-06,500.00,no,2027-01-15",
      "Dairy,7781,2026-12-18,2027-01-01,940.50,no,2027-01-11",
      "Oven Repair,1094,2026-10-12,2026-11-11,1600.00,no,2027-01-11",
      "Oven Repair,1101,2026-12-11,2027-01-10,200.00,no,2027-01-23",
    ],
  }

  run = run_on(client, "--cash 9000.00 --cushion 500.00 --weeks 3 --csv payments")
  expect run.exit_code == 0
  expect run.stdout == """
    date,supplier,invoice,amount,discount,still_owed,reason,uses_cushion,counts_on_receipts
    2027-01-08,Mill,M-1,980.00,20.00,0.00,discount,false,false
    2027-01-08,Dairy,7781,940.50,0.00,0.00,deliveries,false,false
    2027-01-08,Oven Repair,1094,1600.00,0.00,0.00,promised,false,false
    2027-01-08,Oven Repair,1101,200.00,0.00,0.00,due,false,false
    2027-01-15,Mill,M-2,490.00,10.00,0.00,promised,false,false

    """
}

test "a promise with no payment day in time is reported, and paid on the first one" with scenarios {
  client = Sheets {
    suppliers: [
      "Printer,30,0.00,0,0.00,0.00,,,0.00,no,no",
      "Oven Repair,30,0.00,0,0.00,0.00,,,0.00,no,no",
    ],
    bills: [
      "Printer,P-9,2027-01-10,2027-02-09,300.00,no,2027-01-13",
      "Oven Repair,1094,2026-12-29,2027-01-28,1600.00,no,2027-01-07",
    ],
  }

  run = run_on(client, "--cash 4000.00 --cushion 500.00 --weeks 2")
  expect run.exit_code == 0
  expect run.stdout == """
    Plan for 2 weeks from 2027-01-08
      Lowest cash                  2,100.00 on 2027-01-15
      Cushion                      500.00
      Payrolls listed              none
      Cost of deferrals and stops  0.00

    Warnings
      Printer P-9 was promised by 2027-01-13, and isn't paid by then.
      Oven Repair 1094 was promised by 2027-01-07, and isn't paid by then.

    2027-01-08: pay 1,600.00, and end the day with 2,400.00
      Pay          Invoice    Amount  Discount  Still owed  Why
      Oven Repair  1094     1,600.00         -           -  was promised

    2027-01-15: pay 300.00, and end the day with 2,100.00
      Pay      Invoice  Amount  Discount  Still owed  Why
      Printer  P-9      300.00         -           -  was promised

    Every bill, as of 2027-01-22
      Supplier     Invoice    Billed      Paid  Discount  Deferred  Price
      Printer      P-9        300.00    300.00         -         -      -
      Oven Repair  1094     1,600.00  1,600.00         -         -      -
      Total                 1,900.00  1,900.00         -         -      -

    """
}

test "a promise for the first payment day after the plan changes nothing" with scenarios {
  client = Sheets {
    suppliers: ["Oven Repair,30,0.00,0,0.00,0.00,,,0.00,no,no"],
    bills: [
      "Oven Repair,1094,2027-01-06,2027-02-05,1600.00,no,2027-01-21",
      "Oven Repair,1101,2027-01-06,2027-02-05,200.00,no,2027-01-22",
    ],
  }

  run = run_on(client, "--cash 4000.00 --cushion 500.00 --weeks 2")
  expect run.exit_code == 0
  expect run.stdout == """
    Plan for 2 weeks from 2027-01-08
      Lowest cash                  2,400.00 on 2027-01-15
      Cushion                      500.00
      Payrolls listed              none
      Cost of deferrals and stops  0.00

    2027-01-08: pay 0.00, and end the day with 4,000.00

    2027-01-15: pay 1,600.00, and end the day with 2,400.00
      Pay          Invoice    Amount  Discount  Still owed  Why
      Oven Repair  1094     1,600.00         -           -  was promised

    Every bill, as of 2027-01-22
      Supplier     Invoice    Billed      Paid  Discount  Deferred  Price
      Oven Repair  1094     1,600.00  1,600.00         -         -      -
      Oven Repair  1101       200.00         -         -    200.00      -
      Total                 1,800.00  1,600.00         -    200.00      -

    """
}

test "cash is kept back for a later promise, though interest runs on another bill" with scenarios {
  client = Sheets {
    suppliers: [
      "Power,30,0.00,0,0.00,1.50,,,0.00,no,yes",
      "Oven Repair,30,0.00,0,0.00,0.00,,,0.00,no,no",
    ],
    bills: [
      "Power,DEC,2026-11-29,2026-12-29,2000.00,no,",
      "Oven Repair,1094,2026-12-29,2027-01-28,1600.00,no,2027-01-17",
    ],
  }

  run = run_on(client, "--cash 2500.00 --cushion 500.00 --weeks 2")
  expect run.exit_code == 0
  expect run.stdout == """
    Plan for 2 weeks from 2027-01-08
      Lowest cash                  500.00 on 2027-01-15
      Cushion                      500.00
      Payrolls listed              none
      Cost of deferrals and stops  11.20

    2027-01-08: pay 400.00, and end the day with 2,100.00
      Pay    Invoice  Amount  Discount  Still owed  Why
      Power  DEC      400.00         -    1,600.00  avoids late charges
      Defer  Invoice    Amount  Lost discount  Late fee  Interest  Price  Days late
      Power  DEC      1,600.00              -         -      5.60   5.60         17

    2027-01-15: pay 1,600.00, and end the day with 500.00
      Pay          Invoice    Amount  Discount  Still owed  Why
      Oven Repair  1094     1,600.00         -           -  was promised
      Defer  Invoice    Amount  Lost discount  Late fee  Interest  Price  Days late
      Power  DEC      1,600.00              -         -      5.60   5.60         24

    Every bill, as of 2027-01-22
      Supplier     Invoice    Billed      Paid  Discount  Deferred  Price
      Power        DEC      2,000.00    400.00         -  1,600.00  11.20
      Oven Repair  1094     1,600.00  1,600.00         -         -      -
      Total                 3,600.00  2,000.00         -  1,600.00  11.20

    """
}

test "a promise for before the bill's issue is refused" with scenarios {
  client = Sheets {
    suppliers: ["Oven Repair,30,0.00,0,0.00,0.00,,,0.00,no,no"],
    bills: [
      "Oven Repair,1094,2027-01-06,2027-02-05,1600.00,no,2027-01-06",
      "Oven Repair,1101,2027-01-06,2027-02-05,200.00,no,2027-01-05",
    ],
  }

  run = run_on(client, "--cash 4000.00 --cushion 500.00 --weeks 2")
  expect run == refusal("bills.csv: this bill is promised for before it was issued, on line 3")
}

// What `--csv payments` gives for a plan with these rows.
fn listing(rows: [Text], warnings: Str = "") -> CommandResult {
  heading =
    "date,supplier,invoice,amount,discount,still_owed,reason,uses_cushion,counts_on_receipts"
  CommandResult { stdout: "{heading}\n{rows.join("\n")}\n", stderr: warnings }
}

test "small bills bring an essential supplier within its limit, where a large one is too much"
    with scenarios {
  cash = each("--cash 4500 --cushion 1000", "--cash 10000 --cushion 6000")
  client = Sheets {
    suppliers: ["Mill,90,0.00,0,0.00,0.00,50000.00,,1000.00,yes,no"],
    bills: numbered("Mill,L", 10, ",2027-01-04,2027-04-04,5000.00,no,")
      + numbered("Mill,S", 10, ",2027-01-05,2027-04-05,100.00,no,"),
  }

  run = run_on(client, "{cash} --weeks 8 --csv payments")
  expect run
    == listing(numbered("2027-01-08,Mill,S", 10, ",100.00,0.00,0.00,deliveries,false,false"))
}

test "a heading that's nearly at_least is refused, so that payroll's money isn't spent"
    with scenarios {
  client = Sheets {
    headings: Headings { receipts: "name,date,amount,latest,At least" },
    suppliers: ["Oven,30,0.00,0,0.00,0.00,,,0.00,no,no"],
    bills: ["Oven,1094,2026-12-01,2026-12-31,900.00,no,"],
    receipts: ["Sales,2027-01-12,1000.00,,0.00"],
    obligations: ["Wages,2027-01-15,1000.00,yes"],
  }

  run = run_on(client, "--cash 1000.00 --cushion 100.00 --weeks 3 --csv payments")
  expect run == near_miss("receipts", "At least", "at_least")
}

test "a heading that's nearly promised is refused, so that no promise is dropped" with scenarios {
  var client = example()
  client.headings.bills = "supplier,invoice,issued,due,amount,disputed,Promise date"
  client.suppliers = ["Oven,30,0.00,0,0.00,0.00,,,0.00,no,no"]
  client.bills = ["Oven,1094,2027-01-04,2027-02-03,900.00,no,2027-01-11"]
  expect run_on(client, "--cash 1000 --cushion 100 --weeks 3 --csv payments")
    == near_miss("bills", "Promise date", "promised")
}

fn near_miss(sheet: Str, heading: Str, column: Str) -> CommandResult {
  advice = "spell it that way, or rename it"
  refusal("{sheet}.csv: the heading \"{heading}\" looks like {column}: {advice}")
}

// Writes a word in any mix of cases, with anything but letters inside it and anything around it.
fn disguised(word: Str, edit rng: random.Rng) -> Text {
  fillers = ["", "", "", " ", "_", "-", ".", "2", "\u{a0}", "\u{200b}", "—"]
  ends = ["", " date", "Com", "d ", " (€)", "é"]
  var heading = "{rng.choice(ends) else ""}"
  for letter in word.chars {
    heading.add(if rng.chance(0.5) { "{letter}" } else { "{letter}".upper_ascii() })
    heading.add(rng.choice(fillers) else "")
  }

  heading + (rng.choice(ends) else "")
}

// The example, with just this heading in place of its bills or its receipts.
fn with_empty(sheet: Str, heading: Str) -> Sheets {
  client = example()
  if sheet == "bills" {
    Sheets { ..client, headings: Headings { ..client.headings, bills: heading }, bills: [] }
  } else {
    Sheets { ..client, headings: Headings { ..client.headings, receipts: heading }, receipts: [] }
  }
}

test "a heading with an optional column's letters gets no plan, unless that column is there" (
  seed: u64,
) with scenarios {
  (sheet, required, word, column) = each(
    ("bills", example().headings.bills, "promise", "promised"),
    ("receipts", "name,date,amount,at_least", "latest", "latest"),
    ("receipts", "name,date,amount,latest", "atleast", "at_least"),
  )

  var rng = random.new(seed)
  heading = if each(true, false) { disguised(word, edit rng) } else { " {column.upper_ascii()} " }
  options = "{example_policy} --cash 100000"
  run = run_on(with_empty(sheet, "{required},{heading}"), options)
  if heading.trim().lower_ascii() == column {
    expect run.exit_code == 0
  } else {
    expect run == near_miss(sheet, heading, column)
    with_column = with_empty(sheet, "{heading},{required}, {column.upper_ascii()}")
    expect run_on(with_column, options).exit_code == 0
  }
}

test "one essential supplier is stopped to keep two, if that costs less" with scenarios {
  client = Sheets {
    suppliers: [
      "Mill,30,0.00,0,0.00,0.00,,0,1000.00,yes,no",
      "Dairy,30,0.00,0,0.00,0.00,,0,900.00,yes,no",
      "Eggs,30,0.00,0,0.00,0.00,,0,900.00,yes,no",
    ],
    bills: numbered("Mill,M", 6, ",2026-12-01,2026-12-31,1000.00,no,")
      + ["Dairy,D1,2026-12-01,2026-12-31,3000.00,no,", "Eggs,E1,2026-12-01,2026-12-31,3000.00,no,"],
  }

  run = run_on(client, "--cash 7500 --cushion 1000 --weeks 8 --csv payments")
  expect run == listing(
    [
      "2027-01-08,Dairy,D1,3000.00,0.00,0.00,deliveries,false,false",
      "2027-01-08,Eggs,E1,3000.00,0.00,0.00,deliveries,false,false",
    ],
    "warning: Mill is essential, and won't deliver for 8 weeks, first on 2027-01-08.\n"
      + numbered("warning: Mill M", 6, " waits beyond the limit, from the week of 2027-02-26.\n")
        .join(""),
  )
}

test "over 52 weeks, a promise or the waiting limit still comes ahead of essential discounts"
    with scenarios {
  set_time_limit(120s)
  (oven, reason) = each(
    ("Oven,1094,2027-01-04,2027-02-03,6000.00,no,2027-01-11", "promised"),
    ("Oven,1094,2026-10-12,2026-11-11,6000.00,no,", "wait_limit"),
  )

  client = Sheets {
    suppliers: [
      "Mill,14,3.00,10,0.00,0.00,,0,1000.00,yes,no", "Oven,30,0.00,0,0.00,0.00,,,0.00,no,no",
    ],
    bills: numbered("Mill,M", 60, ",2027-01-01,2027-01-15,100.00,no,") + [oven],
    receipts: ["Sales,2027-01-15,50000.00,,"],
  }

  run = run_on(client, "--cash 7000 --cushion 1000 --weeks 52 --csv payments")
  expect run == listing(
    ["2027-01-08,Oven,1094,6000.00,0.00,0.00,{reason},false,false"]
      + numbered("2027-01-15,Mill,M", 60, ",100.00,0.00,0.00,deliveries,false,false")
  )
}

test "a promised bill is paid in place of many small ones that would meet a credit limit"
    with scenarios {
  client = Sheets {
    suppliers: ["Mill,30,0.00,0,0.00,0.00,3050.00,,1000.00,yes,no"],
    bills: numbered("Mill,M", 30, ",2027-01-01,2027-01-31,100.00,no,")
      + ["Mill,BIG,2027-01-04,2027-02-03,3050.00,no,2027-01-11"],
  }

  run = run_on(client, "--cash 4050 --cushion 1000 --weeks 2 --csv payments")
  expect run == listing(["2027-01-08,Mill,BIG,3050.00,0.00,0.00,deliveries,false,false"])
}
