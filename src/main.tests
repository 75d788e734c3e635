// These tests run the real main on a simulated machine. Those in command/ do too, by subject.
import server/scenarios { CommandResult, run_command, start_command }
import ./sheets { Sheets, example, example_policy }

const example_plan: Str = embed "../example/plan.txt"
const readme: Str = embed "../README.md"

pub fn with_sheets(client: Sheets, scene: fn()) {
  files = client.files()
  scenarios.run(main, autostart: false, files: files.map(file => (file.0[..], file.1.bytes)), scene)
}

// Plans from 2027-01-08, which is day 0 of the sample books.
pub fn run_on(client: Sheets, options: Str) -> CommandResult {
  var run = CommandResult {}
  with_sheets(client, () => { run = run_command("in --start 2027-01-08 {options}") })
  run
}

pub fn refusal(message: Str) -> CommandResult {
  CommandResult { exit_code: 2, stderr: "bills-to-pay: {message}\n" }
}

// What `--csv payments` gives for a plan with these rows.
pub fn listing(rows: [Text], warnings: Str = "") -> CommandResult {
  heading =
    "date,supplier,invoice,amount,discount,still_owed,reason,uses_cushion,counts_on_receipts"
  CommandResult { stdout: "{heading}\n{rows.join("\n")}\n", stderr: warnings }
}

test "the example's plan is printed" with scenarios {
  expect run_on(example(), "{example_policy} --cash 6500") == CommandResult { stdout: example_plan }
}

test "the README shows the start of the example's plan" {
  shown = readme.cut_text("```text\n").1 else panic("the README has an excerpt")
  expect example_plan.starts_with(shown.cut_text("```").0)
}

test "a plan that can't protect everything says so first, and fails if payroll is short"
    with scenarios {
  run = run_on(example(), "{example_policy} --cash -1000")
  expect run.exit_code == 1
  expect run.stdout.split_text("\n\n").get(1) == """
    Warnings
      Payroll can't be met on 2027-01-15 (Wages): cash is 2,300.00 short.
      Cash falls below the cushion, to -2,300.00 on 2027-01-15.
      Stone Mill is essential, and won't deliver for 2 weeks, first on 2027-01-08.
      Valley Dairy is essential, and won't deliver for 4 weeks, first on 2027-01-08.
      Oven Repair 1094 waits beyond the limit, from the week of 2027-01-22.
    """
}

test "nobody is paid until an obligation that can't be met has passed" with scenarios {
  client = Sheets {
    suppliers: ["Printer,30,0.00,0,0.00,0.00,,,0.00,no,no"],
    bills: ["Printer,P-7,2026-11-29,2026-12-29,400.00,no,"],
    receipts: ["Sales,2027-01-13,2000.00,,"],
    obligations: ["Rent,2027-01-11,300.00,no"],
  }

  run = run_on(client, "--cash -200.00 --cushion 500.00 --weeks 2")
  expect run.exit_code == 1
  expect run.stdout == """
    Plan for 2 weeks from 2027-01-08
      Lowest cash                  -500.00 on 2027-01-11
      Cushion                      500.00
      Payrolls listed              none
      Cost of deferrals and stops  0.00

    Warnings
      A fixed obligation can't be met on 2027-01-11 (Rent): cash is 500.00 short.
      Cash falls below the cushion, to -500.00 on 2027-01-11.

    2027-01-08: pay 0.00, and end the day with -200.00
      Defer    Invoice  Amount  Lost discount  Late fee  Interest  Price  Days late
      Printer  P-7      400.00              -         -         -      -         17

    2027-01-15: pay 400.00, and end the day with 1,100.00
      Pay      Invoice  Amount  Discount  Still owed  Why
      Printer  P-7      400.00         -           -  is due

    Every bill, as of 2027-01-22
      Supplier  Invoice  Billed    Paid  Discount  Deferred  Price
      Printer   P-7      400.00  400.00         -         -      -
      Total              400.00  400.00         -         -      -

    """
}

test "a payment from the cushion is marked" with scenarios {
  run = run_on(example(), "{example_policy} --cash 5000")
  expect run.exit_code == 0
  expect run.stdout.contains("Cash falls below the cushion, to 909.50 on 2027-01-15.")
  expect run.stdout.contains("keeps deliveries coming, from the cushion")
}

test "a list is printed as CSV, with any warnings kept out of it" with scenarios {
  run = run_on(example(), "{example_policy} --cash 5000 --csv payments")
  expect run.stdout.lines()[1]
    == "2027-01-08,Stone Mill,M-311,1850.00,0.00,950.00,deliveries,true,false"
  expect run.stderr == "warning: Cash falls below the cushion, to 909.50 on 2027-01-15.\n"
}

test "the deferrals and stops are printed as CSV, each with its price" with scenarios {
  client = Sheets {
    suppliers: [
      "Gas,30,0.00,0,25.00,3.00,,7,40.00,no,no",
      "Mill,30,2.00,10,0.00,0.00,,,0.00,no,no",
    ],
    bills: [
      "Gas,G-1,2026-12-11,2027-01-10,1000.00,no,",
      "Mill,M-1,2026-12-31,2027-01-30,1010.99,no,",
    ],
  }

  run = run_on(client, "--cash 500.00 --cushion 500.00 --weeks 2 --csv deferrals")
  expect run.exit_code == 0
  expect run.stdout == """
    date,supplier,invoice,amount,lost_discount,late_fee,interest,stop_cost,price
    2027-01-08,Gas,G-1,1000.00,0.00,25.00,5.00,0.00,30.00
    2027-01-08,Mill,M-1,1010.99,20.21,0.00,0.00,0.00,20.21
    2027-01-15,Gas,G-1,1000.00,0.00,0.00,7.00,0.00,7.00
    2027-01-15,Gas,,,,,,40.00,40.00

    """
}

test "a plan that's lost in a closed pipe gets a message and exit code 3" with scenarios {
  options = each("", "--csv payments")
  with_sheets(example(), () => {
    command = start_command("in --start 2027-01-08 {example_policy} --cash -1000 {options}")
    command.close_output()
    expect command.wait_for_exit(10s) == 3
    expect command.stderr().contains("bills-to-pay: the plan is incomplete")
  })
}
