// These tests run the real main on a simulated machine.
import server/scenarios { CommandResult, run_command, write_file }

const suppliers: Str = embed "../example/suppliers.csv"
const bills: Str = embed "../example/bills.csv"
const receipts: Str = embed "../example/receipts.csv"
const obligations: Str = embed "../example/obligations.csv"
const example_plan: Str = embed "../example/plan.txt"

const policy = "--start 2027-01-08 --cushion 2000 --weeks 4 --wait-limit 45"

fn with_example(scene: fn()) {
  files = [
    ("in/suppliers.csv", suppliers),
    ("in/bills.csv", bills),
    ("in/receipts.csv", receipts),
    ("in/obligations.csv", obligations),
  ]

  scenarios.run(main, autostart: false, files: files.map(x => (x.0, x.1.bytes)), scene)
}

test "the example's plan is printed" with scenarios {
  with_example(() => {
    expect run_command("in {policy} --cash 6500") == CommandResult { stdout: example_plan }
  })
}

test "a plan that can't protect everything says so first, and fails if payroll is short"
    with scenarios {
  with_example(() => {
    run = run_command("in {policy} --cash -1000")
    expect run.exit_code == 1
    expect run.stdout.split_text("\n\n").get(1) == """
      Warnings
        Payroll can't be met on 2027-01-15 (Wages): cash is 2,300.00 short.
        Cash falls below the cushion, to -2,300.00 on 2027-01-15.
        Stone Mill is essential, and won't deliver for 2 weeks, first on 2027-01-08.
        Valley Dairy is essential, and won't deliver for 4 weeks, first on 2027-01-08.
        Oven Repair 1094 waits beyond the limit, from the week of 2027-01-22.
      """
  })
}

test "a payment from the cushion is marked" with scenarios {
  with_example(() => {
    run = run_command("in {policy} --cash 5000")
    expect run.exit_code == 0
    expect run.stdout.contains("Cash falls below the cushion, to 909.50 on 2027-01-15.")
    expect run.stdout.contains("keeps deliveries coming, from the cushion")
  })
}

test "a list is printed as CSV, with any warnings kept out of it" with scenarios {
  with_example(() => {
    run = run_command("in {policy} --cash 5000 --csv payments")
    expect run.stdout.lines()[1]
      == "2027-01-08,Stone Mill,M-311,1850.00,0.00,950.00,deliveries,true"
    expect run.stderr == "warning: Cash falls below the cushion, to 909.50 on 2027-01-15.\n"
  })
}

test "bad input gets a message and no plan" with scenarios {
  with_example(() => {
    expect run_command("out {policy} --cash 1")
      == refusal(`"out/suppliers.csv": no such file or folder`)
    expect run_command("in --start 9999-12-30 --cash 1 --cushion 1")
      == refusal("--start: that runs past the year 9999")
    expect run_command("in {policy} --cash 1.005").exit_code == 2

    write_file("in/bills.csv", bills + "stone mill,M-311,2026-12-04,,2800.00,\n")
    expect run_command("in {policy} --cash 1")
      == refusal("bills.csv: this invoice is listed twice for its supplier, on line 12")
  })
}

fn refusal(message: Str) -> CommandResult {
  CommandResult { exit_code: 2, stderr: "bills-to-pay: {message}\n" }
}
