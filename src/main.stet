// The command, which reads a client's folder, plans its payments and prints the plan.

import cli
import io
import system
import time { Date }
import ./books { Amount, Balance, Books, Days, Policy, Weeks }
import ./export { Listing }
import ./input { Sheet }
import ./plan { Plan }
import ./report
import ./shortfalls { has_unmet_obligation }

// Chooses which bills to pay each week. FOLDER holds suppliers.csv, bills.csv, receipts.csv and
// obligations.csv.
data Options {
  folder: cli.File,
  start: Date,            // the first payment day, such as 2027-01-08
  cash: Balance,          // what's in the bank as that day begins
  cushion: Amount,        // the least cash that an optional payment may leave
  wait_limit: Days = 60,  // how many days past due any bill should be left
  weeks: Weeks = 8,       // how many weekly payment days to plan
  csv: Listing?,          // print just this list, as CSV
}

Options is cli.Cli {
  folder as "FOLDER"
  start as "--start DATE"
  cash as "--cash AMOUNT"
  cushion as "--cushion AMOUNT"
  wait_limit as "--wait-limit DAYS"
  csv as "--csv"
}

const cannot_meet_obligation: u8 = 1
const bad_input: u8 = 2
const output_lost: u8 = 3

fn read_books(options: Options) -> Books {
  var books = Books(Policy {
    start: options.start,
    weeks: options.weeks,
    cash: options.cash,
    cushion: options.cushion,
    wait_limit: options.wait_limit,
  })

  for sheet in Sheet.all {
    text = io.read_text("{options.folder.path()}/{sheet.name}.csv")
    input.read_sheet(edit books, sheet, text)
  }

  books
}

fn complain(exit_code: u8, message: Str) -> u8 {
  io.report(exit_code, "bills-to-pay: {system.unquoted_line(message)}")
}

fn main() -> u8 {
  // Unless the output is lost, the exit code says whether every obligation in the books can be met.
  claim every Plan.new(planned) returned _ {
    if io.write_stdout failed _ {
      result == 3
    } else if has_unmet_obligation(planned) {
      result == 1
    } else {
      result == 0
    }
  }

  claim before Plan.new(planned) {
    last read_books returned entered and identical(planned, entered)
  }

  claim after read_books(_) returned _ { Plan.new returned _ }

  options = cli.read<Options>("bills-to-pay") catch e { return cli.report(e) }
  client = read_books(options) catch e {
    return match e {
      books.Problem(problem) => complain(bad_input, "--start: {problem.message}")
      input.BadSheet(bad) => complain(bad_input, bad.text())
      io.Error(error) => complain(bad_input, "{error}")
    }
  }

  plan = Plan(client)
  output = if options.csv is some(listing) {
    for warning in report.warnings(plan) { Log.line("warning: {system.unquoted_line(warning)}") }
    export.csv_of(plan, listing)
  } else {
    report.text_of(plan)
  }

  io.write_stdout(output) catch e { return complain(output_lost, "the plan is incomplete: {e}") }

  if plan.shortfalls.is_empty() { 0 } else { cannot_meet_obligation }
}
