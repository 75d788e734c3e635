// Compares what the command prints for drawn books with their plan, and with the model.
import time
import server/scenarios
import ../books { Books, Money }
import ../drawn { BillCount, any_books }
import ../ledger { Payment }
import ../main { run_on }
import ../model
import ../plan { Plan }
import ../samples { day }
import ../sheets { options_of, sheets_of }
import ../terms { Price }

// The warnings about obligations, stops, promises and waits that the model finds.
fn expected_warnings(client: Books, payments: [Payment]) -> List<Text> {
  var lines = List<Text>()
  for due in client.obligations {
    balance = model.balances(client, [], due.date)[0]
    worst = model.balances_with(client.receipts.map(model.at_worst), client, [], due.date)[0]
    kind = if due.is_payroll { "Payroll" } else { "A fixed obligation" }
    if balance < 0 {
      missing = (-balance).text().with_commas()
      lines.push("{kind} can't be met on {due.date} ({due.name}): cash is {missing} short.")
    } else if worst < 0 {
      missing = (-worst).text().with_commas()
      lines.push("{kind} is at risk on {due.date} ({due.name}): cash could be {missing} short.")
    }
  }

  weeks = List.filled_by(client.policy.weeks, week => week)
  for at, supplier in client.suppliers {
    stopped = weeks.filter(week => model.is_stopped(client, payments, at, week))
    if not supplier.is_essential or stopped.is_empty() { continue }
    length = stopped.size.with_noun("week", "weeks")
    lines.push(
      "{supplier.name} is essential, and won't deliver for {length}, first on {day(7 * stopped[0])}."
    )
  }

  for (at, date) in model.broken_promises(client, payments) {
    bill = client.bills[at]
    name = client.suppliers[bill.supplier].name
    lines.push("{name} {bill.invoice} was promised by {date}, and isn't paid by then.")
  }

  for at, bill in client.bills {
    week = weeks.first_where(each => {
      time.days_between(bill.due, day(7 * each + 7)) > client.policy.wait_limit
    }) else continue

    if bill.is_disputed or model.owed_after(client, payments, at, day(7 * week)) == 0 { continue }
    name = client.suppliers[bill.supplier].name
    lines.push("{name} {bill.invoice} waits beyond the limit, from the week of {day(7 * week)}.")
  }

  lines
}

test "every output warns of each shortfall, risk, essential stop, broken promise and overlong wait" (
  seed: u64,
  bills: BillCount,
) with scenarios {
  client = any_books(seed, bills, doubts: each(0, 4), has_promises: each(false, true))
  payments = Plan(client).ledger.payments
  expected = expected_warnings(client, payments).sorted()
  is_short = expected.any(line => line.contains("can't be met"))
  is_low = model.lowest_balance(client, payments, day(0)) < client.policy.cushion
  for options in ["", "--csv payments", "--csv deferrals"] {
    run = run_on(sheets_of(client), "{options_of(client)} {options}")
    expect run.exit_code == if is_short { 1 } else { 0 }

    section = run.stdout.split_text("\n\n").first_where(text => text.starts_with("Warnings\n"))
    printed = if options == "" {
      section?.trim_prefix("Warnings\n") else ""
    } else {
      run.stderr[..]
    }

    lines = printed.lines().map(line => "{line.trim().trim_prefix("warning: ")}")
    expect lines.filter(line => not line.starts_with("Cash falls")).sorted() == expected
    expect lines.any(line => line.starts_with("Cash falls below the cushion")) == is_low
  }
}

// A row of a printed table, up to its last figure. A figure is written as it is in CSV.
fn cells_of(row: Str, count: Size) -> List<Text> {
  row.words()
    .list()
    .first_items(count)
    .map(word => if word == "-" { "0.00" } else { word.replace(",", "") })
}

// The rows under a heading of a week's section, such as "Pay".
fn rows_under(section: Str, heading: Str, count: Size) -> List<List<Text>> {
  var rows = List<List<Text>>(), is_under = false
  for line in section.lines()[1..] {
    if line.trim()[0].is_letter() {  // Drawn suppliers are named by a number.
      is_under = line.trim().starts_with(heading)
    } else if is_under {
      rows.push(cells_of(line, count))
    }
  }

  rows
}

fn csv_rows(text: Str, count: Size) -> List<List<Text>> {
  text.lines()[1..].map(line => line.split(',').list().first_items(count).map(cell => "{cell}"))
}

fn row_of(client: Books, at: Size, figures: [Money]) -> List<Text> {
  bill = client.bills[at]
  [client.suppliers[bill.supplier].name, bill.invoice] + figures.map(figure => figure.text())
}

test "the printed lists have just the plan's payments, deferrals and stops, as text and as CSV" (
  seed: u64,
  bills: BillCount,
) with scenarios {
  client = any_books(seed, bills, doubts: each(0, 4), has_promises: each(false, true))
  plan = Plan(client)
  written = sheets_of(client)
  policy = options_of(client)
  sections = run_on(written, policy).stdout
  var payment_rows = List<List<Text>>(), deferral_rows = List<List<Text>>()
  for week in plan.weeks {
    date = "{week.date}"
    section = sections.split_text("\n\n").first_where(text => text.starts_with(date))
      else panic("each week has a section")

    payments = week.payments.map(listed => {
      row_of(client, listed.payment.bill, [
        listed.payment.amount,
        listed.payment.discount,
        listed.still_owed,
      ])
    })

    deferrals = week.deferrals.map(deferral => {
      Price { lost_discount, late_fee, interest } = deferral.price
      row_of(client, deferral.bill, [
        deferral.amount,
        lost_discount,
        late_fee,
        interest,
        lost_discount + late_fee + interest,
      ])
    })

    stops: List<List<Text>> =
      week.stops.map(stop => [client.suppliers[stop.supplier].name, stop.cost.text()])
    expect rows_under(section, "Pay", 5) == payments
    expect rows_under(section, "Defer", 7) == deferrals
    expect rows_under(section, "No deliveries", 2) == stops

    counted = week.counts_on.map(each => {
      "  Counts on {each.name}: {each.amount.text().with_commas()}, expected {each.date}\n"
    })

    expect (section.cut('\n').1 else "").starts_with(counted.join(""))
    expect section.count("Counts on") == counted.size

    for at, listed in week.payments {
      marks = [not listed.payment.is_optional, not counted.is_empty()].map(mark => "{mark}")
      payment_rows.push([date] + payments[at] + ["{listed.reason.name}"] + marks)
    }

    for row in deferrals { deferral_rows.push([date] + row[..6] + ["0.00", row[6]]) }
    for row in stops {
      deferral_rows.push([date, row[0], "", "", "", "", "", row[1], row[1]])
    }
  }

  expect csv_rows(run_on(written, "{policy} --csv payments").stdout, 9) == payment_rows
  expect csv_rows(run_on(written, "{policy} --csv deferrals").stdout, 9) == deferral_rows
}
