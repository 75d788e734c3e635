// Writes a plan for the bookkeeper to read.

import unicode { Align }
import ./books { Books, Money, Obligation }
import ./plan { Plan }
import ./promises { BrokenPromise }
import ./risk { Risk }
import ./shortfalls { Shortfall }
import ./weekly { Week }

pub fn text_of(plan: Plan) -> Text {
  var sections: List<Text> = [summary(plan)]
  alerts = warnings(plan)
  if not alerts.is_empty() {
    sections.push("Warnings\n" + indented(alerts.map(line => [line]), []))
  }

  for week in plan.weeks { sections.push(week_section(plan.ledger.books, week)) }
  sections.push(bills_section(plan))
  sections.join("\n")
}

// What the plan couldn't protect, with the worst first.
pub fn warnings(plan: Plan) -> List<Text> {
  claim result.size >= plan.shortfalls.size + plan.risks.size
  claim every at, shortfall in plan.shortfalls { result[at] == shortfall_line(shortfall) }
  claim every at, risk in plan.risks { result[plan.shortfalls.size + at] == risk_line(risk) }
  claim every promise in plan.broken_promises {
    result.has(promise_line(plan.ledger.books, promise))
  }

  books = plan.ledger.books
  var lines = plan.shortfalls.map(shortfall => shortfall_line(shortfall))
  lines.append(plan.risks.map(risk => risk_line(risk)))
  if plan.low.balance < books.policy.cushion {
    lines.push("Cash falls below the cushion, to {money(plan.low.balance)} on {plan.low.date}.")
  }

  stops = plan.weeks.flat_map(week => week.stops.map(stop => (stop.supplier, week.date)))
  for at, weeks in stops.group_by(stop => stop.0) {
    supplier = books.suppliers[at]
    if not supplier.is_essential { continue }
    length = weeks.size.with_noun("week", "weeks")
    lines.push(
      "{supplier.name} is essential, and won't deliver for {length}, first on {weeks[0].1}."
    )
  }

  lines.append(plan.broken_promises.map(promise => promise_line(books, promise)))

  var overlong = Set<Size>()
  for week in plan.weeks {
    for deferral in week.deferrals {
      if not deferral.is_over_limit or not overlong.add(deferral.bill) { continue }
      name = name_cells(books, deferral.bill).join(" ")
      lines.push("{name} waits beyond the limit, from the week of {week.date}.")
    }
  }

  lines
}

fn shortfall_line(shortfall: Shortfall) -> Text {
  due = shortfall.obligation
  "{kind_of(due)} can't be met on {due.date} ({due.name}): cash is {money(shortfall.missing)} short."
}

fn risk_line(risk: Risk) -> Text {
  due = risk.obligation
  missing = money(risk.missing)
  "{kind_of(due)} is at risk on {due.date} ({due.name}): cash could be {missing} short."
}

fn promise_line(books: Books, promise: BrokenPromise) -> Text {
  name = name_cells(books, promise.bill).join(" ")
  "{name} was promised by {promise.date}, and isn't paid by then."
}

fn kind_of(due: Obligation) -> Text {
  if due.is_payroll { "Payroll" } else { "A fixed obligation" }
}

fn summary(plan: Plan) -> Text {
  books = plan.ledger.books
  policy = books.policy
  last_payroll = books.obligations.filter(due => due.is_payroll).max_by(due => due.date)
  payrolls = if last_payroll is some(last) { "up to {last.date}" } else { "none" }
  var rows: List<List<Text>> = [
    ["Lowest cash", "{money(plan.low.balance)} on {plan.low.date}"],
    ["Cushion", money(policy.cushion)],
    ["Payrolls listed", payrolls],
  ]

  doubtful = books.receipts.filter(receipt => receipt.is_doubtful())
  if not doubtful.is_empty() {
    total = doubtful.sum(receipt => receipt.amount)
    rows.push(["Doubtful receipts", "{doubtful.size}, for {money(total)}"])
  }

  rows.push(["Cost of deferrals and stops", money(plan.cost())])
  "Plan for {policy.weeks.with_noun("week", "weeks")} from {policy.start}\n" + indented(rows, [])
}

fn week_section(books: Books, week: Week) -> Text {
  total = week.payments.sum(listed => listed.payment.amount)
  var text = "{week.date}: pay {money(total)}, and end the day with {money(week.balance)}\n"
  for receipt in week.counts_on {
    line = "Counts on {receipt.name}: {money(receipt.amount)}, expected {receipt.date}"
    text += indented([[line]], [])
  }

  payments = week.payments.map(listed => {
    payment = listed.payment
    why = if payment.is_optional {
      "{listed.reason.text}"
    } else {
      "{listed.reason.text}, from the cushion"
    }

    name_cells(books, payment.bill)
      + amounts([payment.amount, payment.discount, listed.still_owed])
      + [why]
  })

  text += table_of(["Pay", "Invoice"], ["Amount", "Discount", "Still owed"], payments, "Why")

  deferrals = week.deferrals.map(deferral => {
    price = deferral.price
    late = if deferral.days_late == 0 { "-" } else { "{deferral.days_late}" }
    name_cells(books, deferral.bill)
      + amounts([
        deferral.amount,
        price.lost_discount,
        price.late_fee,
        price.interest,
        price.total(),
      ])
      + [late, if deferral.is_over_limit { "over the limit" } else { "" }]
  })

  headings = ["Amount", "Lost discount", "Late fee", "Interest", "Price", "Days late"]
  text += table_of(["Defer", "Invoice"], headings, deferrals)

  stops = week.stops.map(stop => [books.suppliers[stop.supplier].name] + amounts([stop.cost]))
  text + table_of(["No deliveries"], ["Price"], stops)
}

fn bills_section(plan: Plan) -> Text {
  books = plan.ledger.books
  var prices = List.filled(books.bills.size, Money(0))
  for week in plan.weeks {
    for deferral in week.deferrals { prices[deferral.bill] += deferral.price.total() }
  }

  var rows = List<List<Text>>(), totals = List.filled(5, Money(0))
  for at, bill in books.bills {
    outcome = plan.ledger.outcomes[at]
    figures: List<Money> = [
      bill.amount,
      outcome.paid,
      outcome.discount,
      outcome.deferred,
      prices[at],
    ]
    for column, figure in figures { totals[column] += figure }
    rows.push(
      name_cells(books, at) + amounts(figures) + [if bill.is_disputed { "disputed" } else { "" }]
    )
  }

  rows.push(["Total", ""] + amounts(totals))
  "Every bill, as of {books.policy.pay_day(books.policy.weeks)}\n"
    + table_of(["Supplier", "Invoice"], ["Billed", "Paid", "Discount", "Deferred", "Price"], rows)
}

pub fn name_cells(books: Books, at: Size) -> List<Text> {
  bill = books.bills[at]
  [books.suppliers[bill.supplier].name, bill.invoice]
}

fn money(amount: Money) -> Text { amount.text().with_commas() }

fn amounts(figures: [Money]) -> List<Text> {
  figures.map(figure => if figure == 0 { "-" } else { money(figure) })
}

// A table has names on the left, then figures, and then a note. It's left out if it has no rows.
fn table_of(names: [Str], figures: [Str], rows: [List<Text>], note: Str = "") -> Text {
  if rows.is_empty() { return "" }
  header = (names + figures + [note]).map(heading => "{heading}")
  indented(
    [header] + rows,
    List.filled(names.size, Align.left) + List.filled(figures.size, Align.right),
  )
}

fn indented(rows: [List<Text>], alignments: [Align]) -> Text {
  unicode.format_table(rows, alignments).lines().map(line => "  {line.trim_end()}\n").join("")
}
