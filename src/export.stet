// Writes a plan's lists as CSV. A name that a spreadsheet would run as a formula gets a ' before
// it.

import csv
import ./plan { Plan }
import ./report { name_cells }

pub type Listing = payments | deferrals

pub fn csv_of(plan: Plan, listing: Listing) -> Text {
  var sheet = csv.Writer.for_people(',', line_ending: :lf)
  match listing {
    :payments => write_payments(edit sheet, plan)
    :deferrals => write_deferrals(edit sheet, plan)
  }

  sheet.take_text()
}

fn write_payments(edit sheet: csv.Writer, plan: Plan) {
  sheet.write_row([
    "date", "supplier", "invoice", "amount", "discount", "still_owed", "reason", "uses_cushion",
    "counts_on_receipts",
  ])
  for week in plan.weeks {
    for listed in week.payments {
      payment = listed.payment
      sheet.write_row(
        ["{week.date}"]
          + name_cells(plan.ledger.books, payment.bill)
          + [payment.amount, payment.discount, listed.still_owed].map(amount => amount.text())
          + ["{listed.reason.name}", "{not payment.is_optional}", "{not week.counts_on.is_empty()}"]
      )
    }
  }
}

// A stop has a row with no invoice, so that the prices add up to the plan's cost.
fn write_deferrals(edit sheet: csv.Writer, plan: Plan) {
  books = plan.ledger.books
  sheet.write_row([
    "date", "supplier", "invoice", "amount", "lost_discount", "late_fee", "interest", "stop_cost",
    "price",
  ])
  for week in plan.weeks {
    for deferral in week.deferrals {
      price = deferral.price
      figures = [
        deferral.amount,
        price.lost_discount,
        price.late_fee,
        price.interest,
        0,
        price.total(),
      ]
      sheet.write_row(
        ["{week.date}"] + name_cells(books, deferral.bill) + figures.map(amount => amount.text())
      )
    }

    for stop in week.stops {
      cost = stop.cost.text()
      sheet.write_row([
        "{week.date}",
        books.suppliers[stop.supplier].name,
        "",
        "",
        "",
        "",
        "",
        cost,
        cost,
      ])
    }
  }
}
