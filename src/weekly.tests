import ./books { Supplier }
import ./drawn { BillCount, any_books }
import ./model
import ./plan { Plan }
import ./samples { books_of, day, owe }

test "each week lists what's paid and why, and what each deferral costs" {
  dairy = Supplier {
    name: "Dairy",
    late_fee: 25,
    monthly_interest: 3,
    stop_after_days: 7,
    stop_cost: 40,
  }

  var books = books_of([dairy, Supplier { name: "Gas" }], cash: 100, weeks: 2, wait_limit: 10)
  owe(edit books, "Dairy", 1000, due: 2)
  owe(edit books, "Gas", 100, due: 3)
  owe(edit books, "Gas", 500, due: 14)
  plan = Plan(books)
  payment = Payment { bill: 1, date: day(0), amount: 100 }
  late = Deferral {
    bill: 0,
    amount: 1000,
    price: Price { late_fee: 25, interest: 5 },
    days_late: 5,
    is_over_limit: false,
  }

  later = Deferral { ..late, price: Price { interest: 7 }, days_late: 12, is_over_limit: true }
  expect plan.weeks == [
    Week {
      date: day(0),
      payments: [Listed { payment, reason: :due, still_owed: 0 }],
      deferrals: [late],
      stops: [],
      balance: 0,
    },
    Week {
      date: day(7),
      payments: [],
      deferrals: [later],
      stops: [Stop { supplier: 0, cost: 40 }],
      balance: 0,
    },
  ]

  expect plan.cost() == 77
}

test "a payment gives its weightiest reason" {
  suppliers = [
    Supplier { name: "Mill", credit_limit: 50, late_fee: 5 },
    Supplier { name: "Dairy", discount: 2, discount_days: 10, late_fee: 5 },
  ]

  var books = books_of(suppliers, cash: 1000, weeks: 1, wait_limit: 30)
  owe(edit books, "Mill", 100, due: -40)
  owe(edit books, "Dairy", 100, due: -40)
  owe(edit books, "Dairy", 100, due: 3, issued: -8)
  owe(edit books, "Dairy", 100, due: 3)
  owe(edit books, "Dairy", 100, due: -3)
  expect Plan(books).weeks[0].payments.map(listed => listed.reason)
    == [:deliveries, :wait_limit, :discount, :late_charges, :due]
}

test "a promise for before the next payment day outweighs every reason but deliveries" {
  suppliers = [
    Supplier { name: "Mill", credit_limit: 50 },
    Supplier { name: "Dairy", discount: 2, discount_days: 10 },
  ]

  var books = books_of(suppliers, cash: 1000, weeks: 2, wait_limit: 30)
  owe(edit books, "Mill", 100, due: -40, promised: 0)
  owe(edit books, "Dairy", 100, due: -40, promised: 6)
  owe(edit books, "Dairy", 100, due: 3, issued: -8, promised: -1)
  owe(edit books, "Dairy", 100, due: -40, promised: 7)
  expect Plan(books).weeks[0].payments.map(listed => listed.reason)
    == [:deliveries, :promised, :promised, :wait_limit]
}

test "a partial payment isn't said to avoid a fee or a lost discount that it leaves in place" {
  mill = Supplier { name: "Mill", accepts_partial: true }
  (supplier, reason) = each(
    (Supplier { ..mill, late_fee: 25 }, Reason.due),
    (Supplier { ..mill, discount: 2, discount_days: 10 }, Reason.due),
    (Supplier { ..mill, monthly_interest: 1 }, Reason.late_charges),
  )

  var books = books_of([supplier], cash: 300, weeks: 1)
  owe(edit books, "Mill", 1000, due: 3, issued: -8)
  expect Plan(books).weeks[0].payments.map(listed => listed.reason) == [reason]
}

test "the lists have every payment, stop, overlong wait and cost that the model finds" (
  seed: u64,
  bills: BillCount,
) {
  books = any_books(seed, bills)
  plan = Plan(books)
  payments = plan.ledger.payments
  expect plan.weeks.flat_map(week => week.payments.map(listed => listed.payment)) == payments

  var overlong = 0
  for number, week in plan.weeks {
    for at in 0..books.suppliers.size {
      expect week.stops.any(stop => stop.supplier == at)
        == model.is_stopped(books, payments, at, number)
    }

    for deferral in week.deferrals {
      expect deferral.amount == model.owed_after(books, payments, deferral.bill, week.date)
      if deferral.is_over_limit {
        overlong += deferral.amount.units * (deferral.days_late - books.policy.wait_limit)
      }
    }

    for listed in week.payments {
      if listed.reason is :due {
        expect books.bills[listed.payment.bill].due < day(7 * number + 7)
      }
    }
  }

  verdict = model.judge(books, payments, rounds_interest: true)
  expect plan.cost().units * model.parts == verdict.cost and overlong == verdict.overlong
}

test "each deferral has the lost discount, fee and interest that the model finds" (
  seed: u64,
  bills: BillCount,
) {
  books = any_books(seed, bills)
  plan = Plan(books)
  for number, week in plan.weeks {
    var expected = List<Deferral>()
    for at, bill in books.bills {
      amount = model.owed_after(books, plan.ledger.payments, at, week.date)
      charges = model.charges_in(books, plan.ledger.payments, at, number)
      days_late = max(0, time.days_between(bill.due, day(7 * number + 7)))
      if amount == 0 or bill.is_disputed or (days_late == 0 and charges.lost_discount == 0) {
        continue
      }

      price = Price {
        lost_discount: Money.units(charges.lost_discount),
        late_fee: Money.units(charges.late_fee),
        interest: Money.units(charges.rounded_interest()),
      }

      is_over_limit = days_late > books.policy.wait_limit
      expected.push(Deferral { bill: at, amount, price, days_late, is_over_limit })
    }

    expect week.deferrals == expected
  }
}

test "a payment is said to keep deliveries coming just when the model would stop them without it" (
  seed: u64,
  bills: BillCount,
) {
  books = any_books(seed, bills)
  plan = Plan(books)
  payments = plan.ledger.payments
  for number, week in plan.weeks {
    for listed in week.payments {
      supplier = books.bills[listed.payment.bill].supplier
      others = payments.filter(other => other != listed.payment)
      expect (listed.reason is :deliveries)
        == (model.is_stopped(books, others, supplier, number)
          and not model.is_stopped(books, payments, supplier, number))
    }
  }
}

test "a payment is said to be promised just when it can't wait, and none is early for no reason" (
  seed: u64,
  bills: BillCount,
) {
  books = any_books(seed, bills, has_promises: true)
  for number, week in Plan(books).weeks {
    next = day(7 * number + 7)
    for listed in week.payments {
      if listed.reason is :deliveries { continue }
      bill = books.bills[listed.payment.bill]
      expect (listed.reason is :promised) == (bill.promised is some(date) and date < next)
      if listed.reason is :due { expect bill.due < next }
    }
  }
}
