import ./books { Bill, Supplier }
import ./samples { books_of, owe }

test "the largest amounts, rates and spans of time can be planned" {
  set_time_limit(120s)
  most = books.max_total
  longest = Int.max_value()
  oldest = Date.of(0, 1, 1) else panic("that's a date")
  (amount, stop_cost) = each((most - 1, Money(0)), (Money(1), most - 2))
  supplier = Supplier {
    name: "Mill",
    discount: 99.99,
    discount_days: each(0, longest),
    late_fee: 1,
    monthly_interest: 99.99,
    credit_limit: 0,
    stop_after_days: longest,
    stop_cost,
    is_essential: true,
    accepts_partial: true,
  }

  cash = each(-most, most)
  var client = books_of([supplier], cash, cushion: most, weeks: 520, wait_limit: each(0, longest))
  bill = Bill { supplier: "Mill", invoice: "1", issued: oldest, due: oldest, amount }
  client.add_bill(each(bill, Bill { ..bill, promised: oldest }))
  plan = Plan(client)
  expect plan.ledger.outcomes[0].deferred == if cash < 0 { amount } else { 0 }
  expect (plan.cost() > 0) == (cash < 0)
}

test "books with nothing in them have an empty list for each week" {
  plan = Plan(books_of([], cash: 5))
  expect plan.weeks.size == 4 and plan.ledger.payments.is_empty() and plan.cost() == 0
}

test "a bill for nothing is neither paid nor deferred" {
  var client = books_of([Supplier { name: "Mill", late_fee: 5, stop_after_days: 0 }], cash: 5)
  owe(edit client, "Mill", 0, due: 0)
  expect Plan(client).weeks
    .all(week => week.payments.size + week.deferrals.size + week.stops.size == 0)
}
