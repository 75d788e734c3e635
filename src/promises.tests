import ./books { Supplier }
import ./drawn { BillCount, any_books }
import ./model
import ./plan { Plan }
import ./samples { books_of, day, owe }

test "a promise is kept only if all of its bill is cleared by the end of its date" {
  (promised, is_broken) = each((-1, true), (0, true), (6, true), (7, false), (8, false))
  mill = Supplier { name: "Mill", discount: 2, discount_days: 10, accepts_partial: true }
  var books = books_of([mill])
  owe(edit books, "Mill", 100, due: 50, issued: -1, promised: promised)
  payments = [
    Payment { bill: 0, date: day(0), amount: 97.99 },
    Payment { bill: 0, date: day(7), amount: 0.01, discount: 2 },
  ]

  expect find_broken(books, payments)
    == if is_broken { [BrokenPromise { bill: 0, date: day(promised) }] } else { [] }
}

test "an unpaid bill is reported, even if it's disputed, unless the plan ends before its promise" {
  var books = books_of([Supplier { name: "Mill" }], weeks: 2)
  owe(edit books, "Mill", 100, due: 0, promised: 13)
  owe(edit books, "Mill", 100, due: 0, promised: 14)
  owe(edit books, "Mill", 100, due: 0)
  owe(edit books, "Mill", 0, due: 0, promised: -1)
  owe(edit books, "Mill", 100, due: 0, is_disputed: true, promised: 2)
  expect find_broken(books, []).map(promise => promise.bill) == [0, 4]
}

test "a plan reports just the promises that the model finds broken" (seed: u64, bills: BillCount) {
  books = any_books(seed, bills, has_promises: true)
  plan = Plan(books)
  expect plan.broken_promises.map(promise => (promise.bill, promise.date))
    == model.broken_promises(books, plan.ledger.payments)
}
