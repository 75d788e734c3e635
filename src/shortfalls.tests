import ./cash { Low }
import ./plan { Plan }
import ./samples { books_of, day, payroll, receive }

test "a payroll that can't be met is reported with what's missing" {
  var books = books_of([], cash: 100)
  payroll(edit books, 300, on: 20)
  payroll(edit books, 100, on: 6)
  receive(edit books, 50, on: 9)
  plan = Plan(books)
  expect plan.shortfalls == [Shortfall { obligation: books.obligations[0], missing: 250 }]
  expect plan.low == Low { date: day(20), balance: -250 }
}
