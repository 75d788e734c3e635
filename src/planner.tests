import ./books { Supplier }
import ./samples { books_of, owe, paid, payroll, receive }

fn mill() -> Supplier {
  Supplier { name: "Mill", is_essential: true, stop_after_days: 14 }
}

test "an essential supplier is paid just before it would stop, from the cushion if need be" {
  var books = books_of([mill()], cash: 1000, cushion: 500)
  owe(edit books, "Mill", 800, due: -5)
  owe(edit books, "Mill", 100, due: 20)
  expect paid(choose(books)) == ["B0 day 7: 800.00!"]
}

test "payroll comes before an essential supplier, even when it's after the last payment day" {
  var books = books_of([mill()], cash: 1000)
  owe(edit books, "Mill", 800, due: -30)
  payroll(edit books, 200.01, on: 45)
  expect paid(choose(books)).is_empty()
  receive(edit books, 0.01, on: 45)
  expect paid(choose(books)) == ["B0 day 0: 800.00"]
}

test "nothing is paid until a payroll that's short has passed" {
  var books = books_of([mill()], cash: 1000)
  owe(edit books, "Mill", 100, due: -30)
  payroll(edit books, 1200, on: 8)
  receive(edit books, 900, on: 10)
  expect paid(choose(books)) == ["B0 day 14: 100.00"]
}

test "a credit limit is met to the cent if partial payments are accepted, or else by whole bills" {
  accepts_partial = each(true, false)
  supplier = Supplier { ..mill(), credit_limit: 1000, accepts_partial }
  var books = books_of([supplier], cash: 900, cushion: 900)
  owe(edit books, "Mill", 50, due: 30)
  owe(edit books, "Mill", 700, due: 31)
  owe(edit books, "Mill", 200, due: 32, is_disputed: true)
  owe(edit books, "Mill", 300, due: 50, issued: 10)
  expect paid(choose(books))
    == if accepts_partial {
      ["B0 day 7: 50.00!", "B1 day 7: 200.00!"]
    } else {
      ["B1 day 7: 700.00!"]
    }
}

test "the cushion isn't spent on a supplier who would stop anyway" {
  var books = books_of([Supplier { ..mill(), credit_limit: 100 }], cash: 900, cushion: 900)
  owe(edit books, "Mill", 200, due: 0, is_disputed: true)
  owe(edit books, "Mill", 300, due: -30)
  expect paid(choose(books)).is_empty()
}

test "of two essential suppliers, the one whose stop costs more is paid" {
  suppliers = [
    Supplier { ..mill(), stop_cost: 10 },
    Supplier { ..mill(), name: "Gas", stop_cost: 90 },
  ]
  var books = books_of(suppliers, cash: 500)
  owe(edit books, "Mill", 500, due: -30)
  owe(edit books, "Gas", 500, due: -5)
  expect paid(choose(books)) == ["B1 day 7: 500.00"]
}
