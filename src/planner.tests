import ./books { Supplier }
import ./samples { books_of, owe, paid, payroll, receive }

fn mill() -> Supplier {
  Supplier { name: "Mill", is_essential: true, stop_after_days: 14 }
}

test "an essential supplier is paid just before it would stop, from the cushion if need be" {
  var books = books_of([mill()], cash: 1000, cushion: 500)
  owe(edit books, "Mill", 800, due: -5)
  owe(edit books, "Mill", 100, due: 20)
  expect paid(choose(books)) == ["B0 day 7: 800.00!"]
}

test "payroll comes before an essential supplier, even when it's after the last payment day" {
  var books = books_of([mill()], cash: 1000)
  owe(edit books, "Mill", 800, due: -30)
  payroll(edit books, 200.01, on: 45)
  expect paid(choose(books)).is_empty()
  receive(edit books, 0.01, on: 45)
  expect paid(choose(books)) == ["B0 day 0: 800.00"]
}

test "nothing is paid until a payroll that's short has passed" {
  var books = books_of([mill()], cash: 1000)
  owe(edit books, "Mill", 100, due: -30)
  payroll(edit books, 1200, on: 8)
  receive(edit books, 900, on: 10)
  expect paid(choose(books)) == ["B0 day 14: 100.00"]
}

test "a credit limit is met to the cent if partial payments are accepted, or else by whole bills" {
  accepts_partial = each(true, false)
  supplier = Supplier { ..mill(), credit_limit: 1000, accepts_partial }
  var books = books_of([supplier], cash: 900, cushion: 900)
  owe(edit books, "Mill", 50, due: 30)
  owe(edit books, "Mill", 700, due: 31)
  owe(edit books, "Mill", 200, due: 32, is_disputed: true)
  owe(edit books, "Mill", 300, due: 50, issued: 10)
  expect paid(choose(books))
    == if accepts_partial {
      ["B0 day 7: 50.00!", "B1 day 7: 200.00!"]
    } else {
      ["B1 day 7: 700.00!"]
    }
}

test "the cushion isn't spent on a supplier who would stop anyway" {
  var books = books_of([Supplier { ..mill(), credit_limit: 100 }], cash: 900, cushion: 900)
  owe(edit books, "Mill", 200, due: 0, is_disputed: true)
  owe(edit books, "Mill", 300, due: -30)
  expect paid(choose(books)).is_empty()
}

test "of two essential suppliers, the one whose stop costs more is paid" {
  suppliers = [
    Supplier { ..mill(), stop_cost: 10 },
    Supplier { ..mill(), name: "Gas", stop_cost: 90 },
  ]
  var books = books_of(suppliers, cash: 500)
  owe(edit books, "Mill", 500, due: -30)
  owe(edit books, "Gas", 500, due: -5)
  expect paid(choose(books)) == ["B1 day 0: 500.00"]
}

test "with cash to spare, a bill is paid on the last day for its discount, or else for its due date" {
  dairy = Supplier { name: "Dairy", discount: 2, discount_days: 10 }
  var books = books_of([dairy, Supplier { name: "Gas" }], cash: 9000)
  owe(edit books, "Dairy", 1000, due: 27, issued: -3)
  owe(edit books, "Gas", 100, due: 20)
  owe(edit books, "Gas", 100, due: -1)
  owe(edit books, "Gas", 100, due: 28)
  owe(edit books, "Gas", 100, due: 0, is_disputed: true)
  expect paid(choose(books)) == ["B2 day 0: 100.00", "B0 day 7: 980.00", "B1 day 14: 100.00"]
}

test "an optional payment leaves the cushion whole on the day of a later payroll" {
  var books = books_of([Supplier { name: "Gas", accepts_partial: true }], cash: 1000, cushion: 100)
  owe(edit books, "Gas", 1000, due: 0)
  payroll(edit books, 600, on: 12)
  receive(edit books, 250, on: 13)
  expect paid(choose(books)) == ["B0 day 0: 300.00", "B0 day 14: 250.00"]
}

test "an optional payment doesn't push a later essential one into the cushion" {
  var books = books_of([mill(), Supplier { name: "Gas", late_fee: 90 }], cash: 1000, cushion: 200)
  owe(edit books, "Mill", 750, due: 10)
  owe(edit books, "Gas", 100, due: 0)
  expect paid(choose(books)) == ["B0 day 7: 750.00"]
}

test "cash goes to a fee, a discount, interest or a stop, whichever costs most" {
  dearest = each(0..4)
  suppliers = [
    Supplier { name: "0", late_fee: if dearest == 0 { 50 } else { 10 } },
    Supplier { name: "1", discount: if dearest == 1 { 5 } else { 1 }, discount_days: 30 },
    Supplier { name: "2", monthly_interest: if dearest == 2 { 5 } else { 1 } },
    Supplier { name: "3", stop_after_days: 0, stop_cost: if dearest == 3 { 12 } else { 3 } },
  ]

  var books = books_of(suppliers, cash: 1000)
  for supplier in suppliers { owe(edit books, supplier.name, 1000, due: 0, issued: -30) }
  expect choose(books).payments.map(payment => payment.bill) == [dearest]
}

test "a supplier who charges nothing is still paid within the limit, ahead of one who does" {
  suppliers = [Supplier { name: "Kind" }, Supplier { name: "Gas", late_fee: 90 }]
  var books = books_of(suppliers, cash: 500, wait_limit: 30)
  owe(edit books, "Kind", 500, due: -20)
  owe(edit books, "Gas", 500, due: 5)
  expect paid(choose(books)) == ["B0 day 0: 500.00"]

  // Once there will be cash in time for the first bill, the second can avoid its fee.
  receive(edit books, 500, on: 7)
  expect paid(choose(books)) == ["B1 day 0: 500.00", "B0 day 7: 500.00"]
}

test "if the limit can't be met, the longest wait ends first, and the cushion is kept" {
  suppliers = [Supplier { name: "Kind" }, Supplier { name: "Gas", monthly_interest: 5 }]
  var books = books_of(suppliers, cash: 1000, cushion: 500, wait_limit: 10)
  owe(edit books, "Gas", 500, due: -20)
  owe(edit books, "Kind", 500, due: -21)
  expect paid(choose(books)) == ["B1 day 0: 500.00"]
}
