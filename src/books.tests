import ./samples { books_of, day, hope_for, owe, payroll, receive }

fn mill_bill() -> Bill {
  Bill { supplier: "Mill", invoice: "A-1", issued: day(-5), amount: 100 }
}

test "a bill is due by its supplier's terms, unless it has a date of its own" {
  var books = books_of([Supplier { name: "Dairy" }, Supplier { name: "Mill", net_days: 14 }])
  books.add_bill(mill_bill())
  books.add_bill(Bill { ..mill_bill(), supplier: " MILL", invoice: "A-2", due: day(-5) })
  expect books.bills.map(bill => (bill.supplier, bill.due)) == [(1, day(9)), (1, day(-5))]
}

test "a bill may be promised for any day from its issue on, which doesn't move its due date" {
  promised = day(each(-5, 0, 400))
  var books = books_of([Supplier { name: "Mill" }])
  books.add_bill(Bill { ..mill_bill(), promised })
  expect books.bills[0].promised == promised and books.bills[0].due == day(25)
}

test "a supplier or an invoice can't be entered twice, however it's typed" {
  var books = books_of([Supplier { name: "Mill" }, Supplier { name: "Dairy" }])
  expect books.add_supplier(Supplier { name: "mill " }) fails :repeated_name
  books.add_bill(mill_bill())
  expect books.add_bill(Bill { ..mill_bill(), invoice: "a-1" }) fails :repeated_invoice
  books.add_bill(Bill { ..mill_bill(), supplier: "Dairy" })
  expect books.bills.size == 2
}

test "an item that makes no sense is refused, and changes nothing" {
  var books = books_of([Supplier { name: "Mill" }, Supplier { name: "Slow", net_days: 1 << 62 }])
  before = books
  expect books.add_supplier(Supplier { name: " " }) fails :blank_name
  expect books.add_bill(Bill { ..mill_bill(), supplier: "Mil" }) fails :unknown_supplier
  expect books.add_bill(Bill { ..mill_bill(), invoice: "" }) fails :blank_invoice
  expect books.add_bill(Bill { ..mill_bill(), due: day(-6) }) fails :due_before_issue
  expect books.add_bill(Bill { ..mill_bill(), promised: day(-6) }) fails :promise_too_early
  expect books.add_bill(Bill { ..mill_bill(), supplier: "Slow" }) fails :date_too_late
  expect receive(edit books, 5, on: -1) fails :before_start
  expect payroll(edit books, 5, on: -1) fails :before_start
  expect hope_for(edit books, 5, on: 3, latest: 2) fails :latest_too_early
  expect hope_for(edit books, 5, on: 3, at_least: 5.01) fails :least_too_large
  expect books == before
}

test "a receipt is doubtful only if its worst differs from what's expected" {
  var books = books_of([])
  receive(edit books, 5, on: 3)
  hope_for(edit books, 5, on: 3, latest: 3, at_least: 5)
  hope_for(edit books, 5, on: 3, latest: 4)
  hope_for(edit books, 5, on: 3, at_least: 4.99)
  hope_for(edit books, 5, on: 3, at_least: 0)
  expect books.receipts.map(receipt => receipt.is_doubtful()) == [false, false, true, true, true]
}

test "every amount counts toward the largest total" {
  var books = books_of([Supplier { name: "Mill", late_fee: 1, stop_cost: 2 }])
  receive(edit books, 3, on: 0)
  payroll(edit books, 4, on: 0)
  expect owe(edit books, "Mill", max_total - 9.99, due: 0) fails :total_too_large
  owe(edit books, "Mill", max_total - 10, due: 0)
}

test "payment days are a week apart, and have to be on the calendar" {
  policy = books_of([]).policy
  expect policy.pay_day(0) == day(0) and policy.pay_day(4) == day(28)
  start = Date.of(9999, 12, 4) else panic("that's a date")
  expect Books.new(Policy { ..policy, start }) fails :date_too_late
}
