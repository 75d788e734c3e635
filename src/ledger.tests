import ./books { Supplier }
import ./samples { books_of, day, hope_for, owe, payroll, receive }

const whole = 0
const partial = 1
const disputed = 2
const planned = 3

// There's 1,200 to spare after the payroll, and 1,000 of that is above the cushion. The mill needs
// all 1,200 in order to deliver in the first week.
fn sample() -> Books {
  dairy = Supplier { name: "Dairy", discount: 2, discount_days: 10 }
  mill = Supplier {
    ..dairy,
    name: "Mill",
    is_essential: true,
    accepts_partial: true,
    credit_limit: 400,
  }

  var books = books_of([dairy, mill], cash: 2000, cushion: 200)
  owe(edit books, "Dairy", 500, due: 20, issued: -3)
  owe(edit books, "Mill", 1500, due: 20, issued: -3)
  owe(edit books, "Mill", 100, due: 20, is_disputed: true)
  owe(edit books, "Mill", 100, due: 40, issued: 8)
  payroll(edit books, 800, on: 90)
  books
}

fn pay(
  bill: Size,
  amount: Money,
  on: Int = 0,
  discount: Money = 0,
  is_optional: Bool = true,
) -> Payment {
  Payment { bill, date: day(on), amount, discount, is_optional }
}

test "paid, discounted and deferred amounts are added up for each bill" {
  ledger = Ledger(sample(), [pay(partial, 200), pay(whole, 490, 7, 10), pay(partial, 310, 14)])
  expect ledger.outcomes == [
    Outcome { paid: 490, discount: 10, deferred: 0 },
    Outcome { paid: 510, discount: 0, deferred: 990 },
    Outcome { paid: 0, discount: 0, deferred: 100 },
    Outcome { paid: 0, discount: 0, deferred: 100 },
  ]
}

test "only an essential payment may use the cushion, and none may use the payroll" {
  expect Ledger(sample(), [pay(partial, 1000.01)]) fails :under_cushion
  expect Ledger(sample(), [pay(partial, 1200, is_optional: false)]).payments.size == 1
  expect Ledger(sample(), [pay(partial, 1200.01, is_optional: false)]) fails :overdrawn
  expect Ledger(sample(), [pay(whole, 500, is_optional: false)]) fails :not_essential
}

test "no payment may rely on a doubtful receipt before it can be seen to have come" {
  var books = sample()
  hope_for(edit books, 500, on: 7, latest: 91, at_least: each(none, 0))
  payroll(edit books, 100, on: 90)
  expect Ledger(books, [pay(partial, 900), pay(partial, 500, on: 14)]).payments.size == 2
  expect Ledger(books, [pay(partial, 900.01, on: each(0, 7))]) fails :under_cushion
  expect Ledger(books, [pay(partial, 1200, is_optional: false)]) fails :overdrawn
}

test "an optional payment needs the cushion in the safe cash of later payment days too" {
  var books = sample()
  hope_for(edit books, 5000, on: 21, at_least: 0)
  later = pay(partial, 600, on: 21, is_optional: false)
  expect Ledger(books, [pay(whole, 500), later]) fails :under_cushion
}

// Whether the ledger lets this payment use the cushion. The bill is for 500.00, and is due on
// day 3.
fn may_use_cushion(terms: Supplier, payment: Payment) -> Bool {
  var books = books_of([Supplier { ..terms, is_essential: true }], cash: 500, cushion: 500)
  owe(edit books, terms.name, 500, due: 3, issued: 0)
  _ = Ledger(books, [Payment { ..payment, is_optional: false }]) catch breach {
    expect breach is :not_needed
    return false
  }

  true
}

test "the cushion can't be used for a supplier who would deliver anyway, or would stop anyway" {
  expect not may_use_cushion(Supplier { name: "Mill" }, pay(0, 500))
  expect not may_use_cushion(Supplier { name: "Mill", credit_limit: 500 }, pay(0, 500))
  expect may_use_cushion(Supplier { name: "Mill", credit_limit: 499.99 }, pay(0, 500))
  strict = Supplier { name: "Mill", stop_after_days: 0, accepts_partial: true }
  expect not may_use_cushion(strict, pay(0, 499.99))
}

test "the cushion gives not a cent more than deliveries need" {
  mill = Supplier { name: "Mill", credit_limit: 300, accepts_partial: true }
  expect may_use_cushion(mill, pay(0, 200))
  expect not may_use_cushion(mill, pay(0, each(Money(199.99), 200.01, 500)))
}

test "the cushion is used no sooner than deliveries need, unless that takes a discount" {
  mill = Supplier { name: "Mill", stop_after_days: 14, discount: 2, discount_days: 5 }
  expect may_use_cushion(mill, pay(0, 500, on: 14))
  expect not may_use_cushion(mill, pay(0, 500, on: 7))
  expect may_use_cushion(mill, pay(0, 490, discount: 10))
  expect not may_use_cushion(Supplier { ..mill, stop_after_days: 25 }, pay(0, 490, discount: 10))
}

test "an optional payment has to leave room for an essential one that comes later" {
  later = pay(partial, 600, on: 21, is_optional: false)
  expect Ledger(sample(), [pay(whole, 500), later]) fails :under_cushion
}

test "a payment that its bill doesn't allow is refused" {
  expect Ledger(sample(), [pay(4, 1)]) fails :no_such_payment
  expect Ledger(sample(), [pay(partial, 0)]) fails :no_such_payment
  expect Ledger(sample(), [pay(disputed, 100)]) fails :disputed
  expect Ledger(sample(), [pay(planned, 100, on: 7)]) fails :too_early
  expect Ledger(sample(), [pay(whole, 499.99)]) fails :partial
  expect Ledger(sample(), [pay(whole, 500), pay(whole, 500, on: 7)]) fails :overpaid
}

test "a discount has to be in time, of the right size, and on a bill that's settled" {
  expect Ledger(sample(), [pay(whole, 490, on: 14, discount: 10)]) fails :wrong_discount
  var books = sample()
  owe(edit books, "Dairy", 500, due: 20, issued: -4)
  expect Ledger(books, [pay(4, 490, on: 7, discount: 10)]) fails :wrong_discount  // A day late.
  expect Ledger(sample(), [pay(whole, 489, discount: 11)]) fails :wrong_discount
  expect Ledger(sample(), [pay(partial, 100, discount: 30)]) fails :wrong_discount
}

test "a payment that no weekly list would show is refused" {
  expect Ledger(sample(), [pay(partial, 1, on: each(-7, -1, 1, 6, 22, 28))]) fails :not_payment_day
  expect Ledger(sample(), [pay(partial, 1, on: 21)]).payments.size == 1
}

test "a discount can't be had by listing a later payment first" {
  var books = sample()
  receive(edit books, 1000, on: 0)
  payments = [pay(partial, 1000, on: 21), pay(partial, 470, discount: 30)]
  expect Ledger(books, payments) fails :out_of_order
}
