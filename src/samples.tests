// Short ways to write books in tests. Days count from the first payment day.
import time { Date }
import ./books { Amount, Balance, Bill, Books, Days, Obligation, Policy, Receipt, Supplier, Weeks }
import ./ledger { Ledger }

pub fn day(number: Int) -> Date {
  start = Date.of(2027, 1, 8) else panic("that's a date")
  start.plus_days(number) else panic("that's a date")
}

pub fn books_of(
  suppliers: [Supplier],
  cash: Balance = 0,
  cushion: Amount = 0,
  weeks: Weeks = 4,
  wait_limit: Days = 365,
) -> Books {
  var books = Books.new(Policy { start: day(0), weeks, cash, cushion, wait_limit })
  for supplier in suppliers { books.add_supplier(supplier) }
  books
}

pub fn owe(
  edit books: Books,
  supplier: Str,
  amount: Amount,
  due: Int,
  issued: Int = -100,
  is_disputed: Bool = false,
  promised: Int? = none,
) {
  invoice = "B{books.bills.size}"
  books.add_bill(Bill {
    supplier,
    invoice,
    issued: day(issued),
    due: day(due),
    amount,
    is_disputed,
    promised: promised.map(day),
  })
}

pub fn receive(edit books: Books, amount: Amount, on: Int) {
  books.add_receipt(Receipt { name: "Sales", date: day(on), amount })
}

// Adds a receipt that may come late or short.
pub fn hope_for(
  edit books: Books,
  amount: Amount,
  on: Int,
  latest: Int? = none,
  at_least: Amount? = none,
) {
  name = "R{books.receipts.size}"
  books.add_receipt(Receipt { name, date: day(on), amount, latest: latest.map(day), at_least })
}

pub fn payroll(edit books: Books, amount: Amount, on: Int) {
  books.add_obligation(Obligation { name: "Wages", date: day(on), amount, is_payroll: true })
}

// Lists a plan's payments, as in "B0 day 7: 12.50". One that may use the cushion ends in a !.
pub fn paid(ledger: Ledger) -> List<Text> {
  ledger.payments.map(payment => {
    days = time.days_between(day(0), payment.date)
    mark = if payment.is_optional { "" } else { "!" }
    "B{payment.bill} day {days}: {payment.amount}{mark}"
  })
}
