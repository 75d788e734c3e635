// Holds the planner to the rules in NOTES.md, on books that are made up at random.
import random
import time
import ./books { Amount, Books, Money, OpenBill }
import ./drawn { BillCount, any_books, discount_books, promising }
import ./ledger { Payment }
import ./model { balances, judge, least_safe_cash, lowest_balance, owed_after }
import ./planner { choose }
import ./samples { day, payroll, receive }

test "payroll is safe, and the cushion is used only where an essential supplier would stop" (
  seed: u64,
  bills: BillCount,
) {
  books = any_books(seed, bills, doubts: each(0, 4), has_promises: each(false, true))
  payments = choose(books).payments
  for payment in payments {
    lowest = least_safe_cash(books, payments, payment.date)
    expect lowest_balance(books, payments, payment.date) >= lowest >= 0
    expect payment.is_optional == (lowest >= books.policy.cushion)
    if payment.is_optional { continue }

    others = payments.filter(other => other != payment)
    expect judge(books, others).essential_stops > judge(books, payments).essential_stops
  }
}

test "every bill is accounted for, and is paid only as its supplier allows" (
  seed: u64,
  bills: BillCount,
) {
  books = any_books(seed, bills, doubts: each(0, 4), has_promises: each(false, true))
  ledger = choose(books)
  for at, bill in books.bills {
    payments = ledger.payments.filter(payment => payment.bill == at)
    deferred = owed_after(books, payments, at, day(40))
    expect deferred >= 0 and ledger.outcomes[at].deferred == deferred
    expect payments.all(payment => payment.date >= bill.issued and not bill.is_disputed)
    if not books.suppliers[bill.supplier].accepts_partial {
      expect payments.is_empty() or (payments.size == 1 and deferred == 0)
    }
  }
}

// Tries settling each bill in each week that leaves it unpaid, though it's too urgent to wait for
// the next payment day. With just the `weightier` payments made too, that has to take the cushion.
fn expect_no_cash_for_urgent(
  books: Books,
  payments: [Payment],
  weightier: [Payment],
  is_urgent: fn(OpenBill, time.Date) -> Bool,
) {
  for week in 0..books.policy.weeks {
    today = day(7 * week)
    for at, bill in books.bills {
      owed = owed_after(books, payments, at, today)
      if owed == 0 or bill.is_disputed or bill.issued > today { continue }
      if not is_urgent(bill, day(7 * week + 7)) { continue }

      others = weightier.filter(payment => payment.bill != at or payment.date <= today)
      sooner = others + [Payment { bill: at, date: today, amount: owed }]
      expect least_safe_cash(books, sooner, today) < books.policy.cushion
    }
  }
}

test "no overdue bill waits while there's spare cash for it" (seed: u64, bills: BillCount) {
  books = any_books(seed, bills, doubts: each(0, 4), has_promises: each(false, true))
  payments = choose(books).payments
  expect_no_cash_for_urgent(books, payments, weightier: payments, (bill, next) => bill.due < next)
}

test "no promised bill waits while there's cash for it that essentials and promises don't need" (
  seed: u64,
  bills: BillCount,
) {
  books = any_books(seed, bills, doubts: each(0, 4), has_promises: true)
  payments = choose(books).payments
  weightier = payments.filter(payment => {
    bill = books.bills[payment.bill]
    books.suppliers[bill.supplier].is_essential or bill.promised is not none
  })

  expect_no_cash_for_urgent(books, payments, weightier, (bill, next) => {
    bill.promised is some(date) and date < next
  })
}

test "no bill waits beyond the limit while cash goes to one that has no deadline" (
  seed: u64,
  bills: BillCount,
) {
  books = any_books(seed, bills, doubts: each(0, 4), has_promises: each(false, true))
  payments = choose(books).payments
  weightier = payments.filter(payment => {
    bill = books.bills[payment.bill]
    books.suppliers[bill.supplier].is_essential
      or bill.promised is not none
      or time.days_between(bill.due, day(7 * books.policy.weeks)) > books.policy.wait_limit
  })

  expect_no_cash_for_urgent(books, payments, weightier, (bill, next) => {
    time.days_between(bill.due, next) > books.policy.wait_limit
  })
}

test "a promise for after the plan, or for a disputed bill, changes no payment" (
  seed: u64,
  bills: BillCount,
) {
  books = any_books(seed, bills)
  after = day(7 * books.policy.weeks + each(0, 30))
  dates = books.bills.map(bill => {
    some(if bill.is_disputed { bill.issued } else { max(bill.issued, after) })
  })

  expect choose(promising(books, dates)).payments == choose(books).payments
}

// Settles a bill on the last payment day for its discount, if there is one.
fn with_discount(books: Books, at: Size) -> Payment? {
  bill = books.bills[at]
  supplier = books.suppliers[bill.supplier]
  last_day = time.days_between(day(0), bill.issued) + supplier.discount_days
  date = day(7 * last_day.floor_div(7))
  discount = Money.units(bill.amount.units * supplier.discount.units / 10_000)
  if discount == 0 or date < day(0) or date < bill.issued { return none }
  Payment { bill: at, date, amount: bill.amount - discount, discount }
}

test "a bill is paid in full only if its discount would take more of the cushion on some day" (
  seed: u64,
  bills: BillCount,
) {
  var rng = random.new(seed)
  var books = discount_books(edit rng, bills, cushion: 2000, essential_share: 0.8)
  receive(edit books, Amount.units(200_000 + 100_000 * bills), on: 0)
  payroll(edit books, Amount.units(rng.below(100_000 * bills + 1)), on: rng.below(40))
  ledger = choose(books)
  planned = balances(books, ledger.payments, day(0))
  for at, outcome in ledger.outcomes {
    if outcome.deferred > 0 or outcome.discount > 0 { continue }
    early = with_discount(books, at) else continue
    others = ledger.payments.filter(payment => payment.bill != at)
    var takes_more = false
    for number, balance in balances(books, others + [early], day(0)) {
      if balance < books.policy.cushion and balance < planned[number] { takes_more = true }
    }

    expect takes_more
  }
}

type LargerBillCount = Int where 0 <= it <= 24

// Adds receipts that are just enough to pay each bill before it would stop deliveries, break its
// promise or go over the waiting limit. Each comes in on the last day for that, or else for the
// bill's discount.
fn fund_exactly(edit books: Books, needs_discounts: Bool) {
  for at, bill in copy books.bills {
    grace = books.suppliers[bill.supplier].stop_after_days else books.policy.wait_limit
    var week = (time.days_between(day(0), bill.due) + grace) / 7
    if bill.promised is some(date) { week = min(week, time.days_between(day(0), date) / 7) }
    if week >= books.policy.weeks { continue }

    in_full = Payment { bill: at, date: day(7 * week), amount: bill.amount }
    payment = if needs_discounts { with_discount(books, at) else in_full } else { in_full }
    date = min(payment.date, in_full.date)
    receive(edit books, Amount(payment.amount), on: time.days_between(day(0), date))
  }
}

test "no essential supplier stops if there's just enough cash for them all" (
  seed: u64,
  bills: LargerBillCount,
  needs_discounts: Bool,
) {
  var rng = random.new(seed)
  var books = discount_books(edit rng, bills, cushion: 2000, essential_share: 1.0)
  fund_exactly(edit books, needs_discounts)
  expect judge(books, choose(books).payments).essential_stops == 0
}

test "nobody waits beyond the limit if there's just enough cash above the cushion" (
  seed: u64,
  bills: LargerBillCount,
  needs_discounts: Bool,
) {
  var rng = random.new(seed)
  var books = discount_books(edit rng, bills, cushion: 2000, essential_share: 0.3)
  receive(edit books, books.policy.cushion, on: 0)
  fund_exactly(edit books, needs_discounts)
  verdict = judge(books, choose(books).payments)
  expect verdict.essential_stops == 0 and verdict.overlong == 0
}

test "no promise is broken if there's just enough cash above the cushion" (
  seed: u64,
  bills: LargerBillCount,
  needs_discounts: Bool,
) {
  var rng = random.new(seed)
  unpromised = discount_books(edit rng, bills, cushion: 2000, essential_share: 0.3)

  // No bill is issued after day 7, so each of these has a payment day in time.
  var books = promising(unpromised, unpromised.bills.map(_ => {
    if rng.chance(0.5) { some(day(rng.between(7, 34))) } else { none }
  }))

  receive(edit books, books.policy.cushion, on: 0)
  fund_exactly(edit books, needs_discounts)
  verdict = judge(books, choose(books).payments)
  expect verdict.essential_stops == 0 and verdict.broken_promises == 0 and verdict.overlong == 0
}
