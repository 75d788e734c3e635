// The rules that no plan may break. The planner only proposes payments, and a Ledger can only be
// made from ones that keep every rule.

import time { Date }
import ./books { Books, Money, OpenBill }
import ./cash { Forecast, Movement }
import ./debts { Debts, owed_on, would_stop }
import ./terms { discount_offered }

pub data Payment {
  bill: Size,  // Its position in the books.
  date: Date,
  amount: Money,  // What leaves the bank.
  discount: Money = 0,
  is_optional: Bool = true,  // If it isn't, it may use the cushion.
}

// How many cents of its bill a payment takes care of.
pub fn Payment.cleared(self) -> Int { (@amount + @discount).units }

// What becomes of one bill by the end of the plan.
pub data Outcome { paid: Money, discount: Money, deferred: Money }

pub table Breach  | message: Str {
  no_such_payment | "a payment is for no bill or no money"
  not_payment_day | "a payment isn't on one of the plan's payment days"
  out_of_order    | "the payments aren't in order of date"
  disputed        | "a disputed bill is paid"
  too_early       | "a bill is paid before it's issued"
  partial         | "a partial payment goes to a supplier who refuses them"
  not_essential   | "a supplier who isn't essential may use the cushion"
  not_needed      | "a payment may use the cushion, though deliveries don't depend on it"
  overpaid        | "a bill is overpaid"
  wrong_discount  | "a discount is taken that wasn't earned"
  overdrawn       | "a payment leaves too little for a payroll or another obligation"
  under_cushion   | "an optional payment takes cash below the cushion"
}

// The projected balance on a date, in cents, with these payments made.
pub spec fn cents_on(books: Books, payments: [Payment], date: Date) -> Int {
  cash.cents_before_bills(books, date) - cents_paid(payments, date)
}

// The balance on a date that it's safe to rely on today, with the lists up to today's paid. Today's
// safe cash is the lowest of these, from today on.
pub spec fn safe_cents_on(books: Books, payments: [Payment], today: Date, date: Date) -> Int {
  cash.safe_cents_before_bills(books, today, date) - cents_paid(payments, today)
}

pub spec fn cents_paid(payments: [Payment], date: Date) -> Int {
  payments.sum(payment => if payment.date <= date { payment.amount.units } else { 0 })
}

// The least that a payment may leave in the account.
pub spec fn cents_to_keep(books: Books, payment: Payment) -> Int {
  if payment.is_optional { books.policy.cushion.units } else { 0 }
}

// Whether today's safe cash is at least this many cents.
pub spec fn keeps(books: Books, payments: [Payment], today: Date, cents: Int) -> Bool {
  every date: Date {
    if date >= today { safe_cents_on(books, payments, today, date) >= cents }
  }
}

// Whether a payment has the safe cash that it needs, on its own payment day and each later one.
pub spec fn is_safe(books: Books, payments: [Payment], payment: Payment) -> Bool {
  every today: Date {
    if is_payment_day(books, today) and today >= payment.date {
      keeps(books, payments, today, cents_to_keep(books, payment))
    }
  }
}

pub spec fn is_allowed(books: Books, payment: Payment) -> Bool {
  bill = books.bills.get(payment.bill) else return false
  supplier = books.suppliers.get(bill.supplier) else return false
  payment.amount > 0
    and payment.discount >= 0
    and is_payment_day(books, payment.date)
    and not bill.is_disputed
    and payment.date >= bill.issued
    and (supplier.accepts_partial
      or payment.amount.units + payment.discount.units == bill.amount.units)
    and (payment.is_optional or supplier.is_essential)
}

// A discount is just what the supplier's terms give, and the whole bill is settled within its days.
pub spec fn is_earned(books: Books, payments: [Payment], payment: Payment) -> Bool {
  bill = books.bills.get(payment.bill) else return false
  supplier = books.suppliers.get(bill.supplier) else return false
  payment.discount.units == bill.amount.units * supplier.discount.units / 10_000
    and time.days_between(bill.issued, payment.date) <= supplier.discount_days
    and cents_cleared(payments, payment.bill, payment.date) == bill.amount.units
}

// How much of a bill has been paid or discounted by the end of a day.
pub spec fn cents_cleared(payments: [Payment], at: Int, date: Date) -> Int {
  payments.sum(each => {
    if each.bill == at and each.date <= date { each.amount.units + each.discount.units } else { 0 }
  })
}

// However a bill is paid, its supplier never gives up more than the percentage that it offered, and
// gives up nothing while any of the bill is deferred.
pub spec fn is_fair(books: Books, bill: OpenBill, outcome: Outcome) -> Bool {
  supplier = books.suppliers.get(bill.supplier) else return false
  outcome.discount.units * 10_000 <= bill.amount.units * supplier.discount.units
    and (outcome.discount == 0 or outcome.deferred == 0)
}

// Whether a supplier who delivers in some week of the plan would stop, but for this payment.
pub spec fn is_needed(books: Books, payments: [Payment], payment: Payment) -> Bool {
  any date: Date {
    is_payment_day(books, date)
      and is_needed_in(books, owed_on(books, payments, date), date, payment)
  }
}

// A payment that takes a discount may be early, since there may be no cash for the bill in full.
// Any other is needed in its own week, and to the last cent if its supplier accepts partial
// payments.
pub spec fn is_needed_in(books: Books, owed: [Int], date: Date, payment: Payment) -> Bool {
  bill = books.bills.get(payment.bill) else return false
  supplier = books.suppliers.get(bill.supplier) else return false
  whole = payment.amount.units + payment.discount.units
  if payment.discount > 0 {
    date >= payment.date and would_stop(books, owed, payment.bill, whole, date)
  } else {
    least = if supplier.accepts_partial { 1 } else { whole }
    date == payment.date and would_stop(books, owed, payment.bill, least, date)
  }
}

pub spec fn is_payment_day(books: Books, date: Date) -> Bool {
  day = time.days_between(books.policy.start, date)
  0 <= day < 7 * books.policy.weeks and day % 7 == 0
}

pub spec fn is_in_order(payments: [Payment]) -> Bool {
  every i in 0..payments.size {
    every j in i..payments.size { payments[i].date <= payments[j].date }
  }
}

pub spec fn adds_up(bill: OpenBill, at: Int, payments: [Payment], outcome: Outcome) -> Bool {
  outcome.paid.units == payments.sum(each => if each.bill == at { each.amount.units } else { 0 })
    and outcome.discount.units
      == payments.sum(each => if each.bill == at { each.discount.units } else { 0 })
    and outcome.deferred >= 0
    and outcome.paid.units + outcome.discount.units + outcome.deferred.units == bill.amount.units
}

pub type Ledger {
  pub readonly books: Books,
  pub readonly payments: List<Payment>,
  pub readonly outcomes: List<Outcome>,  // One for each bill.
}
  claim every payment in @payments { is_allowed(@books, payment) }
  claim is_in_order(@payments)
  claim @outcomes.size == @books.bills.size
  claim every at, bill in @books.bills { adds_up(bill, at, @payments, @outcomes[at]) }
  claim every at, bill in @books.bills { is_fair(@books, bill, @outcomes[at]) }
  claim every payment in @payments {
    payment.discount == 0 or is_earned(@books, @payments, payment)
  }

  claim every payment in @payments { payment.is_optional or is_needed(@books, @payments, payment) }

  claim every payment in @payments { is_safe(@books, @payments, payment) }

  // Whatever is paid, the account can still meet every later payroll and obligation.
  claim every payment in @payments {
    every date: Date {
      if date >= payment.date { cents_on(@books, @payments, date) >= 0 }
    }
  }

  claim every payment in @payments {
    every date: Date {
      if payment.is_optional and date >= payment.date {
        cents_on(@books, @payments, date) >= @books.policy.cushion.units
      }
    }
  }

// Fails with the first rule that the payments break.
pub fn Ledger.new(take books: Books, take payments: List<Payment>) -> Ledger fails Breach {
  claim if succeeds {
    identical(result.books, old books) and result.payments == old payments
  }

  for payment in payments { check_payment(books, payment) }
  check_order(payments)
  outcomes = settle(books, payments)

  if payments.min_by(payment => payment.date) is some(first) {
    if not has_safe_cash(books, payments, first.date, 0) { fail Breach.overdrawn }
  }

  if payments.filter(payment => payment.is_optional).min_by(payment => payment.date)
      is some(first) {
    if not has_safe_cash(books, payments, first.date, books.policy.cushion) {
      fail Breach.under_cushion
    }
  }

  prove every payment in payments { is_safe(books, payments, payment) }
  prove every payment in payments {
    every date: Date {
      if date >= payment.date {
        cents_on(books, payments, date) >= cents_to_keep(books, payment)
      }
    }
  } by {
    safe_as_expected(books, payments, payment, date)
  }

  if not needless(books, payments).is_empty() { fail Breach.not_needed }
  Ledger { books, payments, outcomes }
}

// Whether safe cash is at least the floor on each payment day from the first one on.
fn has_safe_cash(books: Books, payments: [Payment], first: Date, floor: Money) -> Bool {
  claim every today: Date {
    if result and is_payment_day(books, today) and today >= first {
      keeps(books, payments, today, floor.units)
    }
  }

  expected = Forecast(books, [])
  for week in 0..books.policy.weeks {
    invariant every day: Date {
      if is_payment_day(books, day)
          and day >= first
          and time.days_between(books.policy.start, day) < 7 * week {
        keeps(books, payments, day, floor.units)
      }
    }

    today = books.policy.pay_day(week)
    if today < first { continue }
    low = expected.plus(cash.setbacks(books, today)).lowest_from(today)
    if low.balance - paid_by(payments, today) < floor { return false }
  }

  true
}

// A day's expected balance is no less than the safe cash on the last day that anyone was paid.
proof fn safe_as_expected(books: Books, payments: [Payment], payment: Payment, date: Date) {
  require is_in_order(payments), every each in payments { is_allowed(books, each) }
  require payments.has(payment), is_safe(books, payments, payment)

  claim if date >= payment.date {
    cents_on(books, payments, date) >= cents_to_keep(books, payment)
  }

  if payments.filter(each => each.date <= date).last() is some(last) {
    prove cents_paid(payments, last.date) == cents_paid(payments, date)
    prove cash.safe_cents_before_bills(books, last.date, date)
      <= cash.cents_before_bills(books, date)
  }
}

pub fn paid_by(payments: [Payment], date: Date) -> Money {
  claim result.units == cents_paid(payments, date)

  payments.sum(payment => if payment.date <= date { payment.amount } else { 0 })
}

// Finds the payments that may use the cushion, though no deliveries depend on them.
pub fn needless(books: Books, payments: [Payment]) -> List<Payment> {
  claim every payment in payments {
    if is_allowed(books, payment) and not payment.is_optional {
      result.has(payment) or is_needed(books, payments, payment)
    }
  }

  var unexplained = payments.filter(payment => not payment.is_optional)
  for week in 0..books.policy.weeks {
    invariant every payment in payments {
      if is_allowed(books, payment) and not payment.is_optional {
        unexplained.has(payment) or is_needed(books, payments, payment)
      }
    }

    if unexplained.is_empty() { break }
    this_week = Debts(books, payments, week)
    prove is_payment_day(books, this_week.date)
    prove every payment in payments {
      if is_needed_in(books, this_week.owed, this_week.date, payment) {
        is_needed(books, payments, payment)
      }
    }

    unexplained.retain(payment => not keeps_delivering(this_week, payment))
  }

  unexplained
}

fn keeps_delivering(debts: Debts, payment: Payment) -> Bool {
  claim if is_allowed(debts.books, payment) {
    result == is_needed_in(debts.books, debts.owed, debts.date, payment)
  }

  if payment.discount > 0 {
    return debts.date >= payment.date and debts.would_stop_with(payment.bill, payment.cleared())
  }

  supplier = debts.books.suppliers[debts.books.bills[payment.bill].supplier]
  least = if supplier.accepts_partial { 1 } else { payment.amount.units }
  debts.date == payment.date and debts.would_stop_with(payment.bill, least)
}

// The account is overdrawn on just the days when it would be with no supplier paid, and by as much.
pub proof fn never_causes_overdraft(ledger: Ledger, date: Date) {
  claim min(0, cents_on(ledger.books, ledger.payments, date))
    == min(0, cash.cents_before_bills(ledger.books, date))
}

// Whether a forecast has the balances that a ledger's payments lead to.
pub spec fn projects(forecast: Forecast, chosen: Ledger) -> Bool {
  every date: Date {
    forecast.cents_on(date) == cents_on(chosen.books, chosen.payments, date)
  }
}

pub fn forecast_with(books: Books, payments: [Payment]) -> Forecast {
  claim every date: Date { result.cents_on(date) == cents_on(books, payments, date) }

  Forecast(books, payments.map(payment => Movement { date: payment.date, amount: -payment.amount }))
}

fn check_payment(books: Books, payment: Payment) {
  claim succeeds == is_allowed(books, payment)

  bill = books.bills.get(payment.bill) else fail Breach.no_such_payment
  supplier = books.suppliers[bill.supplier]
  if payment.amount <= 0 or payment.discount < 0 { fail Breach.no_such_payment }
  day = time.days_between(books.policy.start, payment.date)
  if day < 0 or day >= 7 * books.policy.weeks or day % 7 != 0 { fail Breach.not_payment_day }
  if bill.is_disputed { fail Breach.disputed }
  if payment.date < bill.issued { fail Breach.too_early }
  if not supplier.accepts_partial and payment.discount != bill.amount - payment.amount {
    fail Breach.partial
  }

  if not payment.is_optional and not supplier.is_essential { fail Breach.not_essential }
}

fn check_order(payments: [Payment]) {
  claim succeeds == is_in_order(payments)

  for at in 1..payments.size {
    if payments[at].date < payments[at - 1].date { fail Breach.out_of_order }
  }
}

fn settle(books: Books, payments: [Payment]) -> List<Outcome> {
  proved require is_in_order(payments), every payment in payments { is_allowed(books, payment) }
  claim if succeeds {
    result.size == books.bills.size
      and every at, bill in books.bills { adds_up(bill, at, payments, result[at]) }
      and every at, bill in books.bills { is_fair(books, bill, result[at]) }
  }

  claim if succeeds {
    every payment in payments { payment.discount == 0 or is_earned(books, payments, payment) }
  }

  var outcomes = books.bills.map(bill => Outcome { paid: 0, discount: 0, deferred: bill.amount })
  for done, payment in payments {
    invariant every at, bill in books.bills { adds_up(bill, at, payments[..done], outcomes[at]) }
    invariant every at, bill in books.bills { is_fair(books, bill, outcomes[at]) }
    invariant every earlier in payments[..done] {
      earlier.discount == 0
        or (is_earned(books, payments[..done], earlier) and outcomes[earlier.bill].deferred == 0)
    }

    bill = books.bills[payment.bill]
    before = outcomes[payment.bill]
    if payment.discount > before.deferred - payment.amount { fail Breach.overpaid }
    deferred = before.deferred - payment.amount - payment.discount

    // Only the payment that settles a bill can take its discount.
    offered = discount_offered(books.suppliers[bill.supplier], bill, payment.date)
    if payment.discount > 0 and (payment.discount != offered or deferred > 0) {
      fail Breach.wrong_discount
    }

    outcomes[payment.bill] = Outcome {
      paid: before.paid + payment.amount,
      discount: before.discount + payment.discount,
      deferred,
    }
  }

  outcomes
}
