// A slow, plain account of what a list of payments leads to. It walks through the days, and calls
// none of the library's rules.
import time
import ./books { Books, Money, Receipt }
import ./ledger { Payment }
import ./samples { day }

// The balance at the end of each day from this one on.
pub fn balances(books: Books, payments: [Payment], from: time.Date) -> List<Money> {
  balances_with(books.receipts, books, payments, from)
}

// The same, if these receipts come in place of those in the books.
pub fn balances_with(
  receipts: [Receipt],
  books: Books,
  payments: [Payment],
  from: time.Date,
) -> List<Money> {
  var balance: Money = books.policy.cash, each_day = List<Money>()
  for today in day(0).through(day(40)) {
    for receipt in receipts {
      if receipt.date == today { balance += receipt.amount }
    }

    for due in books.obligations {
      if due.date == today { balance -= due.amount }
    }

    for payment in payments {
      if payment.date == today { balance -= payment.amount }
    }

    if today >= from { each_day.push(balance) }
  }

  each_day
}

pub fn lowest_balance(books: Books, payments: [Payment], from: time.Date) -> Money {
  balances(books, payments, from).min() else panic("the plan is within 40 days")
}

pub fn at_worst(receipt: Receipt) -> Receipt {
  Receipt {
    name: receipt.name,
    date: receipt.latest else receipt.date,
    amount: receipt.at_least else receipt.amount,
  }
}

// The lowest balance from today on, if these receipts come and the lists up to today's are paid.
pub fn lowest_with(
  receipts: [Receipt],
  books: Books,
  payments: [Payment],
  today: time.Date,
) -> Money {
  made = payments.filter(payment => payment.date <= today)
  balances_with(receipts, books, made, today).min() else panic("the plan is within 40 days")
}

// The least safe cash on this payment day or a later one.
pub fn least_safe_cash(books: Books, payments: [Payment], from: time.Date) -> Money {
  days = List.filled_by(books.policy.weeks, week => day(7 * week)).filter(today => today >= from)
  safe_cash = days.map(today => {
    receipts = books.receipts.map(each => if each.date < today { each } else { at_worst(each) })
    lowest_with(receipts, books, payments, today)
  })

  safe_cash.min() else panic("that's a payment day")
}

pub fn counted_on(books: Books, payments: [Payment], today: time.Date) -> List<Receipt> {
  list = payments.filter(payment => payment.date == today)
  floor = if list.all(payment => not payment.is_optional) { 0 } else { books.policy.cushion }
  lowest = lowest_with(books.receipts.map(at_worst), books, payments, today)
  if list.is_empty() or lowest >= floor { return [] }

  day(0).through(today).filter(date => date != today).flat_map(date => {
    books.receipts.filter(each => {
      worst = at_worst(each)
      each.date == date and (worst.date > today or worst.amount < each.amount)
    })
  })
}

pub fn owed_after(books: Books, payments: [Payment], at: Size, today: time.Date) -> Money {
  var owed: Money = books.bills[at].amount
  for payment in payments {
    if payment.bill == at and payment.date <= today { owed -= payment.amount + payment.discount }
  }

  owed
}

// Each bill that's still owed at the end of its promised date, if that's before the plan ends.
pub fn broken_promises(books: Books, payments: [Payment]) -> List<(Size, time.Date)> {
  var broken = List<(Size, time.Date)>()
  for at, bill in books.bills {
    date = bill.promised else continue
    if date >= day(7 * books.policy.weeks) { continue }
    if owed_after(books, payments, at, date) > 0 { broken.push((at, date)) }
  }

  broken
}

pub fn is_stopped(books: Books, payments: [Payment], supplier: Size, week: Int) -> Bool {
  terms = books.suppliers[supplier]
  last_day = day(7 * week + 6)
  var total: Money = 0
  for at, bill in books.bills {
    owed = owed_after(books, payments, at, last_day)
    if bill.supplier != supplier or bill.issued > last_day or owed == 0 { continue }
    total += owed
    if not bill.is_disputed and terms.stop_after_days is some(days) {
      if time.days_between(bill.due, last_day) >= days { return true }
    }
  }

  terms.credit_limit is some(limit) and total > limit
}

pub const parts = 300_000  // Interest is exact in this many parts of a cent.

// What one bill's supplier charges in one week. Interest is in parts, and the others are in cents.
pub data Charges { lost_discount: Int = 0, late_fee: Int = 0, interest: Int = 0 }

pub fn Charges.rounded_interest(self) -> Int { (@interest + parts / 2) / parts }

// Each night that passes with the bill unpaid may cost something.
pub fn charges_in(books: Books, payments: [Payment], at: Size, week: Int) -> Charges {
  bill = books.bills[at]
  supplier = books.suppliers[bill.supplier]
  var charges = Charges {}
  for today in day(7 * week).through(day(7 * week + 6)) {
    owed = owed_after(books, payments, at, today).units
    if bill.is_disputed or owed == 0 { continue }
    if time.days_between(bill.issued, today) == supplier.discount_days {
      charges.lost_discount += bill.amount.units * supplier.discount.units / 10_000
    }

    if today == bill.due { charges.late_fee += supplier.late_fee.units }
    if today >= bill.due { charges.interest += owed * supplier.monthly_interest.units }
  }

  charges
}

// Each field outweighs those after it. Amounts are in cents, and `cost` in parts of one.
pub data Verdict {
  essential_stop_cost: Int = 0,
  essential_stops: Int = 0,
  broken_promises: Int = 0,
  past_promise: Int = 0,
  overlong: Int = 0,
  cost: Int = 0,
}

pub Verdict is Ordered

// The lists round each week's interest, and the planner doesn't.
pub fn judge(books: Books, payments: [Payment], rounds_interest: Bool = false) -> Verdict {
  var verdict = Verdict { broken_promises: broken_promises(books, payments).size }
  for week in 0..books.policy.weeks {
    for at, supplier in books.suppliers {
      if not is_stopped(books, payments, at, week) { continue }
      verdict.cost += supplier.stop_cost.units * parts
      if supplier.is_essential {
        verdict.essential_stops += 1
        verdict.essential_stop_cost += supplier.stop_cost.units
      }
    }

    for at, bill in books.bills {
      owed = owed_after(books, payments, at, day(7 * week)).units
      if bill.is_disputed or owed == 0 { continue }
      if bill.promised is some(date) and date < day(7 * week + 7) {
        verdict.past_promise += owed * time.days_between(date, day(7 * week + 7))
      }

      days_over = time.days_between(bill.due, day(7 * week + 7)) - books.policy.wait_limit
      if days_over > 0 { verdict.overlong += owed * days_over }

      charges = charges_in(books, payments, at, week)
      verdict.cost += (charges.lost_discount + charges.late_fee) * parts
      verdict.cost += if rounds_interest {
        charges.rounded_interest() * parts
      } else {
        charges.interest
      }
    }
  }

  verdict
}
