// A slow, plain account of what a list of payments leads to. It walks through the days, and calls
// none of the library's rules.
import random { Rng }
import time
import ./books { Amount, Balance, Bill, Books, Money, Obligation, Percent, Receipt, Supplier }
import ./ledger { Payment }
import ./samples { books_of, day, hope_for, owe, payroll, receive }

// Makes up books that are usually short of cash. Bills are multiples of `step` cents.
pub fn random_books(edit rng: Rng, bills: Int, step: Int, has_partial: Bool) -> Books {
  var suppliers = List<Supplier>()
  for at in 0..rng.between(1, 3) {
    suppliers.push(Supplier {
      name: "{at}",
      discount: Percent.units(100 * rng.below(4)),
      discount_days: rng.below(25),
      late_fee: Amount.units(1500 * rng.below(3)),
      monthly_interest: Percent.units(100 * rng.below(4)),
      credit_limit: if rng.chance(0.4) { Amount.units(rng.below(300_000)) } else { none },
      stop_after_days: if rng.chance(0.4) { rng.below(30) } else { none },
      stop_cost: Amount.units(2000 * rng.below(4)),
      is_essential: rng.chance(0.35),
      accepts_partial: has_partial and rng.chance(0.5),
    })
  }

  cash = Balance.units(rng.below(60_000 * bills + 1) - 10_000)
  cushion = Amount.units(rng.below(60_000))
  var books = books_of(suppliers, cash, cushion, rng.between(1, 4), wait_limit: rng.below(70))
  for _ in 0..bills {
    issued = rng.between(-40, 12)
    amount = Amount.units(step * rng.between(1, 150_000 / step))
    supplier = "{rng.below(suppliers.size)}"
    owe(edit books, supplier, amount, issued + rng.below(31), issued, rng.chance(0.1))
  }

  for _ in 0..rng.below(5) {
    receive(edit books, Amount.units(rng.below(150_000)), rng.below(35))
  }

  for at in 0..rng.below(3) {
    amount = Amount.units(rng.below(100_000))
    date = day(rng.below(40))
    books.add_obligation(Obligation { name: "Due {at}", date, amount, is_payroll: at == 0 })
  }

  books
}

// Makes up books in which every amount is a few `unit`s of cents, so that there are few ways to
// split the bills. The first supplier accepts partial payments.
pub fn coarse_books(edit rng: Rng, bills: Int, unit: Int) -> Books {
  rate = if unit == 1 { 2500 } else { 100 }  // A small percentage of a few cents would be nothing.
  var suppliers = List<Supplier>()
  for at in 0..rng.between(1, 3) {
    suppliers.push(Supplier {
      name: "{at}",
      discount: Percent.units(rate * rng.below(3)),
      discount_days: rng.below(25),
      late_fee: Amount.units(max(1, unit / 20) * rng.below(3)),
      monthly_interest: Percent.units(rate * rng.below(4)),
      credit_limit: if rng.chance(0.5) { Amount.units(unit * rng.below(7)) } else { none },
      stop_after_days: if rng.chance(0.3) { rng.below(30) } else { none },
      stop_cost: Amount.units(max(1, unit / 20) * rng.below(4)),
      is_essential: rng.chance(0.35),
      accepts_partial: at == 0 or rng.chance(0.5),
    })
  }

  cash = Balance.units(unit * rng.below(2 * bills + 1))
  cushion = Amount.units(unit * rng.below(3))
  var books = books_of(suppliers, cash, cushion, rng.between(1, 3), wait_limit: rng.below(50))
  for at in 0..bills {
    issued = rng.between(-30, 8)
    supplier = if at == 0 { 0 } else { rng.below(suppliers.size) }
    amount = Amount.units(unit * rng.between(1, 4))
    owe(edit books, "{supplier}", amount, issued + rng.below(31), issued, rng.chance(0.05))
  }

  for _ in 0..rng.below(3) {
    receive(edit books, Amount.units(unit * rng.below(4)), rng.below(16))
  }

  if rng.chance(0.5) {
    payroll(edit books, Amount.units(unit * rng.below(3)), rng.below(25))
  }

  books
}

// Makes up books with no cash, in which most discounts end some weeks before a bill has to be paid.
// Only essential suppliers ever stop delivering.
pub fn discount_books(edit rng: Rng, bills: Int, cushion: Amount, essential_share: F64) -> Books {
  var suppliers = List<Supplier>()
  for at in 0..rng.between(1, bills + 1) {
    is_essential = rng.chance(essential_share)
    suppliers.push(Supplier {
      name: "{at}",
      discount: Percent.units(100 * rng.below(4)),
      discount_days: rng.between(7, 15),
      late_fee: Amount.units(1500 * rng.below(3)),
      monthly_interest: Percent.units(100 * rng.below(3)),
      stop_after_days: if is_essential { rng.below(10) } else { none },
      stop_cost: Amount.units(2000 * rng.below(4)),
      is_essential,
      accepts_partial: rng.chance(0.4),
    })
  }

  var books = books_of(suppliers, 0, cushion, weeks: 5, wait_limit: rng.between(10, 15))
  for _ in 0..bills {
    issued = rng.between(-15, 7)
    amount = Amount.units(rng.between(100, 150_000))
    owe(edit books, "{rng.below(suppliers.size)}", amount, issued + rng.between(15, 25), issued)
  }

  books
}

// Adds receipts that mostly may come late or short. Amounts are multiples of `step` cents.
pub fn add_doubts(edit books: Books, edit rng: Rng, count: Int, step: Int = 1) {
  for _ in 0..count {
    steps = rng.below(150_000 / step)
    on = rng.below(23)
    latest: Int? = if rng.chance(0.7) { on + rng.below(18) } else { none }
    least: Amount? = if rng.chance(0.5) { Amount.units(step * rng.between(0, steps)) } else { none }
    hope_for(edit books, Amount.units(step * steps), on, latest, least)

    // The doubt matters most if something depends on the money.
    if rng.chance(0.5) {
      payroll(edit books, Amount.units(step * rng.between(0, steps)), on + rng.below(10))
    }
  }
}

// The same books, with about half of the bills promised. A few promises are for before the start,
// or after the end.
pub fn with_promises(books: Books, edit rng: Rng) -> Books {
  promising(books, books.bills.map(bill => {
    date = max(bill.issued, day(rng.between(-3, 7 * books.policy.weeks + 1)))
    if rng.chance(0.5) { some(date) } else { none }
  }))
}

// The same books, with each bill promised by its own one of these dates.
pub fn promising(books: Books, dates: [time.Date?]) -> Books {
  var bills = entered_bills(books)
  for at, date in dates { bills[at].promised = date }
  with_rows(books, books.suppliers, bills)
}

// The same books, with their suppliers and bills entered in a random order.
pub fn shuffled(books: Books, edit rng: Rng) -> Books {
  var suppliers = copy books.suppliers, bills = entered_bills(books)
  rng.shuffle(edit suppliers)
  rng.shuffle(edit bills)
  with_rows(books, suppliers, bills)
}

fn entered_bills(books: Books) -> List<Bill> {
  books.bills.map(bill => Bill {
    supplier: books.suppliers[bill.supplier].name,
    invoice: bill.invoice,
    issued: bill.issued,
    due: bill.due,
    amount: bill.amount,
    is_disputed: bill.is_disputed,
    promised: bill.promised,
  })
}

fn with_rows(books: Books, suppliers: [Supplier], bills: [Bill]) -> Books {
  var changed = Books(books.policy)
  for supplier in suppliers { changed.add_supplier(supplier) }
  for receipt in books.receipts { changed.add_receipt(receipt) }
  for due in books.obligations { changed.add_obligation(due) }
  for bill in bills { changed.add_bill(bill) }
  changed
}

// The balance at the end of each day from this one on.
pub fn balances(books: Books, payments: [Payment], from: time.Date) -> List<Money> {
  balances_with(books.receipts, books, payments, from)
}

// The same, if these receipts come in place of those in the books.
pub fn balances_with(
  receipts: [Receipt],
  books: Books,
  payments: [Payment],
  from: time.Date,
) -> List<Money> {
  var balance: Money = books.policy.cash, each_day = List<Money>()
  for today in day(0).through(day(40)) {
    for receipt in receipts {
      if receipt.date == today { balance += receipt.amount }
    }

    for due in books.obligations {
      if due.date == today { balance -= due.amount }
    }

    for payment in payments {
      if payment.date == today { balance -= payment.amount }
    }

    if today >= from { each_day.push(balance) }
  }

  each_day
}

pub fn lowest_balance(books: Books, payments: [Payment], from: time.Date) -> Money {
  balances(books, payments, from).min() else panic("the plan is within 40 days")
}

pub fn at_worst(receipt: Receipt) -> Receipt {
  Receipt {
    name: receipt.name,
    date: receipt.latest else receipt.date,
    amount: receipt.at_least else receipt.amount,
  }
}

// The lowest balance from today on, if these receipts come and the lists up to today's are paid.
pub fn lowest_with(
  receipts: [Receipt],
  books: Books,
  payments: [Payment],
  today: time.Date,
) -> Money {
  made = payments.filter(payment => payment.date <= today)
  balances_with(receipts, books, made, today).min() else panic("the plan is within 40 days")
}

// The least safe cash on this payment day or a later one.
pub fn least_safe_cash(books: Books, payments: [Payment], from: time.Date) -> Money {
  days = List.filled_by(books.policy.weeks, week => day(7 * week)).filter(today => today >= from)
  safe_cash = days.map(today => {
    receipts = books.receipts.map(each => if each.date < today { each } else { at_worst(each) })
    lowest_with(receipts, books, payments, today)
  })

  safe_cash.min() else panic("that's a payment day")
}

pub fn counted_on(books: Books, payments: [Payment], today: time.Date) -> List<Receipt> {
  list = payments.filter(payment => payment.date == today)
  floor = if list.all(payment => not payment.is_optional) { 0 } else { books.policy.cushion }
  lowest = lowest_with(books.receipts.map(at_worst), books, payments, today)
  if list.is_empty() or lowest >= floor { return [] }

  day(0).through(today).filter(date => date != today).flat_map(date => {
    books.receipts.filter(each => {
      worst = at_worst(each)
      each.date == date and (worst.date > today or worst.amount < each.amount)
    })
  })
}

pub fn owed_after(books: Books, payments: [Payment], at: Size, today: time.Date) -> Money {
  var owed: Money = books.bills[at].amount
  for payment in payments {
    if payment.bill == at and payment.date <= today { owed -= payment.amount + payment.discount }
  }

  owed
}

// Each bill that's still owed at the end of its promised date, if that's before the plan ends.
pub fn broken_promises(books: Books, payments: [Payment]) -> List<(Size, time.Date)> {
  var broken = List<(Size, time.Date)>()
  for at, bill in books.bills {
    date = bill.promised else continue
    if date >= day(7 * books.policy.weeks) { continue }
    if owed_after(books, payments, at, date) > 0 { broken.push((at, date)) }
  }

  broken
}

pub fn is_stopped(books: Books, payments: [Payment], supplier: Size, week: Int) -> Bool {
  terms = books.suppliers[supplier]
  last_day = day(7 * week + 6)
  var total: Money = 0
  for at, bill in books.bills {
    owed = owed_after(books, payments, at, last_day)
    if bill.supplier != supplier or bill.issued > last_day or owed == 0 { continue }
    total += owed
    if not bill.is_disputed and terms.stop_after_days is some(days) {
      if time.days_between(bill.due, last_day) >= days { return true }
    }
  }

  terms.credit_limit is some(limit) and total > limit
}

pub const parts = 300_000  // Interest is exact in this many parts of a cent.

// What one bill's supplier charges in one week. Interest is in parts, and the others are in cents.
pub data Charges { lost_discount: Int = 0, late_fee: Int = 0, interest: Int = 0 }

pub fn Charges.rounded_interest(self) -> Int { (@interest + parts / 2) / parts }

// Each night that passes with the bill unpaid may cost something.
pub fn charges_in(books: Books, payments: [Payment], at: Size, week: Int) -> Charges {
  bill = books.bills[at]
  supplier = books.suppliers[bill.supplier]
  var charges = Charges {}
  for today in day(7 * week).through(day(7 * week + 6)) {
    owed = owed_after(books, payments, at, today).units
    if bill.is_disputed or owed == 0 { continue }
    if time.days_between(bill.issued, today) == supplier.discount_days {
      charges.lost_discount += bill.amount.units * supplier.discount.units / 10_000
    }

    if today == bill.due { charges.late_fee += supplier.late_fee.units }
    if today >= bill.due { charges.interest += owed * supplier.monthly_interest.units }
  }

  charges
}

// Each field outweighs those after it. Amounts are in cents, and `cost` in parts of one.
pub data Verdict {
  essential_stop_cost: Int = 0,
  essential_stops: Int = 0,
  broken_promises: Int = 0,
  past_promise: Int = 0,
  overlong: Int = 0,
  cost: Int = 0,
}

pub Verdict is Ordered

// The lists round each week's interest, and the planner doesn't.
pub fn judge(books: Books, payments: [Payment], rounds_interest: Bool = false) -> Verdict {
  var verdict = Verdict { broken_promises: broken_promises(books, payments).size }
  for week in 0..books.policy.weeks {
    for at, supplier in books.suppliers {
      if not is_stopped(books, payments, at, week) { continue }
      verdict.cost += supplier.stop_cost.units * parts
      if supplier.is_essential {
        verdict.essential_stops += 1
        verdict.essential_stop_cost += supplier.stop_cost.units
      }
    }

    for at, bill in books.bills {
      owed = owed_after(books, payments, at, day(7 * week)).units
      if bill.is_disputed or owed == 0 { continue }
      if bill.promised is some(date) and date < day(7 * week + 7) {
        verdict.past_promise += owed * time.days_between(date, day(7 * week + 7))
      }

      days_over = time.days_between(bill.due, day(7 * week + 7)) - books.policy.wait_limit
      if days_over > 0 { verdict.overlong += owed * days_over }

      charges = charges_in(books, payments, at, week)
      verdict.cost += (charges.lost_discount + charges.late_fee) * parts
      verdict.cost += if rounds_interest {
        charges.rounded_interest() * parts
      } else {
        charges.interest
      }
    }
  }

  verdict
}
