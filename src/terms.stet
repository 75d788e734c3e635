// What it means to leave a bill unpaid for a week: from that week's payment day until the next.
// Amounts here are in cents, and days count from the first payment day.

import time { Date }
import ./books { Books, Days, Money, OpenBill, Supplier }

// Interest is in hundredths of a percent for 30 days, so it's exact in this many parts of a cent.
pub const parts_per_cent = 100 * 100 * 30

pub data Price { lost_discount: Money = 0, late_fee: Money = 0, interest: Money = 0 }

pub fn Price.total(self) -> Money { @lost_discount + @late_fee + @interest }

// Whether this is what a supplier charges for leaving `owed` of a bill unpaid in the week from a
// date.
pub spec fn is_charged(
  supplier: Supplier,
  bill: OpenBill,
  date: Date,
  owed: Int,
  price: Price,
) -> Bool {
  days_to_due = time.days_between(date, bill.due)
  nights_late = 7 - max(0, min(days_to_due, 7))
  interest = owed * (supplier.monthly_interest.units * nights_late)  // In 300,000ths of a cent.
  price.lost_discount.units == lost_discount(supplier, bill, date)
    and price.late_fee == (if 0 <= days_to_due < 7 { supplier.late_fee } else { 0 })
    and -150_000 < price.interest.units * 300_000 - interest <= 150_000
}

// The discount, in cents, if its last day is in the week from this date.
pub spec fn lost_discount(supplier: Supplier, bill: OpenBill, date: Date) -> Int {
  days_left = supplier.discount_days - time.days_between(bill.issued, date)
  if 0 <= days_left < 7 { bill.amount.units * supplier.discount.units / 10_000 } else { 0 }
}

// One bill's side of its supplier's terms.
pub data Terms {
  amount: Int,
  issued: Int,
  due: Int,
  promised: Int?,
  is_disputed: Bool,
  discount: Int,
  discount_days: Days,
  late_fee: Int,
  monthly_interest: Int,
  stop_after_days: Days?,
  wait_limit: Days,
}

pub fn Terms.new(books: Books, bill: OpenBill) -> Terms {
  supplier = books.suppliers[bill.supplier]
  Terms {
    amount: bill.amount.units,
    issued: time.days_between(books.policy.start, bill.issued),
    due: time.days_between(books.policy.start, bill.due),
    promised: bill.promised.map(date => time.days_between(books.policy.start, date)),
    is_disputed: bill.is_disputed,
    discount: discount_offered(supplier, bill, bill.issued).units,
    discount_days: supplier.discount_days,
    late_fee: supplier.late_fee.units,
    monthly_interest: supplier.monthly_interest.units,
    stop_after_days: supplier.stop_after_days,
    wait_limit: books.policy.wait_limit,
  }
}

// The discount for settling a bill on this date. It's rounded down, so nobody is underpaid.
pub fn discount_offered(supplier: Supplier, bill: OpenBill, date: Date) -> Money {
  spec is_in_time = time.days_between(bill.issued, date) <= supplier.discount_days
  claim result.units
    == if is_in_time { bill.amount.units * supplier.discount.units / 10_000 } else { 0 }
  claim result >= 0 and (result < bill.amount or bill.amount == 0)

  if time.days_between(bill.issued, date) > supplier.discount_days { return 0 }
  Money.units(Int(i128(bill.amount.units) * supplier.discount.units / 10_000))
}

pub fn Terms.is_payable(self, week: Int) -> Bool { not @is_disputed and @issued <= 7 * week }

// A bill uses up credit from the day it's issued, even if that's between payment days, and even if
// it's disputed.
pub fn Terms.uses_credit(self, week: Int) -> Bool { @issued < 7 * (week + 1) }

pub fn Terms.discount_in(self, week: Int) -> Int {
  if @is_disputed or 7 * week - @issued > @discount_days { 0 } else { @discount }
}

// How far past due the bill will be on the next payment day. A disputed bill is never late.
pub fn Terms.days_late(self, week: Int) -> Int {
  if @is_disputed { 0 } else { max(0, 7 * (week + 1) - @due) }
}

pub fn Terms.days_over_limit(self, week: Int) -> Int { max(0, @days_late(week) - @wait_limit) }

// How far past its promised date the bill will be on the next payment day.
pub fn Terms.days_past_promise(self, week: Int) -> Int {
  if @promised is some(day) { max(0, 7 * (week + 1) - day) } else { 0 }
}

// Whether this is the last payment day that's in time for the bill's promise.
pub fn Terms.is_promised_in(self, week: Int) -> Bool { 1 <= @days_past_promise(week) <= 7 }

pub fn Terms.stops_deliveries(self, week: Int) -> Bool {
  @stop_after_days is some(days) and @days_late(week) > days
}

pub fn Terms.discount_lost(self, week: Int) -> Int { @discount_in(week) - @discount_in(week + 1) }

// A bill that was past due before the plan began has had its fee already.
pub fn Terms.fee(self, week: Int) -> Int {
  if 1 <= @days_late(week) <= 7 { @late_fee } else { 0 }
}

fn Terms.interest_parts(self, week: Int, owed: Int) -> i128 {
  i128(owed) * (@monthly_interest * min(7, @days_late(week)))
}

// The price of leaving this much of the bill unpaid for the week, to the nearest cent.
pub fn Terms.price(self, week: Int, owed: Int) -> Price {
  claim if owed == 0 or @is_disputed { result == Price {} }
  claim if @due >= 7 * (week + 1) { result.late_fee == 0 and result.interest == 0 }

  if owed == 0 { return Price {} }
  Price {
    lost_discount: Money.units(@discount_lost(week)),
    late_fee: Money.units(@fee(week)),
    interest: Money.units(Int((@interest_parts(week, owed) + parts_per_cent / 2) / parts_per_cent)),
  }
}

// The same price before rounding. Plans are compared by this, so that a bill is never split just to
// gain from the rounding.
pub fn Terms.price_in_parts(self, week: Int, owed: Int) -> i128 {
  if owed == 0 { return 0 }
  i128(@discount_lost(week) + @fee(week)) * parts_per_cent + @interest_parts(week, owed)
}

// How one supplier's account stands in one week.
pub data Standing {
  credit_used: Int = 0,
  blockers: Int = 0,  // How many bills are late enough to stop deliveries.
}

// Counts a change in what's owed on one of the supplier's bills.
pub fn Standing.change(edit self, terms: Terms, week: Int, before: Int, after: Int) {
  if terms.uses_credit(week) { @credit_used += after - before }
  if terms.stops_deliveries(week) { @blockers += after.sign() - before.sign() }
}

// How much more could be owed before deliveries stop. It's negative over the limit.
pub fn Standing.credit_left(self, supplier: Supplier) -> Int? {
  (try supplier.credit_limit).units - @credit_used
}

pub fn Standing.is_stopped(self, supplier: Supplier) -> Bool {
  @blockers > 0 or (@credit_left(supplier) is some(left) and left < 0)
}

// However long a bill waits, its fee is in the price of one week at most, and so is its discount.
pub proof fn charged_once(
  supplier: Supplier,
  bill: OpenBill,
  dates: (Date, Date),
  owed: (Int, Int),
  prices: (Price, Price),
) {
  require time.days_between(dates.0, dates.1) >= 7
  require is_charged(supplier, bill, dates.0, owed.0, prices.0)
  require is_charged(supplier, bill, dates.1, owed.1, prices.1)

  claim prices.0.late_fee == 0 or prices.1.late_fee == 0
  claim prices.0.lost_discount == 0 or prices.1.lost_discount == 0
}
