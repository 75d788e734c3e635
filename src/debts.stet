// What's owed in one week, once its payments have been made, and whose deliveries that stops. It's
// worked out from the payments alone, and not from the planner's totals. Amounts are in cents.

import time { Date }
import ./books { Books, OpenBill, Supplier }
import ./ledger { Payment, cents_cleared }
import ./terms { Standing, Terms }

// What's left of each bill at the end of a day.
pub spec fn owed_on(books: Books, payments: [Payment], date: Date) -> [Int] {
  range_list(0, books.bills.size)
    .map(at => books.bills[at].amount.units - cents_cleared(payments, at, date))
}

// Whether a supplier stops delivering in the week from this date, if that's owed on each bill.
pub spec fn is_stopped(books: Books, owed: [Int], supplier: Int, date: Date) -> Bool {
  terms = books.suppliers.get(supplier) else return false
  all = range_list(0, books.bills.size)
  all.count(at => blocks(books, owed, supplier, date, at)) > 0
    or (terms.credit_limit is some(limit)
      and all.sum(at => credit_used(books, owed, supplier, date, at)) > limit.units)
}

// Whether a bill of this supplier's will be too far past due by the end of the week.
pub spec fn blocks(books: Books, owed: [Int], supplier: Int, date: Date, at: Int) -> Bool {
  bill = books.bills.get(at) else return false
  terms = books.suppliers.get(supplier) else return false
  bill.supplier == supplier
    and not bill.is_disputed
    and (owed.get(at) else 0) > 0
    and terms.stop_after_days is some(days)
    and time.days_between(bill.due, date) + 7 > days
}

// How much of this supplier's credit a bill uses up by the end of the week.
pub spec fn credit_used(books: Books, owed: [Int], supplier: Int, date: Date, at: Int) -> Int {
  bill = books.bills.get(at) else return 0
  is_issued = time.days_between(date, bill.issued) < 7
  if bill.supplier == supplier and is_issued { owed.get(at) else 0 } else { 0 }
}

pub type Debts {
  pub readonly books: read Books,
  pub readonly week: Int,
  pub readonly date: Date,
  pub readonly owed: List<Int>,  // One for each bill.
  standings: List<Standing>,     // One for each supplier.
}
  claim time.days_between(@books.policy.start, @date) == 7 * @week
  claim @owed.size == @books.bills.size and @standings.size == @books.suppliers.size
  claim every cents in @owed { cents >= 0 }
  claim every supplier, standing in @standings {
    counts(standing, @books, @owed, supplier, @date, @owed.size)
  }

// Whether a supplier's standing counts just the bills before `end`.
spec fn counts(
  standing: Standing,
  books: Books,
  owed: [Int],
  supplier: Int,
  date: Date,
  end: Int,
) -> Bool {
  standing.blockers == range_list(0, end).count(at => blocks(books, owed, supplier, date, at))
    and standing.credit_used
      == range_list(0, end).sum(at => credit_used(books, owed, supplier, date, at))
}

pub fn Debts.new(books: Books, payments: [Payment], week: Int) -> Debts {
  claim identical(result.books, books) and result.week == week
  claim result.owed == owed_on(books, payments, result.date)

  date = books.policy.pay_day(week)
  owed = owed_after(books, payments, date)
  var standings = List.filled(books.suppliers.size, Standing {})
  for at, bill in books.bills {
    invariant every supplier, standing in standings {
      counts(standing, books, owed, supplier, date, at)
    }

    standings[bill.supplier].change(Terms(books, bill), week, 0, owed[at])
  }

  Debts { books, week, date, owed, standings }
}

fn owed_after(books: Books, payments: [Payment], date: Date) -> List<Int> {
  claim result == owed_on(books, payments, date)
  claim every cents in result { cents >= 0 }

  var owed = books.bills.map(bill => bill.amount.units)
  for done, payment in payments {
    invariant every at, bill in books.bills {
      owed[at] == bill.amount.units - cents_cleared(payments[..done], at, date) and owed[at] >= 0
    }

    if payment.date > date { continue }
    owed[payment.bill] =
      Size.of(owed[payment.bill] - payment.cleared()) else panic("no bill is overpaid")
  }

  owed
}

pub fn Debts.has_stopped(self, supplier: Size) -> Bool {
  claim result == is_stopped(@books, @owed, supplier, @date)

  @standings[supplier].is_stopped(@books.suppliers[supplier])
}

// Whether a supplier who delivers this week wouldn't, if `more` were owed on one of its bills.
pub spec fn would_stop(books: Books, owed: [Int], at: Int, more: Int, date: Date) -> Bool {
  bill = books.bills.get(at) else return false
  cents = owed.get(at) else return false
  not is_stopped(books, owed, bill.supplier, date)
    and is_stopped(books, owed.with_item_at(at, cents + more), bill.supplier, date)
}

pub fn Debts.would_stop_with(self, at: Size, more: Int) -> Bool {
  claim if more >= 0 { result == would_stop(@books, @owed, at, more, @date) }

  bill = @books.bills[at]
  var otherwise = copy @standings[bill.supplier]
  otherwise.change(Terms(@books, bill), @week, @owed[at], @owed[at] + more)
  not @has_stopped(bill.supplier) and otherwise.is_stopped(@books.suppliers[bill.supplier])
}
