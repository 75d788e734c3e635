// Which promises a plan's payments don't keep.

import time { Date }
import ./books { Books }
import ./ledger { Payment }

// A bill that's still owed at the end of the date that it was promised by.
pub data BrokenPromise { bill: Size, date: Date }

// Finds those that fall before the plan ends, in the order that their bills were entered.
pub fn find_broken(books: Books, payments: [Payment]) -> List<BrokenPromise> {
  var cleared_in_time = List.filled(books.bills.size, 0)
  for payment in payments {
    if books.bills[payment.bill].promised is some(date) and payment.date <= date {
      cleared_in_time[payment.bill] += payment.cleared()
    }
  }

  end = books.policy.pay_day(books.policy.weeks)
  var broken = List<BrokenPromise>()
  for at, bill in books.bills {
    if bill.promised is some(date) and date < end and cleared_in_time[at] < bill.amount.units {
      broken.push(BrokenPromise { bill: at, date })
    }
  }

  broken
}
