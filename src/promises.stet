// Which promises a plan's payments don't keep.

import time { Date }
import ./books { Books }
import ./ledger { Payment, cents_cleared }

// A bill that's still owed at the end of the date that it was promised by.
pub data BrokenPromise { bill: Size, date: Date }

// Whether a bill was promised for before the plan ends, and isn't settled by then.
pub spec fn is_broken(books: Books, payments: [Payment], at: Int) -> Bool {
  bill = books.bills.get(at) else return false
  date = bill.promised else return false
  time.days_between(books.policy.start, date) < 7 * books.policy.weeks
    and cents_cleared(payments, at, date) < bill.amount.units
}

pub spec fn lists_broken(books: Books, payments: [Payment], list: [BrokenPromise]) -> Bool {
  list.map(promise => Int(promise.bill))
      == range_list(0, books.bills.size).filter(at => is_broken(books, payments, at))
    and every promise in list {
      books.bills.get(promise.bill) is some(bill) and bill.promised == promise.date
    }
}

// Finds those that fall before the plan ends, in the order that their bills were entered.
pub fn find_broken(books: Books, payments: [Payment]) -> List<BrokenPromise> {
  claim lists_broken(books, payments, result)

  var cleared_in_time = List.filled(books.bills.size, 0)
  for done, payment in payments {
    invariant every at, bill in books.bills {
      if bill.promised is some(date) {
        cleared_in_time[at] == cents_cleared(payments[..done], at, date)
      }
    }

    if books.bills[payment.bill].promised is some(date) and payment.date <= date {
      cleared_in_time[payment.bill] += payment.cleared()
    }
  }

  end = books.policy.pay_day(books.policy.weeks)
  var broken = List<BrokenPromise>()
  for at, bill in books.bills {
    invariant broken.map(promise => Int(promise.bill))
      == range_list(0, at).filter(each => is_broken(books, payments, each))

    if bill.promised is some(date) and date < end and cleared_in_time[at] < bill.amount.units {
      broken.push(BrokenPromise { bill: at, date })
    }
  }

  broken
}
