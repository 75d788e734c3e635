// What a week's lists have to show. It's stated apart from weekly.stet, which is proved to meet it.

import time { Date }
import ./books { Books }
import ./debts { is_stopped, owed_on, would_stop }
import ./ledger { Ledger, Payment }
import ./risk { lists_counted }
import ./terms { is_charged, lost_discount }
import ./weekly { Deferral, Listed, Reason, Stop, Week }

pub spec fn payments_in(list: [Listed]) -> [Payment] { list.map(listed => listed.payment) }

// Whether a week shows just what the ledger's payments lead to.
pub spec fn is_week_of(chosen: Ledger, number: Int, week: Week) -> Bool {
  owed = owed_on(chosen.books, chosen.payments, week.date)
  time.days_between(chosen.books.policy.start, week.date) == 7 * number
    and week.balance.units == ledger.cents_on(chosen.books, chosen.payments, week.date)
    and lists_payments(chosen.payments, owed, week.date, week.payments)
    and gives_reasons(chosen.books, owed, week.date, week.payments)
    and lists_counted(chosen.books, chosen.payments, week.date, week.counts_on)
    and lists_deferrals(chosen.books, owed, week.date, week.deferrals)
    and lists_stops(chosen.books, owed, week.date, week.stops)
}

pub spec fn lists_payments(payments: [Payment], owed: [Int], date: Date, list: [Listed]) -> Bool {
  payments_in(list) == payments.filter(payment => payment.date == date)
    and every listed in list { owed.get(listed.payment.bill) == listed.still_owed.units }
}

pub spec fn gives_reasons(books: Books, owed: [Int], date: Date, list: [Listed]) -> Bool {
  every listed in list {
    achieves(books, owed, date, listed.payment, listed.reason)
      and heeds_promise(books, date, listed.payment, listed.reason)
  }
}

// Whether a payment does what its reason says.
pub spec fn achieves(
  books: Books,
  owed: [Int],
  date: Date,
  payment: Payment,
  reason: Reason,
) -> Bool {
  bill = books.bills.get(payment.bill) else return false
  supplier = books.suppliers.get(bill.supplier) else return false
  cleared = payment.amount.units + payment.discount.units
  days_late = time.days_between(bill.due, date) + 7
  avoids_interest = days_late > 0 and supplier.monthly_interest > 0
  avoids_fee = 1 <= days_late <= 7 and supplier.late_fee > 0 and owed.get(payment.bill) == 0
  match reason {
    :deliveries => would_stop(books, owed, payment.bill, cleared, date)
    :promised => is_promise_due(books, date, payment)
    :wait_limit => days_late > books.policy.wait_limit
    :discount => payment.discount > 0
    :late_charges => avoids_interest or avoids_fee
    :due => true  // That the planner pays nothing early without a reason is only tested.
  }
}

// Whether the next payment day is after the date that a payment's bill was promised by.
pub spec fn is_promise_due(books: Books, date: Date, payment: Payment) -> Bool {
  bill = books.bills.get(payment.bill) else return false
  bill.promised is some(promised) and time.days_between(date, promised) < 7
}

// Only deliveries outweigh such a promise.
pub spec fn heeds_promise(books: Books, date: Date, payment: Payment, reason: Reason) -> Bool {
  not is_promise_due(books, date, payment) or reason is :deliveries | :promised
}

pub spec fn lists_deferrals(books: Books, owed: [Int], date: Date, list: [Deferral]) -> Bool {
  list.map(deferral => Int(deferral.bill))
      == range_list(0, books.bills.size).filter(at => is_deferred(books, owed, date, at))
    and every deferral in list { is_priced(books, owed, date, deferral) }
}

// Whether a bill is still owed, though in the week from this date it's past due or loses a
// discount.
pub spec fn is_deferred(books: Books, owed: [Int], date: Date, at: Int) -> Bool {
  bill = books.bills.get(at) else return false
  supplier = books.suppliers.get(bill.supplier) else return false
  (owed.get(at) else 0) > 0
    and not bill.is_disputed
    and (time.days_between(bill.due, date) + 7 > 0 or lost_discount(supplier, bill, date) > 0)
}

pub spec fn is_priced(books: Books, owed: [Int], date: Date, deferral: Deferral) -> Bool {
  bill = books.bills.get(deferral.bill) else return false
  supplier = books.suppliers.get(bill.supplier) else return false
  owed.get(deferral.bill) == deferral.amount.units
    and is_charged(supplier, bill, date, deferral.amount.units, deferral.price)
    and deferral.days_late == max(0, time.days_between(bill.due, date) + 7)
    and deferral.is_over_limit == (deferral.days_late > books.policy.wait_limit)
}

pub spec fn lists_stops(books: Books, owed: [Int], date: Date, list: [Stop]) -> Bool {
  list.map(stop => Int(stop.supplier))
      == range_list(0, books.suppliers.size).filter(at => is_stopped(books, owed, at, date))
    and every stop in list {
      books.suppliers.get(stop.supplier) is some(supplier) and stop.cost == supplier.stop_cost
    }
}
