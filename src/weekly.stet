// Each week's lists of payments, deferrals and stops. weekly_spec.stet says what they have to show.

import time { Date }
import ./books { Books, Money, Receipt }
import ./cash { Forecast }
import ./debts { Debts }
import ./ledger { Ledger, Payment, projects }
import ./risk { WorstCase }
import ./terms { Price, Terms }
import ./weekly_spec {
  achieves, gives_reasons, heeds_promise, is_deferred, is_priced, is_week_of, lists_deferrals,
  lists_payments, lists_stops, payments_in,
}

// The weightiest reason why a payment can't wait another week.
pub table Reason | text: Str {
  deliveries     | "keeps deliveries coming"
  promised       | "was promised"
  wait_limit     | "can't wait any longer"
  discount       | "takes the discount"
  late_charges   | "avoids late charges"
  due            | "is due"
}

pub data Listed { payment: Payment, reason: Reason, still_owed: Money }

// A bill that's left unpaid until the next payment day, though by then it's past due or has lost
// its discount. The price is for this one week.
pub data Deferral { bill: Size, amount: Money, price: Price, days_late: Int, is_over_limit: Bool }

// A week without a supplier's deliveries. Its cost belongs to no one bill.
pub data Stop { supplier: Size, cost: Money }

pub data Week {
  date: Date,
  payments: List<Listed>,
  counts_on: List<Receipt> = [],  // If one of these hasn't come in full, plan again before paying.
  deferrals: List<Deferral>,
  stops: List<Stop>,
  balance: Money,  // At the end of the payment day.
}

// The lists are worked out from the ledger alone, so they show what the payments really lead to.
pub fn list_weeks(chosen: Ledger, forecast: Forecast, worst: WorstCase) -> List<Week> {
  proved require projects(forecast, chosen), identical(worst.books, chosen.books)
  claim result.size == chosen.books.policy.weeks
  claim every number, week in result { is_week_of(chosen, number, week) }
  claim result.flat_map(week => payments_in(week.payments)) == chosen.payments

  var weeks = List<Week>()
  for number in 0..chosen.books.policy.weeks {
    invariant weeks.flat_map(week => payments_in(week.payments))
      == paid_before(chosen.books.policy.start, chosen.payments, number)

    week = list_week(chosen, forecast, worst, number)
    proof one_week_more(chosen.books, chosen.payments, number, week.date)
    weeks.push(week)
  }

  weeks
}

spec fn paid_before(start: Date, payments: [Payment], week: Int) -> [Payment] {
  payments.filter(payment => time.days_between(start, payment.date) < 7 * week)
}

// No payment falls between one week's list and the next, since they're all on payment days.
proof fn one_week_more(books: Books, payments: [Payment], week: Int, date: Date) {
  require ledger.is_in_order(payments)
  require every payment in payments { ledger.is_allowed(books, payment) }
  require time.days_between(books.policy.start, date) == 7 * week

  claim paid_before(books.policy.start, payments, week + 1)
    == paid_before(books.policy.start, payments, week)
      + payments.filter(payment => payment.date == date)

  if payments.last() is some(last) {
    earlier = payments[..payments.size - 1]
    one_week_more(books, earlier, week, date)
    time.epoch_day_is_monotonic(last.date, date)
    if last.date < date { filter_none(earlier, payment => payment.date == date) }
  }
}

fn list_week(chosen: Ledger, forecast: Forecast, worst: WorstCase, week: Int) -> Week {
  proved require projects(forecast, chosen), identical(worst.books, chosen.books)
  claim is_week_of(chosen, week, result)

  debts = Debts(chosen.books, chosen.payments, week)
  Week {
    date: debts.date,
    payments: list_payments(debts, chosen.payments),
    counts_on: worst.counted_on(chosen.payments, debts.date),
    deferrals: list_deferrals(debts),
    stops: list_stops(debts),
    balance: forecast.balance_on(debts.date),
  }
}

fn list_payments(debts: Debts, payments: [Payment]) -> List<Listed> {
  proved require every payment in payments { ledger.is_allowed(debts.books, payment) }
  claim lists_payments(payments, debts.owed, debts.date, result)
  claim gives_reasons(debts.books, debts.owed, debts.date, result)

  payments.filter(payment => payment.date == debts.date).map(payment => Listed {
    payment,
    reason: reason_for(debts, payment),
    still_owed: Money.units(debts.owed[payment.bill]),
  })
}

fn list_deferrals(debts: Debts) -> List<Deferral> {
  claim lists_deferrals(debts.books, debts.owed, debts.date, result)

  var deferrals = List<Deferral>()
  for at in 0..debts.owed.size {
    invariant deferrals.map(deferral => Int(deferral.bill))
      == range_list(0, at).filter(each => is_deferred(debts.books, debts.owed, debts.date, each))

    if deferral_of(debts, at) is some(deferral) { deferrals.push(deferral) }
  }

  deferrals
}

fn deferral_of(debts: Debts, bill: Size) -> Deferral? {
  claim (result is not none) == is_deferred(debts.books, debts.owed, debts.date, bill)
  claim if result is some(deferral) {
    deferral.bill == bill and is_priced(debts.books, debts.owed, debts.date, deferral)
  }

  terms = Terms(debts.books, debts.books.bills[bill])
  owed = debts.owed[bill]
  price = terms.price(debts.week, owed)
  days_late = terms.days_late(debts.week)
  if owed == 0 or (days_late == 0 and price.total() == 0) { return none }
  is_over_limit = terms.days_over_limit(debts.week) > 0
  Deferral { bill, amount: Money.units(owed), price, days_late, is_over_limit }
}

fn list_stops(debts: Debts) -> List<Stop> {
  claim lists_stops(debts.books, debts.owed, debts.date, result)

  var stops = List<Stop>()
  for at, supplier in debts.books.suppliers {
    if debts.has_stopped(at) { stops.push(Stop { supplier: at, cost: supplier.stop_cost }) }
  }

  stops
}

fn reason_for(debts: Debts, payment: Payment) -> Reason {
  claim if ledger.is_allowed(debts.books, payment) {
    achieves(debts.books, debts.owed, debts.date, payment, result)
      and heeds_promise(debts.books, debts.date, payment, result)
  }

  if debts.would_stop_with(payment.bill, payment.cleared()) { return :deliveries }
  terms = Terms(debts.books, debts.books.bills[payment.bill])
  if terms.days_past_promise(debts.week) > 0 { return :promised }
  if terms.days_over_limit(debts.week) > 0 { return :wait_limit }
  if payment.discount > 0 { return :discount }

  // Any payment saves interest, but the fee is charged unless the bill is settled.
  avoids_interest = terms.days_late(debts.week) > 0 and terms.monthly_interest > 0
  avoids_fee = terms.fee(debts.week) > 0 and debts.owed[payment.bill] == 0
  if avoids_interest or avoids_fee { :late_charges } else { :due }
}
