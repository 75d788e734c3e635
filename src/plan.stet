// The library's answer: weekly payment lists, and the price of each deferral.
//
//     var books = Books(policy)
//     books.add_supplier(…)
//     books.add_bill(…)
//     for week in Plan(books).weeks { … }

import time { Date }
import ./books { Books, Money, Obligation, Supplier }
import ./cash { Forecast, Low }
import ./ledger { Ledger, Payment }
import ./planner
import ./terms { Price, Standing, Terms }

// The weightiest reason why a payment can't wait another week.
pub table Reason | text: Str {
  deliveries     | "keeps deliveries coming"
  wait_limit     | "can't wait any longer"
  discount       | "takes the discount"
  late_charges   | "avoids late charges"
  due            | "is due"
}

pub data Listed { payment: Payment, reason: Reason, still_owed: Money }

// A bill that's left unpaid until the next payment day, though by then it's past due or has lost
// its discount. The price is for this one week.
pub data Deferral { bill: Size, amount: Money, price: Price, days_late: Int, is_over_limit: Bool }

// A week without a supplier's deliveries. Its cost belongs to no one bill.
pub data Stop { supplier: Size, cost: Money }

pub data Week {
  date: Date,
  payments: List<Listed>,
  deferrals: List<Deferral>,
  stops: List<Stop>,
  balance: Money,  // At the end of the payment day.
}

// An obligation that falls on a day when the account is overdrawn, with no supplier paid before it.
pub data Shortfall { obligation: Obligation, missing: Money }

pub type Plan {
  pub readonly ledger: Ledger,
  pub readonly weeks: List<Week>,
  pub readonly shortfalls: List<Shortfall>,
  pub readonly low: Low,
}

pub fn Plan.new(books: Books) -> Plan {
  claim identical(result.ledger.books, books)

  chosen = planner.choose(books)
  forecast = ledger.forecast_with(books, chosen.payments)
  Plan {
    ledger: chosen,
    weeks: list_weeks(chosen, forecast),
    shortfalls: find_shortfalls(books, forecast),
    low: forecast.lowest_from(books.policy.start),
  }
}

// What all of the deferrals and stops cost, up to the end of the plan.
pub fn Plan.cost(self) -> Money {
  @weeks.sum(week => {
    week.deferrals.sum(deferral => deferral.price.total()) + week.stops.sum(stop => stop.cost)
  })
}

// The lists are worked out from the ledger alone, so they show what the payments really lead to.
fn list_weeks(chosen: Ledger, forecast: Forecast) -> List<Week> {
  books = chosen.books
  all_terms = books.bills.map(bill => Terms(books, bill))
  var owed = all_terms.map(terms => terms.amount), weeks = List<Week>()
  for week in 0..books.policy.weeks {
    date = books.policy.pay_day(week)
    payments = chosen.payments.filter(payment => payment.date == date)
    for payment in payments { owed[payment.bill] -= cleared_by(payment) }

    var standings = List.filled(books.suppliers.size, Standing {}), deferrals = List<Deferral>()
    for at, terms in all_terms {
      standings[books.bills[at].supplier].change(terms, week, 0, owed[at])
      if deferral_of(at, terms, week, owed[at]) is some(deferral) { deferrals.push(deferral) }
    }

    var stops = List<Stop>()
    for at, supplier in books.suppliers {
      if standings[at].is_stopped(supplier) {
        stops.push(Stop { supplier: at, cost: supplier.stop_cost })
      }
    }

    listed = payments.map(payment => {
      at = payment.bill
      supplier = books.bills[at].supplier
      var without = copy standings[supplier]
      without.change(all_terms[at], week, owed[at], owed[at] + cleared_by(payment))
      averts_stop = would_stop(books.suppliers[supplier], standings[supplier], without)
      reason = reason_for(all_terms[at], week, payment, averts_stop)
      Listed { payment, reason, still_owed: Money.units(owed[at]) }
    })

    weeks.push(Week {
      date,
      payments: listed,
      deferrals,
      stops,
      balance: forecast.balance_on(date),
    })
  }

  weeks
}

fn cleared_by(payment: Payment) -> Int { (payment.amount + payment.discount).units }

fn would_stop(supplier: Supplier, now: Standing, otherwise: Standing) -> Bool {
  otherwise.is_stopped(supplier) and not now.is_stopped(supplier)
}

fn deferral_of(bill: Size, terms: Terms, week: Int, owed: Int) -> Deferral? {
  price = terms.price(week, owed)
  days_late = terms.days_late(week)
  if owed == 0 or (days_late == 0 and price.total() == 0) { return none }
  is_over_limit = terms.days_over_limit(week) > 0
  Deferral { bill, amount: Money.units(owed), price, days_late, is_over_limit }
}

fn reason_for(terms: Terms, week: Int, payment: Payment, averts_stop: Bool) -> Reason {
  if averts_stop { return :deliveries }
  if terms.days_over_limit(week) > 0 { return :wait_limit }
  price = terms.price(week, cleared_by(payment))
  if payment.discount > 0 { :discount } else if price.total() > 0 { :late_charges } else { :due }
}

fn find_shortfalls(books: Books, forecast: Forecast) -> List<Shortfall> {
  var balances = Map<Date, Money>(), shortfalls = List<Shortfall>()
  for obligation in books.obligations.sorted_by(each => each.date) {
    balance = balances.get_or_insert_by(obligation.date, () => forecast.balance_on(obligation.date))
    if balance < 0 { shortfalls.push(Shortfall { obligation, missing: -balance }) }
  }

  shortfalls
}
