// The library's answer: weekly payment lists, and the price of each deferral.
//
//     var books = Books(policy)
//     books.add_supplier(…)
//     books.add_bill(…)
//     for week in Plan(books).weeks { … }

import time { Date }
import ./books { Books, Money, Obligation }
import ./cash { Forecast, Low }
import ./debts { Debts }
import ./ledger { Ledger, Payment }
import ./planner
import ./terms { Price, Terms }

// The weightiest reason why a payment can't wait another week.
pub table Reason | text: Str {
  deliveries     | "keeps deliveries coming"
  wait_limit     | "can't wait any longer"
  discount       | "takes the discount"
  late_charges   | "avoids late charges"
  due            | "is due"
}

pub data Listed { payment: Payment, reason: Reason, still_owed: Money }

// A bill that's left unpaid until the next payment day, though by then it's past due or has lost
// its discount. The price is for this one week.
pub data Deferral { bill: Size, amount: Money, price: Price, days_late: Int, is_over_limit: Bool }

// A week without a supplier's deliveries. Its cost belongs to no one bill.
pub data Stop { supplier: Size, cost: Money }

pub data Week {
  date: Date,
  payments: List<Listed>,
  deferrals: List<Deferral>,
  stops: List<Stop>,
  balance: Money,  // At the end of the payment day.
}

// An obligation that falls on a day when the account is overdrawn, with no supplier paid before it.
pub data Shortfall { obligation: Obligation, missing: Money }

pub type Plan {
  pub readonly ledger: Ledger,
  pub readonly weeks: List<Week>,
  pub readonly shortfalls: List<Shortfall>,
  pub readonly low: Low,
}

pub fn Plan.new(books: Books) -> Plan {
  claim identical(result.ledger.books, books)

  chosen = planner.choose(books)
  forecast = ledger.forecast_with(books, chosen.payments)
  Plan {
    ledger: chosen,
    weeks: List.filled_by(books.policy.weeks, week => list_week(chosen, forecast, week)),
    shortfalls: find_shortfalls(books, forecast),
    low: forecast.lowest_from(books.policy.start),
  }
}

// What all of the deferrals and stops cost, up to the end of the plan.
pub fn Plan.cost(self) -> Money {
  @weeks.sum(week => {
    week.deferrals.sum(deferral => deferral.price.total()) + week.stops.sum(stop => stop.cost)
  })
}

// The lists are worked out from the ledger alone, so they show what the payments really lead to.
fn list_week(chosen: Ledger, forecast: Forecast, week: Int) -> Week {
  debts = Debts(chosen.books, chosen.payments, week)
  Week {
    date: debts.date,
    payments: list_payments(debts, chosen.payments),
    deferrals: list_deferrals(debts),
    stops: list_stops(debts),
    balance: forecast.balance_on(debts.date),
  }
}

fn list_payments(debts: Debts, payments: [Payment]) -> List<Listed> {
  payments.filter(payment => payment.date == debts.date).map(payment => Listed {
    payment,
    reason: reason_for(debts, payment),
    still_owed: Money.units(debts.owed[payment.bill]),
  })
}

fn list_deferrals(debts: Debts) -> List<Deferral> {
  var deferrals = List<Deferral>()
  for at, bill in debts.books.bills {
    if deferral_of(at, Terms(debts.books, bill), debts.week, debts.owed[at]) is some(deferral) {
      deferrals.push(deferral)
    }
  }

  deferrals
}

fn list_stops(debts: Debts) -> List<Stop> {
  var stops = List<Stop>()
  for at, supplier in debts.books.suppliers {
    if debts.has_stopped(at) { stops.push(Stop { supplier: at, cost: supplier.stop_cost }) }
  }

  stops
}

fn deferral_of(bill: Size, terms: Terms, week: Int, owed: Int) -> Deferral? {
  price = terms.price(week, owed)
  days_late = terms.days_late(week)
  if owed == 0 or (days_late == 0 and price.total() == 0) { return none }
  is_over_limit = terms.days_over_limit(week) > 0
  Deferral { bill, amount: Money.units(owed), price, days_late, is_over_limit }
}

fn reason_for(debts: Debts, payment: Payment) -> Reason {
  if debts.would_stop_with(payment.bill, payment.cleared()) { return :deliveries }
  terms = Terms(debts.books, debts.books.bills[payment.bill])
  if terms.days_over_limit(debts.week) > 0 { return :wait_limit }
  price = terms.price(debts.week, payment.cleared())
  if payment.discount > 0 { :discount } else if price.total() > 0 { :late_charges } else { :due }
}

fn find_shortfalls(books: Books, forecast: Forecast) -> List<Shortfall> {
  var balances = Map<Date, Money>(), shortfalls = List<Shortfall>()
  for obligation in books.obligations.sorted_by(each => each.date) {
    balance = balances.get_or_insert_by(obligation.date, () => forecast.balance_on(obligation.date))
    if balance < 0 { shortfalls.push(Shortfall { obligation, missing: -balance }) }
  }

  shortfalls
}
