// The library's answer: weekly payment lists, and the price of each deferral.
//
//     var books = Books(policy)
//     books.add_supplier(…)
//     books.add_bill(…)
//     for week in Plan(books).weeks { … }

import time { Date }
import ./books { Books, Money, Obligation, Receipt }
import ./cash { Forecast, Low }
import ./debts { Debts, is_stopped, owed_on, would_stop }
import ./ledger { Ledger, Payment, projects }
import ./planner
import ./promises { BrokenPromise, lists_broken }
import ./risk { Risk, WorstCase, lists_counted, lists_risks }
import ./shortfalls { Shortfall, find_shortfalls, has_unmet_obligation, is_short }
import ./terms { Price, Terms, is_charged, lost_discount }

// The weightiest reason why a payment can't wait another week.
pub table Reason | text: Str {
  deliveries     | "keeps deliveries coming"
  promised       | "was promised"
  wait_limit     | "can't wait any longer"
  discount       | "takes the discount"
  late_charges   | "avoids late charges"
  due            | "is due"
}

pub data Listed { payment: Payment, reason: Reason, still_owed: Money }

// A bill that's left unpaid until the next payment day, though by then it's past due or has lost
// its discount. The price is for this one week.
pub data Deferral { bill: Size, amount: Money, price: Price, days_late: Int, is_over_limit: Bool }

// A week without a supplier's deliveries. Its cost belongs to no one bill.
pub data Stop { supplier: Size, cost: Money }

pub data Week {
  date: Date,
  payments: List<Listed>,
  counts_on: List<Receipt> = [],  // If one of these hasn't come in full, plan again before paying.
  deferrals: List<Deferral>,
  stops: List<Stop>,
  balance: Money,  // At the end of the payment day.
}

pub type Plan {
  pub readonly ledger: Ledger,
  pub readonly weeks: List<Week>,
  pub readonly shortfalls: List<Shortfall>,
  pub readonly risks: List<Risk>,
  pub readonly broken_promises: List<BrokenPromise>,
  pub readonly low: Low,
}
  claim @weeks.size == @ledger.books.policy.weeks
  claim every number, week in @weeks { is_week_of(@ledger, number, week) }

  // Paying from the lists makes each of the ledger's payments once, and no others.
  claim @weeks.flat_map(week => payments_in(week.payments)) == @ledger.payments

  // No obligation is short without being reported, and none is short because a supplier was paid.
  claim every due in @ledger.books.obligations {
    ledger.cents_on(@ledger.books, @ledger.payments, due.date) >= 0
      or @shortfalls.any(shortfall => shortfall.obligation == due)
  }

  claim every shortfall in @shortfalls { is_short(@ledger.books, shortfall) }
  claim lists_risks(@ledger.books, @risks)
  claim lists_broken(@ledger.books, @ledger.payments, @broken_promises)

  claim @low.date >= @ledger.books.policy.start
    and @low.balance.units == ledger.cents_on(@ledger.books, @ledger.payments, @low.date)
  claim every date: Date {
    if date >= @ledger.books.policy.start {
      @low.balance.units <= ledger.cents_on(@ledger.books, @ledger.payments, date)
    }
  }

pub spec fn payments_in(list: [Listed]) -> [Payment] { list.map(listed => listed.payment) }

// Whether a week shows just what the ledger's payments lead to.
pub spec fn is_week_of(chosen: Ledger, number: Int, week: Week) -> Bool {
  owed = owed_on(chosen.books, chosen.payments, week.date)
  time.days_between(chosen.books.policy.start, week.date) == 7 * number
    and week.balance.units == ledger.cents_on(chosen.books, chosen.payments, week.date)
    and lists_payments(chosen.payments, owed, week.date, week.payments)
    and gives_reasons(chosen.books, owed, week.date, week.payments)
    and lists_counted(chosen.books, chosen.payments, week.date, week.counts_on)
    and lists_deferrals(chosen.books, owed, week.date, week.deferrals)
    and lists_stops(chosen.books, owed, week.date, week.stops)
}

pub spec fn lists_payments(payments: [Payment], owed: [Int], date: Date, list: [Listed]) -> Bool {
  payments_in(list) == payments.filter(payment => payment.date == date)
    and every listed in list { owed.get(listed.payment.bill) == listed.still_owed.units }
}

pub spec fn gives_reasons(books: Books, owed: [Int], date: Date, list: [Listed]) -> Bool {
  every listed in list {
    achieves(books, owed, date, listed.payment, listed.reason)
      and heeds_promise(books, date, listed.payment, listed.reason)
  }
}

// Whether a payment does what its reason says.
pub spec fn achieves(
  books: Books,
  owed: [Int],
  date: Date,
  payment: Payment,
  reason: Reason,
) -> Bool {
  bill = books.bills.get(payment.bill) else return false
  supplier = books.suppliers.get(bill.supplier) else return false
  cleared = payment.amount.units + payment.discount.units
  days_late = time.days_between(bill.due, date) + 7
  avoids_interest = days_late > 0 and supplier.monthly_interest > 0
  avoids_fee = 1 <= days_late <= 7 and supplier.late_fee > 0 and owed.get(payment.bill) == 0
  match reason {
    :deliveries => would_stop(books, owed, payment.bill, cleared, date)
    :promised => is_promise_due(books, date, payment)
    :wait_limit => days_late > books.policy.wait_limit
    :discount => payment.discount > 0
    :late_charges => avoids_interest or avoids_fee
    :due => true  // That the planner pays nothing early without a reason is only tested.
  }
}

// Whether the next payment day is after the date that a payment's bill was promised by.
pub spec fn is_promise_due(books: Books, date: Date, payment: Payment) -> Bool {
  bill = books.bills.get(payment.bill) else return false
  bill.promised is some(promised) and time.days_between(date, promised) < 7
}

// Only deliveries outweigh such a promise.
pub spec fn heeds_promise(books: Books, date: Date, payment: Payment, reason: Reason) -> Bool {
  not is_promise_due(books, date, payment) or reason is :deliveries | :promised
}

pub spec fn lists_deferrals(books: Books, owed: [Int], date: Date, list: [Deferral]) -> Bool {
  list.map(deferral => Int(deferral.bill))
      == range_list(0, books.bills.size).filter(at => is_deferred(books, owed, date, at))
    and every deferral in list { is_priced(books, owed, date, deferral) }
}

// Whether a bill is still owed, though in the week from this date it's past due or loses a
// discount.
pub spec fn is_deferred(books: Books, owed: [Int], date: Date, at: Int) -> Bool {
  bill = books.bills.get(at) else return false
  supplier = books.suppliers.get(bill.supplier) else return false
  (owed.get(at) else 0) > 0
    and not bill.is_disputed
    and (time.days_between(bill.due, date) + 7 > 0 or lost_discount(supplier, bill, date) > 0)
}

pub spec fn is_priced(books: Books, owed: [Int], date: Date, deferral: Deferral) -> Bool {
  bill = books.bills.get(deferral.bill) else return false
  supplier = books.suppliers.get(bill.supplier) else return false
  owed.get(deferral.bill) == deferral.amount.units
    and is_charged(supplier, bill, date, deferral.amount.units, deferral.price)
    and deferral.days_late == max(0, time.days_between(bill.due, date) + 7)
    and deferral.is_over_limit == (deferral.days_late > books.policy.wait_limit)
}

pub spec fn lists_stops(books: Books, owed: [Int], date: Date, list: [Stop]) -> Bool {
  list.map(stop => Int(stop.supplier))
      == range_list(0, books.suppliers.size).filter(at => is_stopped(books, owed, at, date))
    and every stop in list {
      books.suppliers.get(stop.supplier) is some(supplier) and stop.cost == supplier.stop_cost
    }
}

pub fn Plan.new(books: Books) -> Plan {
  claim identical(result.ledger.books, books)
  claim result.shortfalls.is_empty() == not has_unmet_obligation(books)

  chosen = planner.choose(books)
  forecast = ledger.forecast_with(books, chosen.payments)
  worst = WorstCase(books)
  Plan {
    ledger: chosen,
    weeks: list_weeks(chosen, forecast, worst),
    shortfalls: find_shortfalls(chosen, forecast),
    risks: worst.risks(),
    broken_promises: promises.find_broken(books, chosen.payments),
    low: forecast.lowest_from(books.policy.start),
  }
}

// Once the receipts that a list counts on have come, it's safe to pay, whatever the others do
// within their bounds. `received` is what each receipt has really brought by the date, in any
// installments.
pub proof fn safe_to_pay(plan: Plan, week: Week, listed: Listed, received: [Int], date: Date) {
  spec client = plan.ledger.books

  require plan.weeks.has(week), week.payments.has(listed), date >= week.date
  require received.size == client.receipts.size
  require every at, receipt in client.receipts {
    received[at]
      >= if week.counts_on.has(receipt) {
        receipt.amount.units
      } else {
        cash.worst_by(receipt, date)
      }
  }

  spec balance = cash.cents_without_receipts(client, date)
    + received.sum()
    - ledger.cents_paid(plan.ledger.payments, week.date)
  claim balance >= 0
  claim if listed.payment.is_optional { balance >= client.policy.cushion.units }

  payments = plan.ledger.payments
  floor = ledger.cents_to_keep(client, listed.payment)
  prove payments_in(week.payments).has(listed.payment)
  prove payments.has(listed.payment) and listed.payment.date == week.date
  prove lists_counted(client, payments, week.date, week.counts_on)
  if risk.is_exposed(client, payments, week.date) {
    prove every receipt in client.receipts {
      if risk.may_be_missing(receipt, week.date) { week.counts_on.has(receipt) }
    }

    adds_up_to_more(received, client.receipts, receipt => cash.relied_on(receipt, week.date, date))
    prove ledger.safe_cents_on(client, payments, week.date, date) >= floor
  } else {
    adds_up_to_more(received, client.receipts, receipt => cash.worst_by(receipt, date))
    prove cash.worst_cents_before_bills(client, date) - ledger.cents_paid(payments, week.date)
      >= floor
  }
}

proof fn adds_up_to_more(received: [Int], receipts: [Receipt], least: fn(Receipt) -> Int) {
  require received.size == receipts.size
  require every at, receipt in receipts { received[at] >= least(receipt) }

  claim received.sum() >= receipts.sum(least)

  if receipts.size > 0 {
    adds_up_to_more(received[..received.size - 1], receipts[..receipts.size - 1], least)
  }
}

// An obligation has no warning just if the worst receipts would cover it, with no supplier paid.
pub proof fn warns_unless_covered(plan: Plan, due: Obligation) {
  require plan.ledger.books.obligations.has(due)

  spec is_unmet = plan.shortfalls.any(each => each.obligation == due)
  spec is_at_risk = plan.risks.map(each => each.obligation).has(due)
  claim (is_unmet or is_at_risk) == (cash.worst_cents_before_bills(plan.ledger.books, due.date) < 0)
  claim not (is_unmet and is_at_risk)

  ledger.never_causes_overdraft(plan.ledger, due.date)
  prove cash.worst_cents_before_bills(plan.ledger.books, due.date)
    <= cash.cents_before_bills(plan.ledger.books, due.date)
}

// A promise that falls before the plan ends is either kept or reported, and never both. It's kept
// if the lists up to its date clear the whole bill.
pub proof fn kept_or_reported(plan: Plan, at: Size, date: Date) {
  spec client = plan.ledger.books

  require at < client.bills.size, client.bills[at].promised == date
  require time.days_between(client.policy.start, date) < 7 * client.policy.weeks

  spec listed = plan.weeks.flat_map(week => payments_in(week.payments))
  spec is_kept = ledger.cents_cleared(listed, at, date) >= client.bills[at].amount.units
  spec is_reported = plan.broken_promises.map(promise => Int(promise.bill)).has(at)
  claim is_kept != is_reported
}

// What all of the deferrals and stops cost, up to the end of the plan.
pub fn Plan.cost(self) -> Money {
  @weeks.sum(week => {
    week.deferrals.sum(deferral => deferral.price.total()) + week.stops.sum(stop => stop.cost)
  })
}

// The lists are worked out from the ledger alone, so they show what the payments really lead to.
fn list_weeks(chosen: Ledger, forecast: Forecast, worst: WorstCase) -> List<Week> {
  proved require projects(forecast, chosen), identical(worst.books, chosen.books)
  claim result.size == chosen.books.policy.weeks
  claim every number, week in result { is_week_of(chosen, number, week) }
  claim result.flat_map(week => payments_in(week.payments)) == chosen.payments

  var weeks = List<Week>()
  for number in 0..chosen.books.policy.weeks {
    invariant weeks.flat_map(week => payments_in(week.payments))
      == paid_before(chosen.books.policy.start, chosen.payments, number)

    week = list_week(chosen, forecast, worst, number)
    proof one_week_more(chosen.books, chosen.payments, number, week.date)
    weeks.push(week)
  }

  weeks
}

spec fn paid_before(start: Date, payments: [Payment], week: Int) -> [Payment] {
  payments.filter(payment => time.days_between(start, payment.date) < 7 * week)
}

// No payment falls between one week's list and the next, since they're all on payment days.
proof fn one_week_more(books: Books, payments: [Payment], week: Int, date: Date) {
  require ledger.is_in_order(payments)
  require every payment in payments { ledger.is_allowed(books, payment) }
  require time.days_between(books.policy.start, date) == 7 * week

  claim paid_before(books.policy.start, payments, week + 1)
    == paid_before(books.policy.start, payments, week)
      + payments.filter(payment => payment.date == date)

  if payments.last() is some(last) {
    earlier = payments[..payments.size - 1]
    one_week_more(books, earlier, week, date)
    time.epoch_day_is_monotonic(last.date, date)
    if last.date < date { filter_none(earlier, payment => payment.date == date) }
  }
}

fn list_week(chosen: Ledger, forecast: Forecast, worst: WorstCase, week: Int) -> Week {
  proved require projects(forecast, chosen), identical(worst.books, chosen.books)
  claim is_week_of(chosen, week, result)

  debts = Debts(chosen.books, chosen.payments, week)
  Week {
    date: debts.date,
    payments: list_payments(debts, chosen.payments),
    counts_on: worst.counted_on(chosen.payments, debts.date),
    deferrals: list_deferrals(debts),
    stops: list_stops(debts),
    balance: forecast.balance_on(debts.date),
  }
}

fn list_payments(debts: Debts, payments: [Payment]) -> List<Listed> {
  proved require every payment in payments { ledger.is_allowed(debts.books, payment) }
  claim lists_payments(payments, debts.owed, debts.date, result)
  claim gives_reasons(debts.books, debts.owed, debts.date, result)

  payments.filter(payment => payment.date == debts.date).map(payment => Listed {
    payment,
    reason: reason_for(debts, payment),
    still_owed: Money.units(debts.owed[payment.bill]),
  })
}

fn list_deferrals(debts: Debts) -> List<Deferral> {
  claim lists_deferrals(debts.books, debts.owed, debts.date, result)

  var deferrals = List<Deferral>()
  for at in 0..debts.owed.size {
    invariant deferrals.map(deferral => Int(deferral.bill))
      == range_list(0, at).filter(each => is_deferred(debts.books, debts.owed, debts.date, each))

    if deferral_of(debts, at) is some(deferral) { deferrals.push(deferral) }
  }

  deferrals
}

fn deferral_of(debts: Debts, bill: Size) -> Deferral? {
  claim (result is not none) == is_deferred(debts.books, debts.owed, debts.date, bill)
  claim if result is some(deferral) {
    deferral.bill == bill and is_priced(debts.books, debts.owed, debts.date, deferral)
  }

  terms = Terms(debts.books, debts.books.bills[bill])
  owed = debts.owed[bill]
  price = terms.price(debts.week, owed)
  days_late = terms.days_late(debts.week)
  if owed == 0 or (days_late == 0 and price.total() == 0) { return none }
  is_over_limit = terms.days_over_limit(debts.week) > 0
  Deferral { bill, amount: Money.units(owed), price, days_late, is_over_limit }
}

fn list_stops(debts: Debts) -> List<Stop> {
  claim lists_stops(debts.books, debts.owed, debts.date, result)

  var stops = List<Stop>()
  for at, supplier in debts.books.suppliers {
    if debts.has_stopped(at) { stops.push(Stop { supplier: at, cost: supplier.stop_cost }) }
  }

  stops
}

fn reason_for(debts: Debts, payment: Payment) -> Reason {
  claim if ledger.is_allowed(debts.books, payment) {
    achieves(debts.books, debts.owed, debts.date, payment, result)
      and heeds_promise(debts.books, debts.date, payment, result)
  }

  if debts.would_stop_with(payment.bill, payment.cleared()) { return :deliveries }
  terms = Terms(debts.books, debts.books.bills[payment.bill])
  if terms.days_past_promise(debts.week) > 0 { return :promised }
  if terms.days_over_limit(debts.week) > 0 { return :wait_limit }
  if payment.discount > 0 { return :discount }

  // Any payment saves interest, but the fee is charged unless the bill is settled.
  avoids_interest = terms.days_late(debts.week) > 0 and terms.monthly_interest > 0
  avoids_fee = terms.fee(debts.week) > 0 and debts.owed[payment.bill] == 0
  if avoids_interest or avoids_fee { :late_charges } else { :due }
}
