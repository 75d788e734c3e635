// What a bookkeeper can rely on in a whole plan. These proofs follow from Plan's claims, and
// nothing runs them.

import time { Date }
import ./books { Obligation, Receipt }
import ./cash
import ./ledger
import ./plan { Plan }
import ./risk { lists_counted }
import ./weekly { Listed, Week }
import ./weekly_spec { payments_in }

// Once the receipts that a list counts on have come, it's safe to pay, whatever the others do
// within their bounds. `received` is what each receipt has really brought by the date, in any
// installments.
pub proof fn safe_to_pay(plan: Plan, week: Week, listed: Listed, received: [Int], date: Date) {
  spec client = plan.ledger.books

  require plan.weeks.has(week), week.payments.has(listed), date >= week.date
  require received.size == client.receipts.size
  require every at, receipt in client.receipts {
    received[at]
      >= if week.counts_on.has(receipt) {
        receipt.amount.units
      } else {
        cash.worst_by(receipt, date)
      }
  }

  spec balance = cash.cents_without_receipts(client, date)
    + received.sum()
    - ledger.cents_paid(plan.ledger.payments, week.date)
  claim balance >= 0
  claim if listed.payment.is_optional { balance >= client.policy.cushion.units }

  payments = plan.ledger.payments
  floor = ledger.cents_to_keep(client, listed.payment)
  prove payments_in(week.payments).has(listed.payment)
  prove payments.has(listed.payment) and listed.payment.date == week.date
  prove lists_counted(client, payments, week.date, week.counts_on)
  if risk.is_exposed(client, payments, week.date) {
    prove every receipt in client.receipts {
      if risk.may_be_missing(receipt, week.date) { week.counts_on.has(receipt) }
    }

    adds_up_to_more(received, client.receipts, receipt => cash.relied_on(receipt, week.date, date))
    prove ledger.safe_cents_on(client, payments, week.date, date) >= floor
  } else {
    adds_up_to_more(received, client.receipts, receipt => cash.worst_by(receipt, date))
    prove cash.worst_cents_before_bills(client, date) - ledger.cents_paid(payments, week.date)
      >= floor
  }
}

proof fn adds_up_to_more(received: [Int], receipts: [Receipt], least: fn(Receipt) -> Int) {
  require received.size == receipts.size
  require every at, receipt in receipts { received[at] >= least(receipt) }

  claim received.sum() >= receipts.sum(least)

  if receipts.size > 0 {
    adds_up_to_more(received[..received.size - 1], receipts[..receipts.size - 1], least)
  }
}

// An obligation has no warning just if the worst receipts would cover it, with no supplier paid.
pub proof fn warns_unless_covered(plan: Plan, due: Obligation) {
  require plan.ledger.books.obligations.has(due)

  spec is_unmet = plan.shortfalls.any(each => each.obligation == due)
  spec is_at_risk = plan.risks.map(each => each.obligation).has(due)
  claim (is_unmet or is_at_risk) == (cash.worst_cents_before_bills(plan.ledger.books, due.date) < 0)
  claim not (is_unmet and is_at_risk)

  ledger.never_causes_overdraft(plan.ledger, due.date)
  prove cash.worst_cents_before_bills(plan.ledger.books, due.date)
    <= cash.cents_before_bills(plan.ledger.books, due.date)
}

// A promise that falls before the plan ends is either kept or reported, and never both. It's kept
// if the lists up to its date clear the whole bill.
pub proof fn kept_or_reported(plan: Plan, at: Size, date: Date) {
  spec client = plan.ledger.books

  require at < client.bills.size, client.bills[at].promised == date
  require time.days_between(client.policy.start, date) < 7 * client.policy.weeks

  spec listed = plan.weeks.flat_map(week => payments_in(week.payments))
  spec is_kept = ledger.cents_cleared(listed, at, date) >= client.bills[at].amount.units
  spec is_reported = plan.broken_promises.map(promise => Int(promise.bill)).has(at)
  claim is_kept != is_reported
}
