// What depends on doubtful receipts.

import time { Date }
import ./books { Books, Money, Obligation, Receipt }
import ./cash { Forecast, worst_cents_before_bills }
import ./ledger { Payment, cents_paid, cents_to_keep }

// Projects cash with every receipt at its worst, and no supplier paid.
pub type WorstCase { pub readonly books: read Books, forecast: Forecast }
  claim every date: Date {
    @forecast.cents_on(date) == worst_cents_before_bills(@books, date)
  }

pub fn WorstCase.new(books: Books) -> WorstCase {
  claim identical(result.books, books)

  WorstCase { books, forecast: Forecast(books, cash.setbacks(books, books.policy.start)) }
}

// Whether today's list and the earlier ones would leave too little, with every receipt at its
// worst.
pub spec fn is_exposed(books: Books, payments: [Payment], today: Date) -> Bool {
  any payment in payments {
    payment.date == today and any date: Date {
      date >= today
        and worst_cents_before_bills(books, date) - cents_paid(payments, today)
          < cents_to_keep(books, payment)
    }
  }
}

// Whether a receipt was expected before today, and may not have come in full.
pub spec fn may_be_missing(receipt: Receipt, today: Date) -> Bool {
  receipt.date < today
    and ((receipt.latest else receipt.date) > today
      or (receipt.at_least else receipt.amount) < receipt.amount)
}

pub spec fn lists_counted(books: Books, payments: [Payment], today: Date, list: [Receipt]) -> Bool {
  if is_exposed(books, payments, today) {
    is_permutation(list, books.receipts.filter(receipt => may_be_missing(receipt, today)))
  } else {
    list.is_empty()
  }
}

// The receipts that today's list counts on, by date and then as entered.
pub fn WorstCase.counted_on(self, payments: [Payment], today: Date) -> List<Receipt> {
  claim lists_counted(@books, payments, today, result)

  list = payments.filter(payment => payment.date == today)
  if list.is_empty() { return [] }
  floor = if list.any(payment => payment.is_optional) { @books.policy.cushion } else { 0 }
  low = @forecast.lowest_from(today)
  if low.balance - ledger.paid_by(payments, today) >= floor { return [] }

  var receipts = @books.receipts.filter(receipt => {
    receipt.date < today
      and (receipt.worst_date() > today or receipt.worst_amount() < receipt.amount)
  })

  receipts.sort_by(receipt => receipt.date)
  receipts
}

// An obligation that can be met as expected, and what could be missing at the end of its day.
pub data Risk { obligation: Obligation, missing: Money }

pub spec fn is_at_risk(books: Books, date: Date) -> Bool {
  cash.cents_before_bills(books, date) >= 0 and worst_cents_before_bills(books, date) < 0
}

pub spec fn lists_risks(books: Books, list: [Risk]) -> Bool {
  list.map(risk => risk.obligation) == by_date(books).filter(due => is_at_risk(books, due.date))
    and every risk in list {
      risk.missing.units == -worst_cents_before_bills(books, risk.obligation.date)
    }
}

// The obligations that are at risk, by date and then as entered.
pub fn WorstCase.risks(self) -> List<Risk> {
  claim lists_risks(@books, result)

  expected = Forecast(@books, [])
  var days = Map<Date, Money?>(), risks = List<Risk>()
  obligations = by_date(@books)
  for done, obligation in obligations {
    invariant every day, missing in days { could_be_missing(@books, day, missing) }
    invariant risks.map(risk => risk.obligation)
      == obligations[..done].filter(due => is_at_risk(@books, due.date))

    date = obligation.date
    if days.get_or_insert_by(date, () => @missing_on(date, expected)) is some(missing) {
      risks.push(Risk { obligation, missing })
    }
  }

  risks
}

fn by_date(books: Books) -> List<Obligation> {
  claim is_permutation(result, books.obligations)

  books.obligations.sorted_by(due => due.date)
}

spec fn could_be_missing(books: Books, date: Date, missing: Money?) -> Bool {
  (missing is not none) == is_at_risk(books, date)
    and if missing is some(amount) { amount.units == -worst_cents_before_bills(books, date) }
}

// What could be missing at the end of a day that isn't expected to end overdrawn.
fn WorstCase.missing_on(self, date: Date, expected: Forecast) -> Money? {
  proved require every day: Date {
    expected.cents_on(day) == cash.cents_before_bills(@books, day)
  }

  claim could_be_missing(@books, date, result)

  balance = @forecast.balance_on(date)
  if balance < 0 and expected.balance_on(date) >= 0 { -balance } else { none }
}
