// What depends on doubtful receipts.

import time { Date }
import ./books { Books, Receipt }
import ./cash { Forecast, worst_cents_before_bills }
import ./ledger { Payment, cents_paid, cents_to_keep }

// Projects cash with every receipt at its worst, and no supplier paid.
pub type WorstCase { pub readonly books: read Books, forecast: Forecast }
  claim every date: Date {
    @forecast.cents_on(date) == worst_cents_before_bills(@books, date)
  }

pub fn WorstCase.new(books: Books) -> WorstCase {
  claim identical(result.books, books)

  WorstCase { books, forecast: Forecast(books, cash.setbacks(books, books.policy.start)) }
}

// Whether today's list and the earlier ones would leave too little, with every receipt at its
// worst.
pub spec fn is_exposed(books: Books, payments: [Payment], today: Date) -> Bool {
  any payment in payments {
    payment.date == today and any date: Date {
      date >= today
        and worst_cents_before_bills(books, date) - cents_paid(payments, today)
          < cents_to_keep(books, payment)
    }
  }
}

// Whether a receipt was expected before today, and may not have come in full.
pub spec fn may_be_missing(receipt: Receipt, today: Date) -> Bool {
  receipt.date < today
    and ((receipt.latest else receipt.date) > today
      or (receipt.at_least else receipt.amount) < receipt.amount)
}

pub spec fn lists_counted(books: Books, payments: [Payment], today: Date, list: [Receipt]) -> Bool {
  if is_exposed(books, payments, today) {
    is_permutation(list, books.receipts.filter(receipt => may_be_missing(receipt, today)))
  } else {
    list.is_empty()
  }
}

// The receipts that today's list counts on, by date and then as entered.
pub fn WorstCase.counted_on(self, payments: [Payment], today: Date) -> List<Receipt> {
  claim lists_counted(@books, payments, today, result)

  list = payments.filter(payment => payment.date == today)
  if list.is_empty() { return [] }
  floor = if list.any(payment => payment.is_optional) { @books.policy.cushion } else { 0 }
  low = @forecast.lowest_from(today)
  if low.balance - ledger.paid_by(payments, today) >= floor { return [] }

  var receipts = @books.receipts.filter(receipt => {
    receipt.date < today
      and (receipt.worst_date() > today or receipt.worst_amount() < receipt.amount)
  })

  receipts.sort_by(receipt => receipt.date)
  receipts
}
