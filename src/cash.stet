// Projects the bank balance. A day's balance is what's left after all of that day's movements.

import time { Date }
import ./books { Books, Money, Receipt }

// Money that comes in, or goes out if it's negative.
pub data Movement { date: Date, amount: Money }

pub data Low { date: Date, balance: Money }

// The balance on a date, in cents, if no supplier is paid.
pub spec fn cents_before_bills(books: Books, date: Date) -> Int {
  cents_without_receipts(books, date) + books.receipts.sum(receipt => expected_by(receipt, date))
}

// The same, with every receipt at its worst.
pub spec fn worst_cents_before_bills(books: Books, date: Date) -> Int {
  cents_without_receipts(books, date) + books.receipts.sum(receipt => worst_by(receipt, date))
}

// The same, with every receipt at its worst but those that are dated before today.
pub spec fn safe_cents_before_bills(books: Books, today: Date, date: Date) -> Int {
  cents_without_receipts(books, date)
    + books.receipts.sum(receipt => relied_on(receipt, today, date))
}

pub spec fn cents_without_receipts(books: Books, date: Date) -> Int {
  books.policy.cash.units
    - books.obligations.sum(due => if due.date <= date { due.amount.units } else { 0 })
}

pub spec fn expected_by(receipt: Receipt, date: Date) -> Int {
  if receipt.date <= date { receipt.amount.units } else { 0 }
}

pub spec fn worst_by(receipt: Receipt, date: Date) -> Int {
  least = receipt.at_least else receipt.amount
  if (receipt.latest else receipt.date) <= date { least.units } else { 0 }
}

pub spec fn relied_on(receipt: Receipt, today: Date, date: Date) -> Int {
  if receipt.date < today { expected_by(receipt, date) } else { worst_by(receipt, date) }
}

pub spec fn cents_by(movements: [Movement], date: Date) -> Int {
  movements.sum(movement => if movement.date <= date { movement.amount.units } else { 0 })
}

pub type Forecast { opening: Money, movements: List<Movement> }
  claim every i in 0..@movements.size {
    every j in i..@movements.size { @movements[i].date <= @movements[j].date }
  }

pub spec fn Forecast.cents_on(self, date: Date) -> Int {
  @opening.units + cents_by(@movements, date)
}

// Projects the books' own receipts and obligations, along with these other movements.
pub fn Forecast.new(books: Books, others: [Movement]) -> Forecast {
  claim every date: Date {
    result.cents_on(date) == cents_before_bills(books, date) + cents_by(others, date)
  }

  incoming = books.receipts.map(receipt => Movement { date: receipt.date, amount: receipt.amount })
  outgoing = books.obligations.map(due => Movement { date: due.date, amount: -due.amount })
  var movements = incoming + outgoing + others
  movements.sort_by(movement => movement.date)
  Forecast { opening: books.policy.cash, movements }
}

pub fn Forecast.plus(self, others: [Movement]) -> Forecast {
  claim every date: Date {
    result.cents_on(date) == @cents_on(date) + cents_by(others, date)
  }

  var movements = @movements + others
  if not others.is_empty() { movements.sort_by(movement => movement.date) }
  Forecast { opening: @opening, movements }
}

// The movements that put receipts at their worst. Those dated before today are left as expected,
// since the bookkeeper can see whether they've come.
pub fn setbacks(books: Books, today: Date) -> List<Movement> {
  claim every date: Date {
    cents_before_bills(books, date) + cents_by(result, date)
      == safe_cents_before_bills(books, today, date)
  }

  var movements = List<Movement>()
  for done, receipt in books.receipts {
    invariant every date: Date {
      books.receipts[..done].sum(each => expected_by(each, date)) + cents_by(movements, date)
        == books.receipts[..done].sum(each => relied_on(each, today, date))
    }

    if not receipt.is_doubtful() or receipt.date < today { continue }
    movements.push(Movement { date: receipt.date, amount: -receipt.amount })
    movements.push(Movement { date: receipt.worst_date(), amount: receipt.worst_amount() })
  }

  movements
}

pub fn Forecast.balance_on(self, date: Date) -> Money {
  claim result.units == @cents_on(date)

  @opening + @movements.sum(movement => if movement.date <= date { movement.amount } else { 0 })
}

// Finds the lowest balance on this date or any later one, and the first day that has it.
pub fn Forecast.lowest_from(self, first: Date) -> Low {
  claim result.date >= first and result.balance.units == @cents_on(result.date)
  claim every date: Date {
    if date >= first { result.balance.units <= @cents_on(date) }
  }

  var low = Low { date: first, balance: @balance_on(first) }, balance = @opening
  for at, movement in @movements {
    invariant balance.units == @opening.units + @movements[..at].sum(each => each.amount.units)

    // The low is a real day's balance, and no day that has been passed has a lower one.
    invariant low.date >= first and low.balance.units == @cents_on(low.date)
    invariant low.balance.units <= @cents_on(first)
    invariant every date: Date {
      if date >= first and (at == @movements.size or date < @movements[at].date) {
        low.balance.units <= @cents_on(date)
      }
    }

    // The running total is the balance on each day from this movement until the next.
    prove every date: Date {
      if date >= movement.date and (at + 1 == @movements.size or date < @movements[at + 1].date) {
        @cents_on(date) == balance.units + movement.amount.units
      }
    } by {
      sum_until(@movements, at + 1, date)
    }

    balance += movement.amount
    ends_day = at + 1 == @movements.size or @movements[at + 1].date > movement.date
    if ends_day and movement.date > first and balance < low.balance {
      low = Low { date: movement.date, balance }
    }
  }

  low
}

proof fn sum_until(movements: [Movement], end: Int, date: Date) {
  claim if 0 <= end <= movements.size
      and (every i in 0..end { movements[i].date <= date })
      and (every i in end..movements.size { movements[i].date > date }) {
    cents_by(movements, date) == movements[..end].sum(each => each.amount.units)
  }
}
