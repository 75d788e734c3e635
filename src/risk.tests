import random
import ./books { Amount, Money }
import ./drawn { any_books }
import ./model
import ./plan { Plan }
import ./samples { books_of, day, hope_for, payroll }

test "a list counts on receipts only if their worst would take it below its floor" {
  var books = books_of([], cash: 1000, cushion: 300)
  hope_for(edit books, 5000, on: 3, at_least: 0)
  payroll(edit books, 400, on: 90)
  (is_optional, most) = each((true, Money(200)), (false, Money(500)))
  earlier = Payment { bill: 0, date: day(0), amount: 100, is_optional }
  later = Payment { ..earlier, date: day(14), amount: 2000 }
  for extra in [Money(0), 0.01] {
    payments = [earlier, Payment { ..earlier, date: day(7), amount: most + extra }, later]
    expect WorstCase(books).counted_on(payments, day(7)).is_empty() == (extra == 0)
    expect WorstCase(books).counted_on(payments, day(14)) == books.receipts
    expect WorstCase(books).counted_on(payments, day(21)).is_empty()  // Nothing is paid then.
  }
}

test "those that may be missing are listed by date, and then as entered" {
  var books = books_of([])
  hope_for(edit books, 100, on: 6, latest: 8)
  hope_for(edit books, 100, on: 2, at_least: 99.99)
  hope_for(edit books, 50, on: 6, at_least: 0)
  hope_for(edit books, 100, on: 2, latest: 7)  // This has come by the payment day.
  hope_for(edit books, 100, on: 7, latest: 8)  // The list doesn't rely on this yet.
  counted = WorstCase(books).counted_on([Payment { bill: 0, date: day(7), amount: 350 }], day(7))
  expect counted.map(receipt => receipt.name) == ["R1", "R0", "R2"]
}

test "an obligation is at risk only if it's met as expected and overdrawn at the worst" {
  var books = books_of([], cash: 100)
  hope_for(edit books, 500, on: 1, latest: 60, at_least: 400)
  payroll(edit books, 200, on: 59)
  payroll(edit books, 100, on: 2)  // This leaves nothing at the worst, but it's met.
  payroll(edit books, 0.01, on: 3)
  payroll(edit books, 99.99, on: 59)
  payroll(edit books, 100, on: 60)  // The receipt is just in time for this.
  payroll(edit books, 100, on: 61)
  payroll(edit books, 0.01, on: 62)  // This can't be met even as expected.
  expected: List<(Size, Money)> = [(2, 0.01), (0, 300), (3, 300), (5, 100)]
  plan = Plan(books)
  expect plan.risks
    == expected.map(((at, missing)) => Risk { obligation: books.obligations[at], missing })
  expect plan.shortfalls.map(shortfall => shortfall.obligation) == [books.obligations[6]]
}

test "each list counts on the receipts that the model finds" (seed: u64) {
  books = any_books(seed, bills: 5, doubts: 5)
  plan = Plan(books)
  for week in plan.weeks {
    expect week.counts_on == model.counted_on(books, plan.ledger.payments, week.date)
  }
}

// Makes up what really comes, which is often the worst.
fn any_outcome(edit rng: random.Rng, receipt: Receipt) -> Receipt {
  worst = model.at_worst(receipt)
  if rng.chance(0.7) { return worst }
  Receipt {
    name: receipt.name,
    date: day(rng.between(0, time.days_between(day(0), worst.date))),
    amount: Amount.units(rng.between(worst.amount.units, receipt.amount.units)),
  }
}

test "a list is safe to pay once what it counts on has come, whatever the others do" (
  seed: u64,
  outcome_seed: u64,
) {
  books = any_books(seed, bills: 5, doubts: 5)
  var rng = random.new(outcome_seed)
  plan = Plan(books)
  for week in plan.weeks {
    real = books.receipts.map(each => {
      if week.counts_on.has(each) {
        Receipt { ..each, date: week.date }
      } else {
        any_outcome(edit rng, each)
      }
    })

    lowest = model.lowest_with(real, books, plan.ledger.payments, week.date)
    for listed in week.payments {
      expect lowest >= if listed.payment.is_optional { books.policy.cushion } else { 0 }
    }
  }
}
