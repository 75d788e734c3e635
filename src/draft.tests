import ./drawn { any_books }
import ./model
import ./samples { books_of, day, hope_for, owe, payroll, receive }

fn sample() -> Draft {
  mill = Supplier {
    name: "Mill",
    discount: 2,
    discount_days: 10,
    credit_limit: 800,
    stop_after_days: 14,
    accepts_partial: true,
  }

  var books = books_of([mill], cash: 1000, cushion: 300)
  owe(edit books, "Mill", 600, due: 20, issued: 0)
  owe(edit books, "Mill", 400, due: 0)
  payroll(edit books, 200, on: 10)
  receive(edit books, 500, on: 12)
  Draft(books)
}

fn stopped_weeks(draft: Draft) -> List<Int> {
  [0, 1, 2, 3].filter(week => draft.accounts[0].is_stopped(week))
}

test "each week's spare cash allows for its payrolls, and for discounts" {
  var draft = sample()
  expect draft.spare == [100_000, 80_000, 130_000, 130_000]
  draft.reschedule(0, [50_000, 0, 0, 0])
  expect draft.spare == [90_000, 21_200, 71_200, 71_200]
  expect draft.payments() == [
    Payment { bill: 0, date: day(0), amount: 100, is_optional: false },
    Payment { bill: 0, date: day(7), amount: 488, discount: 12, is_optional: false },
  ]
}

test "from any week on, the least spare cash is the model's least safe cash" (seed: u64) {
  books = any_books(seed, bills: 2, doubts: each(0..5))
  spare = Draft(books).spare
  for week in 0..spare.size {
    expect spare[week..].min() == model.least_safe_cash(books, [], day(7 * week)).units
  }
}

// Spare cash is all that the planner knows of receipts, so allowing for doubt can't change these
// plans.
test "with no doubtful receipt, spare cash is each week's lowest expected balance" (seed: u64) {
  var books = any_books(seed, bills: 2)
  hope_for(edit books, 300, on: 7, latest: 7, at_least: 300)
  days = model.balances(books, [], day(0))
  for week, cents in Draft(books).spare {
    end = if week == books.policy.weeks - 1 { days.size } else { 7 * week + 7 }
    expect Money.units(cents) == days[7 * week..end].min()
  }
}

test "a bill that's paid down to its discount is settled" {
  var draft = sample()
  draft.reschedule(0, [1200, 1200, 1200, 1200])
  expect draft.items[0].owed == [0, 0, 0, 0]
}

test "deliveries stop over the credit limit, or when a bill is too late" {
  var draft = sample()
  expect stopped_weeks(draft) == [0, 1, 2, 3]
  draft.reschedule(1, [20_001, 20_000, 1, 0])
  expect stopped_weeks(draft) == [0, 2]
}

test "weeks before a dip into the cushion are closed to optional payments" {
  var draft = sample()
  draft.reschedule(0, [60_000, 0, 0, 0])
  expect draft.short_week() is none
  draft.begin(:remainder)
  expect draft.first_open_week == 2
}

test "an attempt that overspends or doesn't help is undone, along with the attempts inside it" {
  var draft = sample()
  draft.begin(:remainder)
  before = draft
  expect not draft.attempt(trial => {
    expect trial.attempt(inner => inner.reschedule(1, [0, 0, 0, 0]))
    trial.reschedule(0, [0, 0, 0, 0])
  })

  expect not draft.attempt(_ => {})
  expect draft == before
}
