import ./books { Amount, Books, Money, Supplier }
import ./drawn { add_doubts, coarse_books, discount_books, random_books, with_promises }
import ./ledger { Payment }
import ./model { Verdict, balances, judge, least_safe_cash }
import ./planner { choose }
import ./samples { books_of, day, owe, paid, payroll, receive }

test "two smaller bills are paid when together they avoid more than the best-looking one" {
  suppliers = [Supplier { name: "Gas", late_fee: 70 }, Supplier { name: "Ink", late_fee: 50 }]
  var books = books_of(suppliers, cash: 1000)
  owe(edit books, "Gas", 600, due: 0)
  owe(edit books, "Ink", 500, due: 0)
  owe(edit books, "Ink", 500, due: 0)
  expect paid(choose(books)) == ["B1 day 0: 500.00", "B2 day 0: 500.00"]
}

test "cash that can't settle any bill still goes where it avoids most interest" {
  mill = Supplier { name: "Mill", late_fee: 15, monthly_interest: 1, accepts_partial: true }
  var books = books_of([mill], cash: 300, weeks: 2)
  owe(edit books, "Mill", 900, due: 8)
  owe(edit books, "Mill", 1200, due: 4)
  expect paid(choose(books)) == ["B1 day 0: 300.00"]
}

test "a credit limit is met by the bills that use least of the cushion" {
  mill = Supplier { name: "Mill", is_essential: true, credit_limit: 1000 }
  var books = books_of([mill], cash: 1000, cushion: 1000)
  owe(edit books, "Mill", 900, due: 1)
  owe(edit books, "Mill", 200, due: 2)
  owe(edit books, "Mill", 250, due: 3)
  expect paid(choose(books)) == ["B1 day 0: 200.00!", "B2 day 0: 250.00!"]
}

test "an essential bill is paid early if there's only cash for it with its discount" {
  mill = Supplier {
    name: "Mill",
    is_essential: true,
    stop_after_days: 0,
    discount: 2,
    discount_days: 10,
  }

  var books = books_of([mill], cash: 980, cushion: 100)
  owe(edit books, "Mill", 1000, due: 25, issued: 0)
  expect paid(choose(books)) == ["B0 day 7: 980.00!"]
}

test "several discounts are taken together if only that keeps an essential supplier delivering" {
  mill = Supplier {
    name: "Mill",
    is_essential: true,
    stop_after_days: 12,
    credit_limit: 2162.20,
    discount: 60,
    discount_days: 5,
  }

  var books = books_of([mill], cash: 2399.18, cushion: 353.45)
  owe(edit books, "Mill", 510, due: 13, issued: 4)
  owe(edit books, "Mill", 420, due: -10)
  owe(edit books, "Mill", 1320, due: -14)
  owe(edit books, "Mill", 1440, due: -4)
  owe(edit books, "Mill", 930, due: 9, issued: 5)
  receive(edit books, 1481.97, on: 21)
  expect choose(books).outcomes.all(outcome => outcome.deferred == 0)
}

// Lists every way to pay what's owed on a bill, from this week on. A partial payment is a multiple
// of `unit` cents.
fn schedules(books: Books, at: Size, unit: Int, owed: Money, week: Int = 0) -> List<List<Payment>> {
  bill = books.bills[at]
  if week == books.policy.weeks or bill.is_disputed { return [[]] }
  var found = schedules(books, at, unit, owed, week + 1)
  date = day(7 * week)
  if date < bill.issued { return found }

  supplier = books.suppliers[bill.supplier]
  is_early = date <= (bill.issued.plus_days(supplier.discount_days) else panic("that's a date"))
  discount =
    Money.units(if is_early { bill.amount.units * supplier.discount.units / 10_000 } else { 0 })
  found.push([Payment { bill: at, date, amount: owed - discount, discount }])
  if not supplier.accepts_partial { return found }

  for cents in unit..(owed - discount).units by unit {
    payment = Payment { bill: at, date, amount: Money.units(cents) }
    for rest in schedules(books, at, unit, owed - payment.amount, week + 1) {
      found.push([payment] + rest)
    }
  }

  found
}

// Tries every way to pay the bills from `at` on, without taking safe cash below the floor.
fn lowest_score<Score: Ordered + Copy + Owned>(
  books: Books,
  floor: Money,
  unit: Int,
  score: fn([Payment]) -> Score,
  payments: [Payment] = [],
  at: Size = 0,
) -> Score {
  bill = books.bills.get(at) else return score(payments)
  var scores = List<Score>()
  for schedule in schedules(books, at, unit, bill.amount) {
    more = payments + schedule
    first = more.min_by(payment => payment.date)
    if first is some(payment) and least_safe_cash(books, more, payment.date) < floor { continue }
    scores.push(lowest_score(books, floor, unit, score, more, at + 1))
  }

  scores.min() else panic("a bill can always be left unpaid")
}

fn best_possible(books: Books, floor: Money, unit: Int) -> Verdict {
  lowest_score(books, floor, unit, payments => judge(books, payments))
}

fn essential_stops(verdict: Verdict) -> (Int, Int) {
  (verdict.essential_stop_cost, verdict.essential_stops)
}

// Compares the chosen plan with the best one whose partial payments are multiples of `unit` cents.
fn expect_best(books: Books, unit: Int, may_do_better: Bool = false) {
  payments = choose(books).payments
  chosen = judge(books, payments)
  stops = essential_stops(chosen)
  least_stops = essential_stops(best_possible(books, floor: 0, unit))
  expect stops == least_stops or (may_do_better and stops < least_stops)

  // Unless the cushion would keep an essential supplier delivering, it's left alone.
  above_cushion = best_possible(books, floor: books.policy.cushion, unit)
  if essential_stops(above_cushion) == stops {
    expect chosen == above_cushion or (may_do_better and chosen < above_cushion)
    expect payments.all(payment => payment.is_optional)
  }
}

// The search doesn't promise the best plan, so this has a fixed set of books. Bills are multiples
// of 30.00, so that no interest is rounded.
test "on small books, trying every plan finds none that's better" {
  set_time_limit(120s)
  number = each(0..500)
  var rng = random.new(u64(number))
  var books = random_books(edit rng, bills: 3 + number % 4, step: 3000, has_partial: false)
  add_doubts(edit books, edit rng, each(0, 3))
  expect_best(books, unit: 3000)
}

// Bills of a few cents can be split in so few ways that this tries them all.
test "with partial payments, trying every plan to the cent finds none that's better" {
  set_time_limit(120s)
  number = each(0..500)
  var rng = random.new(u64(number))
  books = coarse_books(edit rng, bills: 2 + number % 3, unit: 1)
  expect_best(books, unit: 1)
}

// The planner may split a bill more finely than this does, so it may do better.
test "with partial payments, no plan in round amounts is better" {
  set_time_limit(120s)
  number = each(0..500)
  var rng = random.new(u64(number))
  books = coarse_books(edit rng, bills: 2 + number % 3, unit: 30_000)
  expect_best(books, unit: 30_000, may_do_better: true)
}

test "with promises, trying every plan finds none that's better" {
  set_time_limit(120s)
  number = each(0..500)
  var rng = random.new(u64(number))
  (unpromised, unit) = if each(true, false) {
    (random_books(edit rng, bills: 3 + number % 4, step: 3000, has_partial: false), 3000)
  } else {
    (coarse_books(edit rng, bills: 2 + number % 3, unit: 1), 1)
  }

  books = with_promises(unpromised, edit rng)
  expect_best(books, unit)
}

// How far each week's lowest balance is below the cushion, added up over the weeks.
fn cushion_used(books: Books, payments: [Payment]) -> Money {
  days = balances(books, payments, day(0))
  var used: Money = 0
  for week in 0..books.policy.weeks {
    end = if week == books.policy.weeks - 1 { days.size } else { 7 * week + 7 }
    lowest = days[7 * week..end].min() else panic("a week has days")
    if lowest < books.policy.cushion { used += books.policy.cushion - lowest }
  }

  used
}

fn stops_and_cushion(books: Books, payments: [Payment]) -> ((Int, Int), Money) {
  (essential_stops(judge(books, payments)), cushion_used(books, payments))
}

test "on small books, no plan of whole bills keeps the deliveries with less of the cushion" {
  set_time_limit(120s)
  number = each(0..300)
  var rng = random.new(u64(number))
  var books = discount_books(edit rng, bills: 2 + number % 2, cushion: 2000, essential_share: 0.9)
  receive(edit books, Amount.units(rng.between(100_000, 450_000)), on: 0)
  receive(edit books, Amount.units(rng.below(100_000)), on: rng.below(35))
  payroll(edit books, Amount.units(rng.below(150_000)), on: rng.below(40))
  expect stops_and_cushion(books, choose(books).payments)
    <= lowest_score(books, 0, unit: 150_000, score: payments => stops_and_cushion(books, payments))
}

// This relies on the limit that every test has on its steps, which set_time_limit would lift.
test "ten years of a supplier who can never be paid enough don't take long to plan" {
  mill = Supplier { name: "Mill", is_essential: each(true, false) }
  supplier = each(Supplier { ..mill, stop_after_days: 10 }, Supplier { ..mill, credit_limit: 0 })
  var books = books_of([supplier], cash: 100, weeks: 520)
  for _ in 0..2 { owe(edit books, "Mill", 100, due: -30) }
  expect choose(books).payments.size == 1
}
