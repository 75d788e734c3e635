import ./books { Books, Money, Supplier }
import ./ledger { Payment }
import ./model { Verdict, judge, lowest_balance, random_books }
import ./planner { choose }
import ./samples { books_of, day, owe, paid, receive }

test "two smaller bills are paid when together they avoid more than the best-looking one" {
  suppliers = [Supplier { name: "Gas", late_fee: 70 }, Supplier { name: "Ink", late_fee: 50 }]
  var books = books_of(suppliers, cash: 1000)
  owe(edit books, "Gas", 600, due: 0)
  owe(edit books, "Ink", 500, due: 0)
  owe(edit books, "Ink", 500, due: 0)
  expect paid(choose(books)) == ["B1 day 0: 500.00", "B2 day 0: 500.00"]
}

test "a credit limit is met by the bills that use least of the cushion" {
  mill = Supplier { name: "Mill", is_essential: true, credit_limit: 1000 }
  var books = books_of([mill], cash: 1000, cushion: 1000)
  owe(edit books, "Mill", 900, due: 1)
  owe(edit books, "Mill", 200, due: 2)
  owe(edit books, "Mill", 250, due: 3)
  expect paid(choose(books)) == ["B1 day 0: 200.00!", "B2 day 0: 250.00!"]
}

test "an essential bill is paid early if there's only cash for it with its discount" {
  mill = Supplier {
    name: "Mill",
    is_essential: true,
    stop_after_days: 0,
    discount: 2,
    discount_days: 10,
  }

  var books = books_of([mill], cash: 980, cushion: 100)
  owe(edit books, "Mill", 1000, due: 25, issued: 0)
  expect paid(choose(books)) == ["B0 day 7: 980.00!"]
}

test "several discounts are taken together if only that keeps an essential supplier delivering" {
  mill = Supplier {
    name: "Mill",
    is_essential: true,
    stop_after_days: 12,
    credit_limit: 2162.20,
    discount: 60,
    discount_days: 5,
  }

  var books = books_of([mill], cash: 2399.18, cushion: 353.45)
  owe(edit books, "Mill", 510, due: 13, issued: 4)
  owe(edit books, "Mill", 420, due: -10)
  owe(edit books, "Mill", 1320, due: -14)
  owe(edit books, "Mill", 1440, due: -4)
  owe(edit books, "Mill", 930, due: 9, issued: 5)
  receive(edit books, 1481.97, on: 21)
  expect choose(books).outcomes.all(outcome => outcome.deferred == 0)
}

// Tries every way to pay whole bills from `at` on, without taking cash below the floor.
fn best_possible(books: Books, floor: Money, payments: [Payment] = [], at: Size = 0) -> Verdict {
  bill = books.bills.get(at) else return judge(books, payments)
  supplier = books.suppliers[bill.supplier]
  var best = best_possible(books, floor, payments, at + 1)
  for week in 0..books.policy.weeks {
    date = day(7 * week)
    if bill.is_disputed or date < bill.issued { continue }
    is_early = date <= (bill.issued.plus_days(supplier.discount_days) else panic("that's a date"))
    discount =
      Money.units(if is_early { bill.amount.units * supplier.discount.units / 10_000 } else { 0 })
    more = payments + [Payment { bill: at, date, amount: bill.amount - discount, discount }]
    if more.all(payment => lowest_balance(books, more, payment.date) >= floor) {
      found = best_possible(books, floor, more, at + 1)
      if found < best { best = found }
    }
  }

  best
}

fn essential_stops(verdict: Verdict) -> (Int, Int) {
  (verdict.essential_stop_cost, verdict.essential_stops)
}

// The search doesn't promise the best plan, so this has a fixed set of books. Bills are multiples
// of 30.00, so that no interest is rounded.
test "on small books, trying every plan finds none that's better" {
  set_time_limit(120s)
  number = each(0..500)
  var rng = random.new(u64(number))
  books = random_books(edit rng, bills: 3 + number % 4, step: 3000, has_partial: false)
  payments = choose(books).payments
  chosen = judge(books, payments)
  expect essential_stops(chosen) == essential_stops(best_possible(books, floor: 0))

  // Unless the cushion would keep an essential supplier delivering, it's left alone.
  above_cushion = best_possible(books, floor: books.policy.cushion)
  if essential_stops(above_cushion) == essential_stops(chosen) {
    expect chosen == above_cushion and payments.all(payment => payment.is_optional)
  }
}
