// Holds the planner to its priorities on books that are too large to try every plan for. Each is
// built around a plan that's plainly right. The planner searches, so the sets of books are fixed.
import random { Rng }
import ./books { Amount, Books, Percent, Supplier }
import ./drawn { shuffled }
import ./model { Verdict, is_stopped, judge }
import ./planner { choose }
import ./samples { books_of, owe, receive }

// Amounts in cents, each within a fifth of this many dollars.
fn about(edit rng: Rng, count: Int, dollars: Int) -> List<Int> {
  List.filled_by(count, _ => rng.between(80 * dollars, 120 * dollars))
}

// Books that start with just their cushion.
fn with_cushion(suppliers: [Supplier], weeks: Int) -> Books {
  books_of(suppliers, cash: 6000, cushion: 6000, weeks, wait_limit: 60)
}

test "a supplier delivers, with the cushion whole, if spare cash would meet its credit limit" {
  set_time_limit(120s)
  var rng = random.new(u64(each(0..40)))
  large = about(edit rng, rng.between(3, 10), 5000)
  small = about(edit rng, rng.between(10, 20), 100)
  over_limit = large[..rng.below(2)].sum() + small[rng.below(4)..].sum()
  mill = Supplier {
    name: "Mill",
    credit_limit: Amount.units(large.sum() + small.sum() - over_limit),
    stop_cost: 1000,
    is_essential: rng.chance(0.8),
  }

  var books = with_cushion([mill], weeks: 3)
  for cents in large + small {
    owe(edit books, "Mill", Amount.units(cents), rng.between(50, 90))
  }

  receive(edit books, Amount.units(over_limit + rng.between(1000, 200_000)), on: 0)
  entered = shuffled(books, edit rng)
  payments = choose(entered).payments
  expect [0, 1, 2].all(week => not is_stopped(entered, payments, 0, week))
  expect payments.all(payment => payment.is_optional)
}

test "one large bill meets a credit limit for several weeks, if small ones first would cost more" {
  set_time_limit(120s)
  var rng = random.new(u64(each(0..10)))
  large = about(edit rng, 10, 5000)
  small = about(edit rng, 40, 60)
  limit = Amount.units(large.sum())
  var books = with_cushion([Supplier { name: "Mill", credit_limit: limit, is_essential: true }], 3)
  for cents in large + small { owe(edit books, "Mill", Amount.units(cents), due: 90) }
  owe(edit books, "Mill", Amount.units(large[0] - small.sum()), 90, issued: 15)
  receive(edit books, Amount.units(large[0] + 1000), on: 0)
  entered = shuffled(books, edit rng)
  payments = choose(entered).payments
  expect judge(entered, payments).essential_stops == 0
  expect payments.all(payment => payment.is_optional)
}

// Tries every choice of whom to pay in full. Each supplier is what it's owed and its stop cost.
fn least_stop_cost(suppliers: [(Int, Int)], cash: Int) -> Int {
  (owed, stop_cost) = suppliers.first() else return 0
  if_stopped = stop_cost + least_stop_cost(suppliers[1..], cash)
  if owed > cash { return if_stopped }
  min(if_stopped, least_stop_cost(suppliers[1..], cash - owed))
}

test "if essential suppliers can't all be paid, no other choice of them has cheaper stops" {
  set_time_limit(120s)
  number = each(0..80)
  weeks = if number < 70 { 3 } else { 520 }
  var rng = random.new(u64(number))
  var books = books_of([], weeks: weeks), debts = List<(Int, Int)>()
  for at in 0..rng.between(3, 6) {
    count = if rng.chance(0.5) { 1 } else { rng.between(6, 12) }
    bills = about(edit rng, count, rng.between(2000, 7000) / count)
    stop_cost = rng.between(80_000, 110_000)
    supplier = Supplier { name: "{at}", stop_cost: Amount.units(stop_cost), is_essential: true }
    books.add_supplier(
      if rng.chance(0.7) {
        Supplier { ..supplier, stop_after_days: 0 }
      } else {
        Supplier { ..supplier, credit_limit: 0 }
      }
    )

    for cents in bills { owe(edit books, "{at}", Amount.units(cents), due: -8) }
    debts.push((bills.sum(), stop_cost))
  }

  cash = debts.sum(each => each.0) * rng.between(40, 70) / 100
  receive(edit books, Amount.units(cash), on: 0)
  entered = shuffled(books, edit rng)
  expect judge(entered, choose(entered).payments).essential_stop_cost
    == weeks * least_stop_cost(debts, cash)
}

// Adds a bill that's promised in this week, or else that would pass the waiting limit in it.
fn owe_by(edit books: Books, supplier: Str, cents: Int, week: Int, is_promised: Bool) {
  if is_promised {
    owe(edit books, supplier, Amount.units(cents), due: 900, promised: 7 * week + 3)
  } else {
    owe(edit books, supplier, Amount.units(cents), due: 7 * week + 3 - books.policy.wait_limit)
  }
}

fn protects_all(books: Books) -> Bool {
  payments = choose(books).payments
  Verdict { ..judge(books, payments), cost: 0 } == Verdict {}
    and payments.all(payment => payment.is_optional)
}

test "however long the plan, no discount takes the cash for a promise or the waiting limit" {
  set_time_limit(120s)
  var rng = random.new(u64(each(0..16)))
  mill = Supplier {
    name: "Mill",
    discount: Percent.units(100 * rng.between(3, 20)),
    discount_days: 10,
    stop_after_days: 0,
    is_essential: rng.chance(0.8),
  }

  var books = with_cushion([mill, Supplier { name: "Oven" }], weeks: rng.between(10, 60))
  week = rng.below(3)
  bills = about(edit rng, rng.between(30, 50), 100)
  for cents in bills {
    owe(edit books, "Mill", Amount.units(cents), 7 * week + 7, issued: -7)
  }

  // There may be cash for everyone only if a few of the discounts are taken.
  oven = bills.sum() * rng.between(80, 110) / 100
  few = bills[..rng.below(2) * 8]
  owe_by(edit books, "Oven", oven, week, is_promised: rng.chance(0.5))
  receive(edit books, Amount.units(oven + 2 * few.sum()), on: 0)
  discounts = few.sum(cents => cents * mill.discount.units / 10_000)
  receive(edit books, Amount.units(bills.sum() - 2 * few.sum() - discounts), on: 7 * week + 7)
  expect protects_all(shuffled(books, edit rng))
}

test "a credit limit is met by the bills that have deadlines, if there's cash for just those" {
  set_time_limit(120s)
  var rng = random.new(u64(each(0..40)))
  small = about(edit rng, rng.between(20, 40), 100)
  count = rng.between(1, 2)
  large = about(edit rng, count, small.sum() / (100 * count))
  (urgent, others) = if rng.chance(0.7) { (large, small) } else { (small, large) }
  mill = Supplier {
    name: "Mill",
    credit_limit: Amount.units(max(urgent.sum(), others.sum())),
    is_essential: true,
  }

  // Gas would take any cash that's left over, to avoid its fees.
  var books = with_cushion([mill, Supplier { name: "Gas", late_fee: 50 }], weeks: 3)
  for cents in about(edit rng, 5, 300) { owe(edit books, "Gas", Amount.units(cents), due: 2) }
  for cents in others { owe(edit books, "Mill", Amount.units(cents), due: 90) }
  is_promised = rng.chance(0.6)
  for cents in urgent {
    owe_by(edit books, "Mill", cents, week: rng.below(2), is_promised)
  }

  receive(edit books, Amount.units(urgent.sum() * rng.between(100, 130) / 100), on: 0)
  expect protects_all(shuffled(books, edit rng))
}

test "promised bills are the ones that are paid from the cushion, if others would use as much" {
  (large, small) = each((some(3), none), (none, some(3)))
  var books = with_cushion([Supplier { name: "Mill", credit_limit: 18_000, is_essential: true }], 2)
  for _ in 0..5 { owe(edit books, "Mill", 3000, due: 20) }
  owe(edit books, "Mill", 3000, due: 30, promised: large)
  for _ in 0..30 { owe(edit books, "Mill", 100, due: 30, promised: small) }
  expect judge(books, choose(books).payments) == Verdict {}
}
