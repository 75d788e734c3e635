// Makes up books at random, for the tests.
import random { Rng }
import time
import ./books { Amount, Balance, Bill, Books, Obligation, Percent, Supplier }
import ./samples { books_of, day, hope_for, owe, payroll, receive }

pub type BillCount = Int where 0 <= it <= 9

// Makes up books with any terms and amounts, and this many receipts that may be doubtful.
pub fn any_books(
  seed: u64,
  bills: BillCount,
  doubts: Int = 0,
  has_promises: Bool = false,
) -> Books {
  var rng = random.new(seed)
  var books = random_books(edit rng, bills, step: 1, has_partial: true)
  add_doubts(edit books, edit rng, doubts)
  if has_promises { with_promises(books, edit rng) } else { books }
}

// Makes up books that are usually short of cash. Bills are multiples of `step` cents.
pub fn random_books(edit rng: Rng, bills: Int, step: Int, has_partial: Bool) -> Books {
  var suppliers = List<Supplier>()
  for at in 0..rng.between(1, 3) {
    suppliers.push(Supplier {
      name: "{at}",
      discount: Percent.units(100 * rng.below(4)),
      discount_days: rng.below(25),
      late_fee: Amount.units(1500 * rng.below(3)),
      monthly_interest: Percent.units(100 * rng.below(4)),
      credit_limit: if rng.chance(0.4) { Amount.units(rng.below(300_000)) } else { none },
      stop_after_days: if rng.chance(0.4) { rng.below(30) } else { none },
      stop_cost: Amount.units(2000 * rng.below(4)),
      is_essential: rng.chance(0.35),
      accepts_partial: has_partial and rng.chance(0.5),
    })
  }

  cash = Balance.units(rng.below(60_000 * bills + 1) - 10_000)
  cushion = Amount.units(rng.below(60_000))
  var books = books_of(suppliers, cash, cushion, rng.between(1, 4), wait_limit: rng.below(70))
  for _ in 0..bills {
    issued = rng.between(-40, 12)
    amount = Amount.units(step * rng.between(1, 150_000 / step))
    supplier = "{rng.below(suppliers.size)}"
    owe(edit books, supplier, amount, issued + rng.below(31), issued, rng.chance(0.1))
  }

  for _ in 0..rng.below(5) {
    receive(edit books, Amount.units(rng.below(150_000)), rng.below(35))
  }

  for at in 0..rng.below(3) {
    amount = Amount.units(rng.below(100_000))
    date = day(rng.below(40))
    books.add_obligation(Obligation { name: "Due {at}", date, amount, is_payroll: at == 0 })
  }

  books
}

// Makes up books in which every amount is a few `unit`s of cents, so that there are few ways to
// split the bills. The first supplier accepts partial payments.
pub fn coarse_books(edit rng: Rng, bills: Int, unit: Int) -> Books {
  rate = if unit == 1 { 2500 } else { 100 }  // A small percentage of a few cents would be nothing.
  var suppliers = List<Supplier>()
  for at in 0..rng.between(1, 3) {
    suppliers.push(Supplier {
      name: "{at}",
      discount: Percent.units(rate * rng.below(3)),
      discount_days: rng.below(25),
      late_fee: Amount.units(max(1, unit / 20) * rng.below(3)),
      monthly_interest: Percent.units(rate * rng.below(4)),
      credit_limit: if rng.chance(0.5) { Amount.units(unit * rng.below(7)) } else { none },
      stop_after_days: if rng.chance(0.3) { rng.below(30) } else { none },
      stop_cost: Amount.units(max(1, unit / 20) * rng.below(4)),
      is_essential: rng.chance(0.35),
      accepts_partial: at == 0 or rng.chance(0.5),
    })
  }

  cash = Balance.units(unit * rng.below(2 * bills + 1))
  cushion = Amount.units(unit * rng.below(3))
  var books = books_of(suppliers, cash, cushion, rng.between(1, 3), wait_limit: rng.below(50))
  for at in 0..bills {
    issued = rng.between(-30, 8)
    supplier = if at == 0 { 0 } else { rng.below(suppliers.size) }
    amount = Amount.units(unit * rng.between(1, 4))
    owe(edit books, "{supplier}", amount, issued + rng.below(31), issued, rng.chance(0.05))
  }

  for _ in 0..rng.below(3) {
    receive(edit books, Amount.units(unit * rng.below(4)), rng.below(16))
  }

  if rng.chance(0.5) {
    payroll(edit books, Amount.units(unit * rng.below(3)), rng.below(25))
  }

  books
}

// Makes up books with no cash, in which most discounts end some weeks before a bill has to be paid.
// Only essential suppliers ever stop delivering.
pub fn discount_books(edit rng: Rng, bills: Int, cushion: Amount, essential_share: F64) -> Books {
  var suppliers = List<Supplier>()
  for at in 0..rng.between(1, bills + 1) {
    is_essential = rng.chance(essential_share)
    suppliers.push(Supplier {
      name: "{at}",
      discount: Percent.units(100 * rng.below(4)),
      discount_days: rng.between(7, 15),
      late_fee: Amount.units(1500 * rng.below(3)),
      monthly_interest: Percent.units(100 * rng.below(3)),
      stop_after_days: if is_essential { rng.below(10) } else { none },
      stop_cost: Amount.units(2000 * rng.below(4)),
      is_essential,
      accepts_partial: rng.chance(0.4),
    })
  }

  var books = books_of(suppliers, 0, cushion, weeks: 5, wait_limit: rng.between(10, 15))
  for _ in 0..bills {
    issued = rng.between(-15, 7)
    amount = Amount.units(rng.between(100, 150_000))
    owe(edit books, "{rng.below(suppliers.size)}", amount, issued + rng.between(15, 25), issued)
  }

  books
}

// Adds receipts that mostly may come late or short. Amounts are multiples of `step` cents.
pub fn add_doubts(edit books: Books, edit rng: Rng, count: Int, step: Int = 1) {
  for _ in 0..count {
    steps = rng.below(150_000 / step)
    on = rng.below(23)
    latest: Int? = if rng.chance(0.7) { on + rng.below(18) } else { none }
    least: Amount? = if rng.chance(0.5) { Amount.units(step * rng.between(0, steps)) } else { none }
    hope_for(edit books, Amount.units(step * steps), on, latest, least)

    // The doubt matters most if something depends on the money.
    if rng.chance(0.5) {
      payroll(edit books, Amount.units(step * rng.between(0, steps)), on + rng.below(10))
    }
  }
}

// The same books, with about half of the bills promised. A few promises are for before the start,
// or after the end.
pub fn with_promises(books: Books, edit rng: Rng) -> Books {
  promising(books, books.bills.map(bill => {
    date = max(bill.issued, day(rng.between(-3, 7 * books.policy.weeks + 1)))
    if rng.chance(0.5) { some(date) } else { none }
  }))
}

// The same books, with each bill promised by its own one of these dates.
pub fn promising(books: Books, dates: [time.Date?]) -> Books {
  var bills = entered_bills(books)
  for at, date in dates { bills[at].promised = date }
  with_rows(books, books.suppliers, bills)
}

// The same books, with their suppliers and bills entered in a random order.
pub fn shuffled(books: Books, edit rng: Rng) -> Books {
  var suppliers = copy books.suppliers, bills = entered_bills(books)
  rng.shuffle(edit suppliers)
  rng.shuffle(edit bills)
  with_rows(books, suppliers, bills)
}

fn entered_bills(books: Books) -> List<Bill> {
  books.bills.map(bill => Bill {
    supplier: books.suppliers[bill.supplier].name,
    invoice: bill.invoice,
    issued: bill.issued,
    due: bill.due,
    amount: bill.amount,
    is_disputed: bill.is_disputed,
    promised: bill.promised,
  })
}

fn with_rows(books: Books, suppliers: [Supplier], bills: [Bill]) -> Books {
  var changed = Books(books.policy)
  for supplier in suppliers { changed.add_supplier(supplier) }
  for receipt in books.receipts { changed.add_receipt(receipt) }
  for due in books.obligations { changed.add_obligation(due) }
  for bill in bills { changed.add_bill(bill) }
  changed
}
