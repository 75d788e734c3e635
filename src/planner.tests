import ./books { Amount, Money, Supplier }
import ./samples { books_of, hope_for, owe, paid, payroll, receive }

fn mill() -> Supplier {
  Supplier { name: "Mill", is_essential: true, stop_after_days: 14 }
}

test "an essential supplier is paid just before it would stop, from the cushion if need be" {
  var books = books_of([mill()], cash: 1000, cushion: 500)
  owe(edit books, "Mill", 800, due: -5)
  owe(edit books, "Mill", 100, due: 20)
  expect paid(choose(books)) == ["B0 day 7: 800.00!"]
}

test "payroll comes before an essential supplier, even when it's after the last payment day" {
  var books = books_of([mill()], cash: 1000)
  owe(edit books, "Mill", 800, due: -30)
  payroll(edit books, 200.01, on: 45)
  expect paid(choose(books)).is_empty()
  receive(edit books, 0.01, on: 45)
  expect paid(choose(books)) == ["B0 day 0: 800.00"]
}

test "nothing is paid until a payroll that's short has passed" {
  var books = books_of([mill()], cash: 1000)
  owe(edit books, "Mill", 100, due: -30)
  payroll(edit books, 1200, on: 8)
  receive(edit books, 900, on: 10)
  expect paid(choose(books)) == ["B0 day 14: 100.00"]
}

test "even an essential supplier waits until a receipt that payroll needs can be seen to have come" {
  (on, latest, expected) = each((7, 9, 0), (6, 10, 7), (7, 10, 14), (7, 2_000_000, 14))
  var books = books_of([mill()], cash: 1000)
  owe(edit books, "Mill", 100, due: -30)
  hope_for(edit books, 900, on, latest)
  payroll(edit books, 1000, on: 9)
  expect paid(choose(books)) == ["B0 day {expected}: 100.00"]
}

test "a payment is from the cushion if safe cash is below it, whatever is expected" {
  (at_least, mark) = each((Money(100), ""), (Money(99.99), "!"))
  var books = books_of([mill()], cash: 500, cushion: 500)
  owe(edit books, "Mill", 100, due: -30)
  hope_for(edit books, 900, on: 0, at_least: Amount(at_least))
  expect paid(choose(books)) == ["B0 day 0: 100.00{mark}"]
}

test "the cushion isn't put at risk for a discount, if deliveries can be kept without it" {
  var books =
    books_of([Supplier { ..mill(), discount: 2, discount_days: 10 }], cash: 2000, cushion: 500)
  owe(edit books, "Mill", 1000, due: 0, issued: -8)
  hope_for(edit books, 3000, on: 4, at_least: 0)
  payroll(edit books, 1000, on: 25)
  expect paid(choose(books)) == ["B0 day 7: 1000.00"]
}

test "a credit limit is met to the cent if partial payments are accepted, or else by whole bills" {
  accepts_partial = each(true, false)
  supplier = Supplier { ..mill(), credit_limit: 1000, accepts_partial }
  var books = books_of([supplier], cash: 900, cushion: 900)
  owe(edit books, "Mill", 50, due: 30)
  owe(edit books, "Mill", 700, due: 31)
  owe(edit books, "Mill", 200, due: 32, is_disputed: true)
  owe(edit books, "Mill", 300, due: 50, issued: 10)
  expect paid(choose(books))
    == if accepts_partial {
      ["B0 day 7: 50.00!", "B1 day 7: 200.00!"]
    } else {
      ["B1 day 7: 700.00!"]
    }
}

test "the cushion isn't spent on a supplier who would stop anyway" {
  var books = books_of([Supplier { ..mill(), credit_limit: 100 }], cash: 900, cushion: 900)
  owe(edit books, "Mill", 200, due: 0, is_disputed: true)
  owe(edit books, "Mill", 300, due: -30)
  expect paid(choose(books)).is_empty()
}

test "an essential bill takes its discount if that leaves more of the cushion" {
  supplier = Supplier { ..mill(), discount: 2, discount_days: 10 }
  var books = books_of([supplier], cash: 10_000, cushion: 2000)
  owe(edit books, "Mill", 1000, due: 0, issued: -8)
  payroll(edit books, 7500, on: 25)
  expect paid(choose(books)) == ["B0 day 0: 980.00!"]
}

test "a payment from the cushion is given up once a later one does its job" {
  supplier = Supplier { ..mill(), credit_limit: 1000, discount: 10, discount_days: 3 }
  var books = books_of([supplier], cash: 500, cushion: 200)
  owe(edit books, "Mill", 500, due: 60, issued: 0)
  owe(edit books, "Mill", 400, due: 14)
  owe(edit books, "Mill", 500, due: 60, issued: 14)
  receive(edit books, 1000, on: 7)

  // The search wouldn't leave such a draft on books this small, so it's made by hand.
  var draft = Draft(books)
  moves.pay_down(edit draft, 0, week: 0)
  draft.begin(:remainder)
  expect paid(Ledger(books, draft.payments())) == ["B0 day 0: 450.00!"]
  remainder.polish(edit draft)
  expect Ledger(books, draft.payments()) fails :not_needed
  spare_cushion(edit draft, books)
  expect paid(Ledger(books, draft.payments())) == ["B1 day 14: 400.00", "B2 day 14: 450.00"]
}

test "a bill that's kept for its discount gets nothing sooner just because it's late" {
  supplier = Supplier { ..mill(), discount: 10, discount_days: 30, accepts_partial: true }
  var books = books_of([supplier], cash: 900, cushion: 900)
  owe(edit books, "Mill", 1000, due: 0, issued: -20)
  var draft = Draft(books)
  draft.reschedule(0, [40_000, 0, 0, 0])
  moves.trim(edit draft, 0)
  expect paid(Ledger(books, draft.payments())) == ["B0 day 7: 900.00!"]
}

// These books were drawn at random. Their plan used to take 600.00 from the cushion on day 0.
test "a partial payment from the cushion waits for the one that takes the discount" {
  essential = Supplier { name: "", is_essential: true, late_fee: 15, monthly_interest: 2 }
  suppliers = [
    Supplier { ..essential, name: "0", credit_limit: 1000, stop_cost: 40 },
    Supplier {
      name: "1",
      discount: 50,
      discount_days: 22,
      monthly_interest: 3,
      credit_limit: 2300,
      stop_after_days: 23,
      stop_cost: 20,
      is_essential: true,
      accepts_partial: true,
    },
    Supplier { ..essential, name: "2", credit_limit: 4900, stop_after_days: 9 },
    Supplier {
      ..essential,
      name: "3",
      discount: 2,
      discount_days: 8,
      monthly_interest: 3,
      stop_after_days: 12,
    },
  ]

  var books = books_of(suppliers, cash: 3800, cushion: 2800, weeks: 6, wait_limit: 37)
  owe(edit books, "1", 600, due: 40, issued: 34)
  owe(edit books, "0", 1400, due: 44, issued: 38)
  owe(edit books, "1", 1500, due: 8, issued: -18)
  owe(edit books, "0", 1500, due: -4, issued: -13)
  owe(edit books, "2", 1200, due: 15, issued: 1)
  owe(edit books, "0", 1400, due: -12, issued: -18)
  owe(edit books, "1", 200, due: 30, issued: 30)
  owe(edit books, "2", 900, due: -15, issued: -21)
  owe(edit books, "2", 900, due: 16, issued: 12, is_disputed: true)
  owe(edit books, "2", 700, due: 39, issued: 26)
  owe(edit books, "1", 1400, due: 38, issued: 33)
  owe(edit books, "0", 1300, due: 2, issued: -24)
  owe(edit books, "3", 700, due: 12, issued: -14)
  owe(edit books, "1", 1400, due: 3, issued: -7)
  payroll(edit books, 300, on: 9)
  expect paid(choose(books)).filter(line => line.starts_with("B13 ")) == ["B13 day 14: 700.00!"]
}

test "essential suppliers all deliver if there's only cash for that with their discounts" {
  suppliers =
    ["Mill", "Gas"].map(name => Supplier { ..mill(), name, discount: 2, discount_days: 10 })
  var books = books_of(suppliers, cash: 1970, cushion: 500)
  for supplier in suppliers { owe(edit books, supplier.name, 1000, due: 0, issued: -8) }
  expect paid(choose(books)) == ["B0 day 0: 980.00!", "B1 day 0: 980.00!"]
}

test "of two essential suppliers, the one whose stop costs more is paid" {
  suppliers = [
    Supplier { ..mill(), stop_cost: 10 },
    Supplier { ..mill(), name: "Gas", stop_cost: 90 },
  ]
  var books = books_of(suppliers, cash: 500)
  owe(edit books, "Mill", 500, due: -30)
  owe(edit books, "Gas", 500, due: -5)
  expect paid(choose(books)) == ["B1 day 0: 500.00"]
}

test "with cash to spare, a bill is paid on the last day for its discount, or else for its due date" {
  dairy = Supplier { name: "Dairy", discount: 2, discount_days: 10 }
  var books = books_of([dairy, Supplier { name: "Gas" }], cash: 9000)
  owe(edit books, "Dairy", 1000, due: 27, issued: -3)
  owe(edit books, "Gas", 100, due: 20)
  owe(edit books, "Gas", 100, due: -1)
  owe(edit books, "Gas", 100, due: 28)
  owe(edit books, "Gas", 100, due: 0, is_disputed: true)
  expect paid(choose(books)) == ["B2 day 0: 100.00", "B0 day 7: 980.00", "B1 day 14: 100.00"]
}

test "an optional payment leaves the cushion whole on the day of a later payroll" {
  var books = books_of([Supplier { name: "Gas", accepts_partial: true }], cash: 1000, cushion: 100)
  owe(edit books, "Gas", 1000, due: 0)
  payroll(edit books, 600, on: 12)
  receive(edit books, 250, on: 13)
  expect paid(choose(books)) == ["B0 day 0: 300.00", "B0 day 14: 250.00"]
}

test "an optional payment doesn't push a later essential one into the cushion" {
  var books = books_of([mill(), Supplier { name: "Gas", late_fee: 90 }], cash: 1000, cushion: 200)
  owe(edit books, "Mill", 750, due: 10)
  owe(edit books, "Gas", 100, due: 0)
  expect paid(choose(books)) == ["B0 day 7: 750.00"]
}

test "cash goes to a fee, a discount, interest or a stop, whichever costs most" {
  dearest = each(0..4)
  suppliers = [
    Supplier { name: "0", late_fee: if dearest == 0 { 50 } else { 10 } },
    Supplier { name: "1", discount: if dearest == 1 { 5 } else { 1 }, discount_days: 30 },
    Supplier { name: "2", monthly_interest: if dearest == 2 { 5 } else { 1 } },
    Supplier { name: "3", stop_after_days: 0, stop_cost: if dearest == 3 { 12 } else { 3 } },
  ]

  var books = books_of(suppliers, cash: 1000)
  for supplier in suppliers { owe(edit books, supplier.name, 1000, due: 0, issued: -30) }
  expect choose(books).payments.map(payment => payment.bill) == [dearest]
}

test "a supplier who charges nothing is still paid within the limit, ahead of one who does" {
  suppliers = [Supplier { name: "Kind" }, Supplier { name: "Gas", late_fee: 90 }]
  var books = books_of(suppliers, cash: 500, wait_limit: 30)
  owe(edit books, "Kind", 500, due: -20)
  owe(edit books, "Gas", 500, due: 5)
  expect paid(choose(books)) == ["B0 day 0: 500.00"]

  // Once there will be cash in time for the first bill, the second can avoid its fee.
  receive(edit books, 500, on: 7)
  expect paid(choose(books)) == ["B1 day 0: 500.00", "B0 day 7: 500.00"]
}

test "nobody waits beyond the limit if there's only cash for that with the discounts" {
  kind = Supplier { name: "Kind", discount: 2, discount_days: 10 }
  var books = books_of([kind, Supplier { name: "Gas", late_fee: 90 }], cash: 11_760, wait_limit: 14)
  for _ in 0..12 { owe(edit books, "Kind", 1000, due: 7, issued: -8) }
  for _ in 0..9 { owe(edit books, "Gas", 80, due: 20) }
  expect choose(books).outcomes[..12].all(outcome => outcome.deferred == 0)
}

test "if the limit can't be met, the longest wait ends first, and the cushion is kept" {
  suppliers = [Supplier { name: "Kind" }, Supplier { name: "Gas", monthly_interest: 5 }]
  var books = books_of(suppliers, cash: 1000, cushion: 500, wait_limit: 10)
  owe(edit books, "Gas", 500, due: -20)
  owe(edit books, "Kind", 500, due: -21)
  expect paid(choose(books)) == ["B1 day 0: 500.00"]
}

test "a promised bill is paid on the last payment day in time, or else on the first that it can be" {
  (issued, promised, expected) =
    each((-9, 6, 0), (-9, 7, 7), (-9, 27, 21), (-9, -1, 0), (8, 13, 14))
  var books = books_of([Supplier { name: "Gas", accepts_partial: each(true, false) }], cash: 900)
  owe(edit books, "Gas", 100, due: 60, issued, promised: promised)
  expect paid(choose(books)) == ["B0 day {expected}: 100.00"]
}

test "a promised bill is paid sooner for its discount or its due date, and takes what it earns" {
  var books = books_of([Supplier { name: "Dairy", discount: 2, discount_days: 20 }], cash: 900)
  owe(edit books, "Dairy", 100, due: 60, issued: -10, promised: 21)
  owe(edit books, "Dairy", 100, due: 14, promised: 21)
  owe(edit books, "Dairy", 100, due: 60, issued: 0, promised: 3)
  expect paid(choose(books)) == ["B2 day 0: 98.00", "B0 day 7: 98.00", "B1 day 14: 100.00"]
}

test "a promise comes ahead of the waiting limit and any cost, but after essential deliveries" {
  suppliers = [mill(), Supplier { name: "Gas", late_fee: 9000 }, Supplier { name: "Ink" }]
  var books = books_of(suppliers, cash: 500, wait_limit: 10)
  owe(edit books, "Gas", 500, due: -40)
  owe(edit books, "Gas", 500, due: 0)
  owe(edit books, "Ink", 500, due: 60, promised: 14)
  expect paid(choose(books)) == ["B2 day 14: 500.00"]
  owe(edit books, "Mill", 500, due: 10)
  expect paid(choose(books)) == ["B3 day 7: 500.00"]
}

test "a promised bill waits sooner than take the cushion or payroll, and isn't paid if disputed" {
  (cushion, wages) = each((Amount(400.01), Amount(0)), (Amount(0), Amount(400.01)))
  var books = books_of([Supplier { name: "Gas", is_essential: each(true, false) }], 500, cushion)
  owe(edit books, "Gas", 100, due: 60, promised: 0)
  owe(edit books, "Gas", 1, due: 0, is_disputed: true, promised: 0)
  payroll(edit books, wages, on: 10)
  receive(edit books, 50, on: 12)
  expect paid(choose(books)) == ["B0 day 14: 100.00"]
}

test "if there isn't cash for every promise, as few as possible are broken" {
  var books = books_of([Supplier { name: "Gas", accepts_partial: each(true, false) }], cash: 500)
  owe(edit books, "Gas", 500, due: 60, promised: -30)
  owe(edit books, "Gas", 500, due: 60, promised: 0)
  owe(edit books, "Gas", 250, due: 60, promised: 7)
  owe(edit books, "Gas", 250, due: 60, promised: 14)
  expect paid(choose(books)) == ["B2 day 7: 250.00", "B3 day 14: 250.00"]
}

test "a promise that can't be kept is paid in part, and then as soon as there's cash" {
  suppliers = [Supplier { name: "Gas", accepts_partial: true }, Supplier { name: "Ink" }]
  var books = books_of(suppliers, cash: 300, wait_limit: 10)
  owe(edit books, "Gas", 500, due: 60, promised: 7)
  owe(edit books, "Ink", 200, due: -40)
  receive(edit books, 200, on: 20)
  expect paid(choose(books)) == ["B0 day 7: 300.00", "B0 day 21: 200.00"]
}

test "of two bills that would meet a credit limit from the cushion, the promised one is paid" {
  supplier = Supplier { ..mill(), credit_limit: 500, accepts_partial: each(true, false) }
  var books = books_of([supplier], cash: 900, cushion: 900)
  owe(edit books, "Mill", 500, due: 30)
  owe(edit books, "Mill", 500, due: 60, promised: 10)
  expect paid(choose(books)) == ["B1 day 0: 500.00!"]
}
