import ./books { Amount }
import ./samples { books_of, owe }

fn terms_of(amount: Amount, issued: Int, due: Int, is_disputed: Bool = false) -> Terms {
  mill = Supplier {
    name: "Mill",
    discount: 2,
    discount_days: 10,
    late_fee: 25,
    monthly_interest: 1.5,
    stop_after_days: 14,
  }

  var books = books_of([mill], wait_limit: 20)
  owe(edit books, "Mill", amount, due, issued, is_disputed)
  Terms(books, books.bills[0])
}

test "a bill loses its discount, then gets its fee, and then only gathers interest" {
  terms = terms_of(1000, issued: -3, due: 17)
  expect terms.price(0, 100_000) == Price {}
  expect terms.price(1, 100_000) == Price { lost_discount: 20 }
  expect terms.price(2, 100_000) == Price { late_fee: 25, interest: 2 }
  expect terms.price(3, 100_000) == Price { interest: 3.50 }
  expect terms.price(3, 40_000) == Price { interest: 1.40 }
}

test "paying on the due date isn't late, and a fee from before the plan isn't counted" {
  expect terms_of(1000, issued: -30, due: 7).price(0, 100_000) == Price {}
  expect terms_of(1000, issued: -30, due: 0).price(0, 100_000).late_fee == 25
  expect terms_of(1000, issued: -30, due: -1).price(0, 100_000).late_fee == 0
}

test "a discount is rounded down, and interest to the nearest cent" {
  terms = terms_of(10.99, issued: -10, due: -10)
  expect terms.price(0, 1099) == Price { lost_discount: 0.21, interest: 0.04 }
  expect terms_of(10.99, issued: -11, due: 0).discount_in(0) == 0
}

test "the last allowed day neither stops deliveries nor breaks the waiting limit" {
  expect not terms_of(1, issued: -30, due: -7).stops_deliveries(0)
  expect terms_of(1, issued: -30, due: -8).stops_deliveries(0)
  expect terms_of(1, issued: -30, due: -13).days_over_limit(0) == 0
  expect terms_of(1, issued: -30, due: -14).days_over_limit(0) == 1
}

test "a bill issued between payment days uses credit before it can be paid" {
  terms = terms_of(1, issued: 7, due: 30)
  expect not terms.uses_credit(0) and not terms.is_payable(0) and terms.is_payable(1)
  expect terms_of(1, issued: 6, due: 30).uses_credit(0)
}

test "a disputed bill uses credit, and has no other effect" {
  terms = terms_of(1000, issued: -90, due: -60, is_disputed: true)
  expect terms.uses_credit(0) and not terms.is_payable(0)
  expect not terms.stops_deliveries(0) and terms.days_over_limit(0) == 0
}

type Day = Int where -20 <= it <= 40

test "the price that's shown is within half a cent of the one that's compared" (
  amount: u32,
  due: Day,
) {
  terms = terms_of(Amount.units(amount), issued: due - 12, due)
  for week in 0..8 {
    shown = i128(terms.price(week, amount).total().units) * parts_per_cent
    expect (shown - terms.price_in_parts(week, amount)).abs() <= parts_per_cent / 2
  }
}
