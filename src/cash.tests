import ./samples { books_of, day, hope_for, payroll, receive }

test "the lowest balance looks past a good week to the payroll after it" {
  var books = books_of([], cash: 100)
  payroll(edit books, 900, on: 60)
  receive(edit books, 1000, on: 3)
  forecast = Forecast(books, [Movement { date: day(7), amount: -150 }])
  expect forecast.balance_on(day(7)) == 950
  expect forecast.lowest_from(day(0)) == Low { date: day(60), balance: 50 }
  expect forecast.lowest_from(day(61)) == Low { date: day(61), balance: 50 }
}

test "a receipt covers a payroll on the same day, but not the day before" {
  var books = books_of([], cash: 100)
  payroll(edit books, 500, on: 5)
  receive(edit books, 500, on: 5)
  expect Forecast(books, []).lowest_from(day(0)) == Low { date: day(0), balance: 100 }
  payroll(edit books, 300, on: 4)
  expect Forecast(books, []).lowest_from(day(0)) == Low { date: day(4), balance: -200 }
}

test "a doubtful receipt is taken at its worst until the day after its date" {
  var books = books_of([], cash: 100)
  hope_for(edit books, 500, on: 7, latest: 20, at_least: 300)
  (today, expected) = each((0, [100, 100, 400]), (7, [100, 100, 400]), (8, [600, 600, 600]))
  forecast = Forecast(books, []).plus(setbacks(books, day(today)))
  expect [8, 19, 20].map(on => forecast.balance_on(day(on)).units)
    == expected.map(whole => 100 * whole)
}

type Day = Int where 0 <= it <= 9

test "the lowest balance matches a walk through the days" (changes: List<(Day, i8)>, first: Day) {
  movements = changes.map(((on, cents)) => Movement { date: day(on), amount: Money.units(cents) })
  var lows = List<Low>()
  for today in first..10 {
    cents = changes.filter(change => change.0 <= today).sum(change => change.1)
    lows.push(Low { date: day(today), balance: Money.units(cents) })
  }

  expect Forecast(books_of([]), movements).lowest_from(day(first))
    == lows.min_by(low => low.balance)
}
