import ./books { Supplier }
import ./samples { books_of, owe }

fn sample() -> Plan {
  suppliers = [
    Supplier {
      name: "Mill, Ltd",
      discount: 2,
      discount_days: 3,
      credit_limit: 0,
      is_essential: true,
    },
    Supplier { name: "=Gas", late_fee: 9, monthly_interest: 3, stop_after_days: 1, stop_cost: 40 },
  ]

  var books = books_of(suppliers, cash: 1000, cushion: 500, weeks: 1)
  owe(edit books, "Mill, Ltd", 1000, due: 30, issued: 0)
  owe(edit books, "=Gas", 100, due: 0)
  Plan(books)
}

test "each payment has a row" {
  expect csv_of(sample(), :payments).lines() == [
    "date,supplier,invoice,amount,discount,still_owed,reason,uses_cushion,counts_on_receipts",
    `2027-01-08,"Mill, Ltd",B0,980.00,20.00,0.00,deliveries,true,false`,
  ]
}

test "each deferral and each stop has a row, and no name runs as a formula" {
  expect csv_of(sample(), :deferrals).lines() == [
    "date,supplier,invoice,amount,lost_discount,late_fee,interest,stop_cost,price",
    `"2027-01-08","'=Gas","B1","100.00","0.00","9.00","0.70","0.00","9.70"`,
    `"2027-01-08","'=Gas","","","","","","40.00","40.00"`,
  ]
}
