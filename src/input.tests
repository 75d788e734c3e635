import ./samples { books_of, day }

const supplier_header = "name,net_days,discount_percent,discount_days,late_fee,"
  + "monthly_interest_percent,credit_limit,stop_after_days,stop_cost,essential,accepts_partial\n"

const bill_header = "supplier,invoice,issued,due,amount,disputed\n"

fn read(sheet: Sheet, text: Str) -> Books {
  var books = books_of([Supplier { name: "Mill", net_days: 10 }])
  read_sheet(edit books, sheet, text)
  books
}

fn complaint(sheet: Sheet, text: Str) -> Text {
  _ = read(sheet, text) catch BadSheet(bad) { return bad.text() }
  "accepted"
}

test "each of a supplier's terms has a column, and a blank means that there's no such term" {
  rows = "Gas,15,2.5,10,25,1.5,4000,20,300,yes,no\nInk,30,,,,,,,,,Y\n"
  expect read(:suppliers, supplier_header + rows).suppliers[1..] == [
    Supplier {
      name: "Gas",
      net_days: 15,
      discount: 2.5,
      discount_days: 10,
      late_fee: 25,
      monthly_interest: 1.5,
      credit_limit: 4000,
      stop_after_days: 20,
      stop_cost: 300,
      is_essential: true,
    },
    Supplier { name: "Ink", accepts_partial: true },
  ]
}

test "a spreadsheet's export is read, with its own headings, extra columns and blank rows" {
  text = "\u{feff}Invoice, Supplier,Memo,Issued,Due,Amount,Disputed\r\n"
    + "7, mill ,\"bags, torn\",2027-01-01,,12.5,TRUE\r\n,,,,,,\r\n8,Mill,,2027-01-01,2027-01-09,3,\r\n"
  expect read(:bills, text).bills
      .map(bill => (bill.invoice, bill.due, bill.amount.units, bill.is_disputed))
    == [("7", day(3), 1250, true), ("8", day(1), 300, false)]
}

const promise_header = "supplier,invoice,issued,due,amount,disputed,promised\n"

test "a bill's promise may be given, blank or absent" {
  rows = "Mill,1,2027-01-01,,5,,2027-01-20\nMill,2,2027-01-01,,5,, \n"
  expect read(:bills, promise_header + rows).bills.map(bill => bill.promised) == [day(12), none]
  expect read(:bills, bill_header + "Mill,1,2027-01-01,,5,\n").bills[0].promised is none
}

test "a promise that's before its bill's issue, or can't be read, is reported with its line" {
  start = promise_header + "Mill,1,2027-01-01,,5,,2027-01-01\nMill,2,2027-01-01,,5,"
  expect ["2026-12-31", "soon"].map(cell => complaint(:bills, "{start},{cell}\n")) == [
    "bills.csv: this bill is promised for before it was issued, on line 3",
    "bills.csv: promised: must be a date, such as 2026-01-02, on line 3",
  ]
}

test "receipts and obligations are read" {
  expect read(:receipts, "name,date,amount\nSales,2027-01-09,5\n").receipts
    == [Receipt { name: "Sales", date: day(1), amount: 5 }]
  expect read(:obligations, "name,date,amount,payroll\nWages,2027-01-09,5,yes\n").obligations
    == [Obligation { name: "Wages", date: day(1), amount: 5, is_payroll: true }]
}

test "a receipt's latest and at_least may each be given, blank or absent" {
  sales = Receipt { name: "Sales", date: day(1), amount: 5 }
  (columns, cells, expected) = each(
    ("latest,at_least", "2027-01-12,4.50", Receipt { ..sales, latest: day(4), at_least: 4.5 }),
    ("latest,at_least", " ,", sales),
    (" Latest", "2027-01-12", Receipt { ..sales, latest: day(4) }),
    ("at_least", "0", Receipt { ..sales, at_least: 0 }),
  )

  expect read(:receipts, "name,date,amount,{columns}\nSales,2027-01-09,5,{cells}\n").receipts
    == [expected]
}

test "a receipt whose worst is better than expected, or can't be read, is reported with its line" {
  start = "name,date,amount,latest,at_least\nSales,2027-01-09,5,2027-01-09,5\nHotel,2027-01-09,5"
  expect ["2027-01-08,", ",5.01", "soon,", ",-1"].map(
    cells => complaint(:receipts, "{start},{cells}\n")
  )
    == [
      "receipts.csv: this receipt's latest is before its date, on line 3",
      "receipts.csv: this receipt's at_least is above its amount, on line 3",
      "receipts.csv: latest: must be a date, such as 2026-01-02, on line 3",
      "receipts.csv: at_least: must be 0 to 10000000000000, on line 3",
    ]
}

test "a mistake is reported with its sheet and line" {
  expect [
    complaint(:bills, "supplier,invoice,issued,due,amount,disputd\n"),
    complaint(:receipts, ""),
    complaint(:bills, bill_header + "\nGas,1,2027-01-01,,5,\n"),
    complaint(:bills, bill_header + "Mill,1,2027-01-01,,5,maybe\n"),
    complaint(:bills, bill_header + "Mill,1,2027-02-30,,5,\n"),
    complaint(:bills, bill_header + "Mill,1,2027-01-01,,-5,\n"),
    complaint(:bills, bill_header + "Mill,1,2027-01-01,,5.001,\n"),
    complaint(:bills, bill_header + "Mill,1,2027-01-01,,1,500,\n"),
    complaint(:suppliers, supplier_header + "Gas,30,2,,,,,,,,\n"),
    complaint(:suppliers, supplier_header + "Gas,30,100,10,,,,,,,\n"),
  ]
    == [
      "bills.csv: there's no column called disputed",
      "receipts.csv: there's no column called name",
      "bills.csv: this bill's supplier isn't listed, on line 3",
      "bills.csv: disputed: must be true or false, on line 2",
      "bills.csv: issued: must be a date, such as 2026-01-02, on line 2",
      "bills.csv: amount: must be 0 to 10000000000000, on line 2",
      "bills.csv: amount: must be a number with at most 2 decimal places, on line 2",
      "bills.csv: a row has a different number of cells than the header, on line 2",
      "suppliers.csv: a discount needs discount_days, on line 2",
      "suppliers.csv: discount_percent: must be at least 0 and less than 100, on line 2",
    ]
}

test "other extra columns are ignored, even if another sheet would refuse them" {
  expect [
    complaint(
      :bills,
      "supplier,invoice,issued,due,amount,disputed,promsed,proémise,latest,at least",
    ),
    complaint(:receipts, "name,date,amount,late,least,promise"),
    complaint(:obligations, "name,date,amount,payroll,promise,latest date,at least"),
    complaint(:suppliers, "promise,latest date,at least,{supplier_header}"),
  ].all(message => message == "accepted")
}
