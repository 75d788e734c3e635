// What the command accepts, and how it refuses the rest.
import random
import server/scenarios { CommandResult, run_command }
import ../main { refusal, run_on, with_sheets }
import ../sheets { Headings, Sheets, example, example_policy }

test "a spreadsheet's export is planned, with its own order, cases, quotes and line ends"
    with scenarios {
  client = Sheets {
    headings: Headings { bills: "\u{feff}Invoice, Supplier,Memo,Issued,Due,Amount,Disputed\r" },
    suppliers: ["\"Box & Bag, Ltd\",30,2,10,,,,,,,", "Power,14,,,,,,,,,"],
    bills: [
      "BB-1,\"box & bag, ltd\",\"bags, torn\",2027-01-01,,10.99,\r",
      ",,,,,,\r",
      "JAN,Power,,2027-01-04,,600,\r",
    ],
  }

  run = run_on(client, "--cash 2000.00 --cushion 500.00 --weeks 2 --csv payments")
  expect run.exit_code == 0
  expect run.stdout == """
    date,supplier,invoice,amount,discount,still_owed,reason,uses_cushion,counts_on_receipts
    2027-01-08,"Box & Bag, Ltd",BB-1,10.78,0.21,0.00,discount,false,false
    2027-01-15,Power,JAN,600.00,0.00,0.00,due,false,false

    """
}

test "bad input gets a message and no plan" with scenarios {
  with_sheets(example(), () => {
    expect run_command("out --start 2027-01-08 {example_policy} --cash 1")
      == refusal(`"out/suppliers.csv": no such file or folder`)
    expect run_command("in --start 9999-12-30 --cash 1 --cushion 1")
      == refusal("--start: that runs past the year 9999")
  })

  expect run_on(example(), "{example_policy} --cash 1.005").exit_code == 2

  var client = example()
  client.bills.push("stone mill,M-311,2026-12-04,,2800.00,")
  expect run_on(client, "{example_policy} --cash 1")
    == refusal("bills.csv: this invoice is listed twice for its supplier, on line 12")
}

test "an invoice that's repeated in another case is refused" with scenarios {
  client = Sheets {
    suppliers: ["Mill,30,0.00,0,0.00,0.00,,,0.00,no,no"],
    bills: [
      "Mill,M-1,2026-12-29,2027-01-28,900.00,no,",
      "Mill,m-1,2027-01-05,2027-02-04,100.00,no,",
    ],
  }

  run = run_on(client, "--cash 2000.00 --cushion 500.00 --weeks 1")
  expect run == refusal("bills.csv: this invoice is listed twice for its supplier, on line 3")
}

test "a receipt whose latest is before its date is refused" with scenarios {
  client = Sheets {
    headings: Headings { receipts: "name,date,amount,latest" },
    suppliers: ["Oven Repair,30,0.00,0,0.00,0.00,,,0.00,no,no"],
    bills: ["Oven Repair,1094,2026-11-29,2026-12-29,1500.00,no,"],
    receipts: ["Hotel,2027-01-12,4000.00,2027-01-11"],
    obligations: ["Wages,2027-01-15,5000.00,yes"],
  }

  run = run_on(client, "--cash 6000.00 --cushion 500.00 --weeks 2")
  expect run == refusal("receipts.csv: this receipt's latest is before its date, on line 2")
}

test "a promise for before the bill's issue is refused" with scenarios {
  client = Sheets {
    suppliers: ["Oven Repair,30,0.00,0,0.00,0.00,,,0.00,no,no"],
    bills: [
      "Oven Repair,1094,2027-01-06,2027-02-05,1600.00,no,2027-01-06",
      "Oven Repair,1101,2027-01-06,2027-02-05,200.00,no,2027-01-05",
    ],
  }

  run = run_on(client, "--cash 4000.00 --cushion 500.00 --weeks 2")
  expect run == refusal("bills.csv: this bill is promised for before it was issued, on line 3")
}

fn near_miss(sheet: Str, heading: Str, column: Str) -> CommandResult {
  advice = "spell it that way, or rename it"
  refusal("{sheet}.csv: the heading \"{heading}\" looks like {column}: {advice}")
}

test "a heading that's nearly at_least is refused, so that payroll's money isn't spent"
    with scenarios {
  client = Sheets {
    headings: Headings { receipts: "name,date,amount,latest,At least" },
    suppliers: ["Oven,30,0.00,0,0.00,0.00,,,0.00,no,no"],
    bills: ["Oven,1094,2026-12-01,2026-12-31,900.00,no,"],
    receipts: ["Sales,2027-01-12,1000.00,,0.00"],
    obligations: ["Wages,2027-01-15,1000.00,yes"],
  }

  run = run_on(client, "--cash 1000.00 --cushion 100.00 --weeks 3 --csv payments")
  expect run == near_miss("receipts", "At least", "at_least")
}

test "a heading that's nearly latest is refused" with scenarios {
  client = Sheets {
    headings: Headings { receipts: "name,date,amount,Latest date,at_least" },
    suppliers: ["Mill,30,0.00,0,0.00,0.00,,,0.00,no,no"],
    bills: ["Mill,M-1,2026-12-29,2027-01-28,900.00,no,"],
    receipts: ["Sales,2027-01-12,1000.00,2027-01-26,"],
  }

  run = run_on(client, "--cash 2000.00 --cushion 500.00 --weeks 1")
  expect run == near_miss("receipts", "Latest date", "latest")
}

test "a heading that's nearly promised is refused, so that no promise is dropped" with scenarios {
  var client = example()
  client.headings.bills = "supplier,invoice,issued,due,amount,disputed,Promise date"
  client.suppliers = ["Oven,30,0.00,0,0.00,0.00,,,0.00,no,no"]
  client.bills = ["Oven,1094,2027-01-04,2027-02-03,900.00,no,2027-01-11"]
  expect run_on(client, "--cash 1000 --cushion 100 --weeks 3 --csv payments")
    == near_miss("bills", "Promise date", "promised")
}

// Writes a word in any mix of cases, with anything but letters inside it and anything around it.
fn disguised(word: Str, edit rng: random.Rng) -> Text {
  fillers = ["", "", "", " ", "_", "-", ".", "2", "\u{a0}", "\u{200b}", "—"]
  ends = ["", " date", "Com", "d ", " (€)", "é"]
  var heading = "{rng.choice(ends) else ""}"
  for letter in word.chars {
    heading.add(if rng.chance(0.5) { "{letter}" } else { "{letter}".upper_ascii() })
    heading.add(rng.choice(fillers) else "")
  }

  heading + (rng.choice(ends) else "")
}

// The example, with just this heading in place of its bills or its receipts.
fn with_empty(sheet: Str, heading: Str) -> Sheets {
  client = example()
  if sheet == "bills" {
    Sheets { ..client, headings: Headings { ..client.headings, bills: heading }, bills: [] }
  } else {
    Sheets { ..client, headings: Headings { ..client.headings, receipts: heading }, receipts: [] }
  }
}

test "a heading with an optional column's letters gets no plan, unless that column is there" (
  seed: u64,
) with scenarios {
  (sheet, required, word, column) = each(
    ("bills", example().headings.bills, "promise", "promised"),
    ("receipts", "name,date,amount,at_least", "latest", "latest"),
    ("receipts", "name,date,amount,latest", "atleast", "at_least"),
  )

  var rng = random.new(seed)
  heading = if each(true, false) { disguised(word, edit rng) } else { " {column.upper_ascii()} " }
  options = "{example_policy} --cash 100000"
  run = run_on(with_empty(sheet, "{required},{heading}"), options)
  if heading.trim().lower_ascii() == column {
    expect run.exit_code == 0
  } else {
    expect run == near_miss(sheet, heading, column)
    with_column = with_empty(sheet, "{heading},{required}, {column.upper_ascii()}")
    expect run_on(with_column, options).exit_code == 0
  }
}
