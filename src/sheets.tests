// A client's folder, for the tests that run the command.
import ./books { Books }

// The rows of each sheet, under its heading.
pub data Sheets {
  headings: Headings = Headings {},
  suppliers: List<Text> = [],
  bills: List<Text> = [],
  receipts: List<Text> = [],
  obligations: List<Text> = [],
}

// Unless a test says otherwise, a sheet has all of its columns.
pub data Headings {
  suppliers: Text = "name,net_days,discount_percent,discount_days,late_fee,"
    + "monthly_interest_percent,credit_limit,stop_after_days,stop_cost,essential,accepts_partial",
  bills: Text = "supplier,invoice,issued,due,amount,disputed,promised",
  receipts: Text = "name,date,amount,latest,at_least",
  obligations: Text = "name,date,amount,payroll",
}

// The path and the text of each file, in a folder called "in".
pub fn Sheets.files(self) -> List<(Text, Text)> {
  [
    ("in/suppliers.csv", text_of(@headings.suppliers, @suppliers)),
    ("in/bills.csv", text_of(@headings.bills, @bills)),
    ("in/receipts.csv", text_of(@headings.receipts, @receipts)),
    ("in/obligations.csv", text_of(@headings.obligations, @obligations)),
  ]
}

fn text_of(heading: Str, rows: [Text]) -> Text {
  "{heading}\n" + rows.map(row => "{row}\n").join("")
}

const example_suppliers: Str = embed "../example/suppliers.csv"
const example_bills: Str = embed "../example/bills.csv"
const example_receipts: Str = embed "../example/receipts.csv"
const example_obligations: Str = embed "../example/obligations.csv"

// The README's options for the example, but for the cash.
pub const example_policy = "--cushion 2000 --weeks 4 --wait-limit 45"

pub fn example() -> Sheets {
  Sheets {
    headings: Headings {
      suppliers: example_suppliers.lines()[0],
      bills: example_bills.lines()[0],
      receipts: example_receipts.lines()[0],
      obligations: example_obligations.lines()[0],
    },
    suppliers: rows_of(example_suppliers),
    bills: rows_of(example_bills),
    receipts: rows_of(example_receipts),
    obligations: rows_of(example_obligations),
  }
}

fn rows_of(file: Str) -> List<Text> { file.lines()[1..].map(line => "{line}") }

// Writes out books in which no name needs quotes.
pub fn sheets_of(client: Books) -> Sheets {
  suppliers = client.suppliers.map(each => {
    limit = each.credit_limit.map(amount => amount.text()) else ""
    days = each.stop_after_days.map(number => "{number}") else ""
    "{each.name},{each.net_days},{each.discount},{each.discount_days},{each.late_fee},"
      + "{each.monthly_interest},{limit},{days},{each.stop_cost},{each.is_essential},"
      + "{each.accepts_partial}"
  })

  bills = client.bills.map(each => {
    name = client.suppliers[each.supplier].name
    promised = each.promised.map(date => "{date}") else ""
    "{name},{each.invoice},{each.issued},{each.due},{each.amount},{each.is_disputed},{promised}"
  })

  receipts = client.receipts.map(each => {
    latest = each.latest.map(date => "{date}") else ""
    at_least = each.at_least.map(amount => amount.text()) else ""
    "{each.name},{each.date},{each.amount},{latest},{at_least}"
  })

  obligations =
    client.obligations.map(each => "{each.name},{each.date},{each.amount},{each.is_payroll}")
  Sheets { suppliers, bills, receipts, obligations }
}

// The options that give the books' policy, but for its start.
pub fn options_of(client: Books) -> Text {
  policy = client.policy
  "--weeks {policy.weeks} --cash {policy.cash} --cushion {policy.cushion} "
    + "--wait-limit {policy.wait_limit}"
}

// Rows that differ only in a number from 1 up, which goes between these two parts.
pub fn numbered(before: Str, count: Size, after: Str) -> List<Text> {
  List.filled_by(count, at => "{before}{at + 1}{after}")
}
