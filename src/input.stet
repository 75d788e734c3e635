// Reads the books from CSV. Every column has to be there even if its cells are blank, so that a
// misspelled heading such as "disputd" can't get a bill paid. Only a bill's promise and a
// receipt's worst case may be left out, and then no other heading may look like theirs.

import csv
import time { Date }
import unicode
import ./books { Amount, Bill, Books, Days, Obligation, Percent, Receipt, Supplier }

// In the order that they have to be read, since a bill names its supplier.
pub type Sheet = suppliers | bills | receipts | obligations

pub data BadSheet { sheet: Sheet, message: Text }

BadSheet is Shown {
  fn text(self) -> Text { "{@sheet.name}.csv: {@message}" }
}

data SupplierRow {
  name: Text,
  net_days: Days,
  discount_percent: Percent?,
  discount_days: Days?,
  late_fee: Amount?,
  monthly_interest_percent: Percent?,
  credit_limit: Amount?,
  stop_after_days: Days?,
  stop_cost: Amount?,
  essential: Bool?,
  accepts_partial: Bool?,
}
  where (discount_percent else 0) == 0 or discount_days is not none,
    "a discount needs discount_days"

data BillRow {
  supplier: Text,
  invoice: Text,
  issued: Date,
  due: Date?,
  amount: Amount,
  disputed: Bool?,
  promised: Date?,
}

data ObligationRow { name: Text, date: Date, amount: Amount, payroll: Bool? }
data ReceiptRow { name: Text, date: Date, amount: Amount, latest: Date?, at_least: Amount? }

// A heading that contains these letters was probably meant for the column.
table OptionalColumn | letters: Str {
  promised           | "promise"
  latest             | "latest"
  at_least           | "atleast"
}

SupplierRow is csv.Csv
BillRow is csv.Csv
ObligationRow is csv.Csv
ReceiptRow is csv.Csv

// Adds a sheet's rows to the books. If one is refused, those before it have been added.
pub fn read_sheet(edit books: Books, sheet: Sheet, text: Str) {
  add_rows(edit books, sheet, text) catch e {
    message = match e {
      MissingColumn(column) => "there's no column called {column.name}"
      NearMiss(miss) => "the heading \"{miss.heading}\" looks like {miss.column.name}: "
        + "spell it that way, or rename it"
      Refused(row) => "{row.problem.message}, on line {row.line}"
      csv.ParseError(error) => error.text()
      csv.RecordError(error) => error.text()
    }

    fail BadSheet { sheet, message }
  }
}

fn add_rows(edit books: Books, sheet: Sheet, text: Str) {
  match sheet {
    :suppliers => each_row<SupplierRow>(text, row => books.add_supplier(supplier_of(row)))
    :bills => each_row<BillRow>(text, row => books.add_bill(bill_of(row)))
    :receipts => each_row<ReceiptRow>(text, row => books.add_receipt(receipt_of(row)))
    :obligations => each_row<ObligationRow>(text, row => {
      is_payroll = row.payroll else false
      books.add_obligation(Obligation {
        name: row.name,
        date: row.date,
        amount: row.amount,
        is_payroll,
      })
    })
  }
}

type MissingColumn { name: Text }
type NearMiss { heading: Text, column: OptionalColumn }
type Refused { line: Size, problem: books.Problem }

fn each_row<Row: csv.Csv + Owned>(text: Str, add: fn(Row) fails books.Problem) {
  var reader = csv.named_reader(text, ',')
  headings = copy reader.names
  reader.rename_columns(name => name.trim().lower_ascii())
  for name in csv.column_names<Row>() {
    if reader.names.has(name) { continue }
    column = OptionalColumn.from_name(name) else fail MissingColumn { name }
    for heading in headings {
      if letters_of(heading).contains(column.letters) { fail NearMiss { heading, column } }
    }
  }

  optional_columns: List<Str> = OptionalColumn.all.map(column => column.name)
  while reader.next() {
    if reader.row.all(cell => cell.is_blank()) { continue }
    row = reader.decode<Row>(csv.RecordOptions {
      allow_missing: optional_columns,
      trim_cells: true,
    })

    add(row) catch problem { fail Refused { line: reader.line, problem } }
  }
}

// Keeps only a heading's letters, without their case.
fn letters_of(heading: Str) -> Text {
  var letters = ""
  for character in unicode.fold_full(heading).chars {
    if unicode.is_letter(character) { letters.push_char(character) }
  }

  letters
}

fn supplier_of(row: SupplierRow) -> Supplier {
  Supplier {
    name: row.name,
    net_days: row.net_days,
    discount: row.discount_percent else 0,
    discount_days: row.discount_days else 0,
    late_fee: row.late_fee else 0,
    monthly_interest: row.monthly_interest_percent else 0,
    credit_limit: row.credit_limit,
    stop_after_days: row.stop_after_days,
    stop_cost: row.stop_cost else 0,
    is_essential: row.essential else false,
    accepts_partial: row.accepts_partial else false,
  }
}

fn bill_of(row: BillRow) -> Bill {
  Bill {
    supplier: row.supplier,
    invoice: row.invoice,
    issued: row.issued,
    due: row.due,
    amount: row.amount,
    is_disputed: row.disputed else false,
    promised: row.promised,
  }
}

fn receipt_of(row: ReceiptRow) -> Receipt {
  Receipt {
    name: row.name,
    date: row.date,
    amount: row.amount,
    latest: row.latest,
    at_least: row.at_least,
  }
}
