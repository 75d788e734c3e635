// What the bookkeeper supplies. Each item is checked as it's added, so any Books can be planned.

import time { Date }
import unicode

pub type Money = Decimal(2)

// A plan multiplies amounts by weeks and by interest rates. With these two limits, every total that
// it reports fits in 64 bits.
pub const max_total: Money = 10_000_000_000_000
pub type Weeks = Int where 1 <= it <= 520

pub type Amount = Money where 0 <= it <= max_total
pub type Balance = Money where -max_total <= it <= max_total
pub type Days = Int where it >= 0
pub type Hundredths = Decimal(2)
pub type Percent = Hundredths where 0 <= it < 100

pub data Policy {
  start: Date,  // The first payment day. The others follow a week apart.
  weeks: Weeks,
  cash: Balance,  // In the bank as that day begins.
  cushion: Amount,
  wait_limit: Days,  // How long after its due date any bill should be left unpaid.
}

pub data Supplier {
  name: Text,
  net_days: Days = 30,    // From a bill's issue to its due date.
  discount: Percent = 0,  // For settling a bill within discount_days of its issue.
  discount_days: Days = 0,
  late_fee: Amount = 0,           // Charged once for each bill that goes past due.
  monthly_interest: Percent = 0,  // For each 30 days on what's past due, accruing daily.
  credit_limit: Amount? = none,   // Deliveries stop while more than this is owed,
  stop_after_days: Days? = none,  // or while a bill is more than this many days past due.
  stop_cost: Amount = 0,          // What a week without deliveries costs the business.
  is_essential: Bool = false,
  accepts_partial: Bool = false,
}

pub data Bill {
  supplier: Text,
  invoice: Text,
  issued: Date,       // This may be in the future, for an order that's planned.
  due: Date? = none,  // If it's none, the supplier's terms set it.
  amount: Amount,
  is_disputed: Bool = false,
  promised: Date? = none,  // The day by which its supplier was told that it would be paid.
}

pub data Receipt {
  name: Text,
  date: Date,
  amount: Amount,
  latest: Date? = none,      // The last day that it may come. If it's none, that's its date.
  at_least: Amount? = none,  // The least that will come. If it's none, that's its amount.
}

pub fn Receipt.worst_date(self) -> Date { @latest else @date }
pub fn Receipt.worst_amount(self) -> Amount { @at_least else @amount }
pub fn Receipt.is_doubtful(self) -> Bool { @worst_date() != @date or @worst_amount() != @amount }

pub data Obligation { name: Text, date: Date, amount: Amount, is_payroll: Bool = false }

// A bill as the books hold it, with its due date and its supplier's position in the list.
pub data OpenBill {
  supplier: Size,
  invoice: Text,
  issued: Date,
  due: Date,
  amount: Amount,
  is_disputed: Bool,
  promised: Date? = none,
}

pub table Problem   | message: Str {
  blank_name        | "a supplier needs a name"
  repeated_name     | "this supplier is listed twice"
  unknown_supplier  | "this bill's supplier isn't listed"
  blank_invoice     | "a bill needs an invoice number"
  repeated_invoice  | "this invoice is listed twice for its supplier"
  due_before_issue  | "this bill is due before it was issued"
  before_start      | "this is dated before the start: count it in the cash, or give it a new date"
  date_too_late     | "that runs past the year 9999"
  total_too_large   | "the amounts add up to more than {max_total}"
  latest_too_early  | "this receipt's latest is before its date"
  least_too_large   | "this receipt's at_least is above its amount"
  promise_too_early | "this bill is promised for before it was issued"
}

pub type Books {
  pub readonly policy: Policy,
  pub readonly suppliers: List<Supplier> = [],
  pub readonly bills: List<OpenBill> = [],
  pub readonly receipts: List<Receipt> = [],
  pub readonly obligations: List<Obligation> = [],
  supplier_by_name: Map<Text, Size> = Map(),
  invoices: Set<(Size, Text)> = Set(),
  total: Amount = 0,
}
  claim every bill in @bills { bill.supplier < @suppliers.size and bill.issued <= bill.due }
  claim every receipt in @receipts { is_sound(@policy, receipt) }

  // The index finds every supplier by its name, so no two suppliers have the same one.
  claim every name, at in @supplier_by_name {
    at < @suppliers.size and unicode.name_key(@suppliers[at].name) == name
  }

  claim every at, supplier in @suppliers {
    @supplier_by_name.get(unicode.name_key(supplier.name)) == at
  }

// A receipt isn't from before the plan, and its worst is no better than what's expected.
pub spec fn is_sound(policy: Policy, receipt: Receipt) -> Bool {
  policy.start <= receipt.date <= (receipt.latest else receipt.date)
    and (receipt.at_least else receipt.amount) <= receipt.amount
}

pub spec fn is_same_name(a: Str, b: Str) -> Bool { unicode.name_key(a) == unicode.name_key(b) }

pub fn Books.new(policy: Policy) -> Books fails Problem {
  claim if succeeds {
    result.policy == policy
      and result.suppliers.is_empty()
      and result.bills.is_empty()
      and result.receipts.is_empty()
      and result.obligations.is_empty()
  }

  if policy.start.plus_days(7 * policy.weeks) is none { fail Problem.date_too_late }
  Books { policy }
}

pub fn Books.add_supplier(edit self, take supplier: Supplier) fails Problem {
  claim @suppliers == if succeeds { old @suppliers + [old supplier] } else { old @suppliers }
  claim @policy == old @policy and @bills == old @bills
  claim @receipts == old @receipts and @obligations == old @obligations

  name = unicode.name_key(supplier.name)
  if name.is_empty() { fail Problem.blank_name }
  if @supplier_by_name.has(name) { fail Problem.repeated_name }

  @count(supplier.stop_cost)
  @supplier_by_name[name] = @suppliers.size
  @suppliers.push(supplier)
}

pub fn Books.add_bill(edit self, bill: Bill) fails Problem {
  claim if succeeds {
    @bills.last() is some(added)
      and @bills == old @bills + [added]
      and added.invoice == bill.invoice
      and added.amount == bill.amount
      and added.issued == bill.issued
      and added.is_disputed == bill.is_disputed
      and added.promised == bill.promised
  }

  // It's held under the supplier that it names, who is the only one of that name.
  claim if succeeds and @bills.last() is some(added) {
    every at, supplier in @suppliers {
      (at == added.supplier) == is_same_name(supplier.name, bill.supplier)
    }
  }

  claim if succeeds and @bills.last() is some(added) {
    if bill.due is some(date) {
      added.due == date
    } else {
      time.days_between(bill.issued, added.due) == @suppliers[added.supplier].net_days
    }
  }

  claim (fails Problem.unknown_supplier)
    == not @suppliers.any(supplier => is_same_name(supplier.name, bill.supplier))

  claim if fails { @bills == old @bills }
  claim @policy == old @policy and @suppliers == old @suppliers
  claim @receipts == old @receipts and @obligations == old @obligations

  supplier =
    @supplier_by_name.get(unicode.name_key(bill.supplier)) else fail Problem.unknown_supplier

  // An invoice that's entered twice would be paid twice.
  key = (supplier, unicode.name_key(bill.invoice))
  if key.1.is_empty() { fail Problem.blank_invoice }
  if @invoices.has(key) { fail Problem.repeated_invoice }

  due = bill.due
    else bill.issued.plus_days(@suppliers[supplier].net_days)
    else fail Problem.date_too_late
  if due < bill.issued { fail Problem.due_before_issue }
  if bill.promised is some(date) and date < bill.issued { fail Problem.promise_too_early }

  @count(bill.amount + @suppliers[supplier].late_fee)
  _ = @invoices.add(key)
  @bills.push(OpenBill {
    supplier,
    invoice: bill.invoice,
    issued: bill.issued,
    due,
    amount: bill.amount,
    is_disputed: bill.is_disputed,
    promised: bill.promised,
  })
}

// A receipt or an obligation from before the start is refused, since there's no telling whether
// the opening cash includes it.
pub fn Books.add_receipt(edit self, take receipt: Receipt) fails Problem {
  claim @receipts == if succeeds { old @receipts + [old receipt] } else { old @receipts }
  claim @policy == old @policy and @suppliers == old @suppliers
  claim @bills == old @bills and @obligations == old @obligations

  if receipt.date < @policy.start { fail Problem.before_start }
  if receipt.worst_date() < receipt.date { fail Problem.latest_too_early }
  if receipt.worst_amount() > receipt.amount { fail Problem.least_too_large }
  @count(receipt.amount)
  @receipts.push(receipt)
}

pub fn Books.add_obligation(edit self, take obligation: Obligation) fails Problem {
  claim @obligations
    == if succeeds { old @obligations + [old obligation] } else { old @obligations }
  claim @policy == old @policy and @suppliers == old @suppliers
  claim @bills == old @bills and @receipts == old @receipts

  if obligation.date < @policy.start { fail Problem.before_start }
  @count(obligation.amount)
  @obligations.push(obligation)
}

fn Books.count(edit self, amount: Money) {
  @total = Amount.of(@total + amount) else fail Problem.total_too_large
}

// Weeks count from 0. Week `weeks` is the first one after the plan, and its day ends the plan.
pub fn Policy.pay_day(self, week: Int) -> Date {
  claim time.days_between(@start, result) == 7 * week

  @start.plus_days(7 * week) else panic("Books.new checked that the plan's dates exist")
}
