// Chooses which bills a cash-short business pays each week. Fill in a Books, and make a Plan of it.

pub module

import ./src/books
import ./src/cash
import ./src/ledger
import ./src/plan
import ./src/promises
import ./src/risk
import ./src/shortfalls
import ./src/terms
import ./src/weekly

// What the bookkeeper supplies.
pub type Books = books.Books
pub type Policy = books.Policy
pub type Supplier = books.Supplier
pub type Bill = books.Bill
pub type OpenBill = books.OpenBill
pub type Receipt = books.Receipt
pub type Obligation = books.Obligation
pub type Problem = books.Problem

// What she gets back.
pub type Plan = plan.Plan
pub type Week = weekly.Week
pub type Listed = weekly.Listed
pub type Reason = weekly.Reason
pub type Deferral = weekly.Deferral
pub type Price = terms.Price
pub type Stop = weekly.Stop
pub type Shortfall = shortfalls.Shortfall
pub type Risk = risk.Risk
pub type BrokenPromise = promises.BrokenPromise
pub type Low = cash.Low
pub type Ledger = ledger.Ledger
pub type Payment = ledger.Payment
pub type Outcome = ledger.Outcome
pub type Breach = ledger.Breach

// The units of both.
pub type Money = books.Money
pub type Amount = books.Amount
pub type Balance = books.Balance
pub type Hundredths = books.Hundredths
pub type Percent = books.Percent
pub type Days = books.Days
pub type Weeks = books.Weeks
