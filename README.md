# Which Bills to Pay

This is a library, with a command that drives it, for a bookkeeper whose client has more bills than
cash. It chooses whom to pay each week, and shows what it costs to defer the rest. Cash goes, in this
order, to:

1. payrolls and other fixed obligations, however far ahead they're listed;
2. the least that keeps essential suppliers delivering, which may use the cushion (the cash that's
   otherwise kept in reserve);
3. bills that were promised by a date;
4. bills that would otherwise wait too long past their due dates;
5. whatever avoids the most in lost discounts, late fees, interest and stopped deliveries;
6. any other bill, as it falls due.

[NOTES.md](NOTES.md) has the finer rules.

## Make a plan

    stet build
    tmp/main example --start 2027-01-08 --cash 6500 --cushion 2000 --weeks 4 --wait-limit 45

`example` is a folder with a client's books. `--start` is the first payment day, `--cash` is the
balance as that day begins, and `--wait-limit` is in days past due. Without the last two options, the
command plans 8 weeks with a limit of 60 days. Here is the start of
[what it prints](example/plan.txt):

```text
Plan for 4 weeks from 2027-01-08
  Lowest cash                  2,000.00 on 2027-01-15
  Cushion                      2,000.00
  Payrolls listed              up to 2027-02-12
  Cost of deferrals and stops  209.14

2027-01-08: pay 3,200.00, and end the day with 3,300.00
  Pay           Invoice    Amount  Discount  Still owed  Why
  Stone Mill    M-311    2,259.50         -      540.50  keeps deliveries coming
  Valley Dairy  7781       940.50         -           -  keeps deliveries coming
  Defer         Invoice    Amount  Lost discount  Late fee  Interest  Price  Days late
  Stone Mill    M-311      540.50              -         -      1.89   1.89         12
  Valley Dairy  7820     1,010.25              -     35.00         -  35.00          2
  Box & Bag     BB-52      720.00              -         -      1.68   1.68         21
  Oven Repair   1094     1,600.00              -         -         -      -         36
```

The summary shows that cash never falls below the cushion, and that deferring bills costs 209.14 over
the four weeks. If the plan can't protect a payroll, the cushion, an essential supplier, a promise or
the waiting limit, warnings come next. This one has none.

Payments are made once a week, and each payment day has its lists. On the first, you pay Valley
Dairy's invoice 7781 and part of Stone Mill's M-311, so that both go on delivering. The bills under
"Defer" are left unpaid, though they'll be late or have lost a discount by the next payment day.
"Price" is what that one week costs, so leaving invoice 7820 costs a late fee of 35.00. A supplier who
stops is listed under "No deliveries". The plan ends with a table of what's paid, discounted and
deferred on every bill.

Add `--csv payments` or `--csv deferrals` to print just that list, with the warnings on standard error.
The command exits with 1 if it printed a plan in which a payroll or another obligation can't be met,
with 2 for bad input, and with 3 if standard output couldn't be written.

## The client's books

The folder has four files, like those in [example/](example). Every column but `promised`, `latest`
and `at_least` has to be there, and others are ignored. A column marked ? may have blank cells. Write
dates as 2027-01-08, amounts as 1234.50, and yes or no for the rest.

| File | Columns |
|-|-|
| suppliers.csv | `name`, `net_days`, `discount_percent`?, `discount_days`?, `late_fee`?, `monthly_interest_percent`?, `credit_limit`?, `stop_after_days`?, `stop_cost`?, `essential`?, `accepts_partial`? |
| bills.csv | `supplier`, `invoice`, `issued`, `due`?, `amount`, `disputed`?, `promised`? |
| receipts.csv | `name`, `date`, `amount`, `latest`?, `at_least`? |
| obligations.csv | `name`, `date`, `amount`, `payroll`? |

A heading may be in any case, with spaces around it. One that's nearly an optional column's is refused
as bad input, with the right spelling. Taking only its letters, and ignoring case, it's refused if:
- the bills have no `promised` column, and it contains "promise";
- the receipts have no `latest` column, and it contains "latest";
- the receipts have no `at_least` column, and it contains "atleast".

So "Promise date" and "At least" are caught. **Other misspellings go unnoticed:** a column that's
headed `promsed` or `minimum` is ignored like any other extra one.

A supplier stops delivering while it's owed more than `credit_limit`, or while a bill is more than
`stop_after_days` past due. `stop_cost` is what a week of that costs the business. A blank `due` is
`net_days` after `issued`. Give each payroll a row of its own, including the first one after the last
payment day, since only those that are listed are protected.

### Promises

If you've told a supplier "You'll have it by the 20th", put that date in the bill's `promised`. It
can't be before the bill's issue. The plan settles the bill by the last payment day on or before that
date, even if it isn't due. If there's no such day, or no cash by then, it's paid as soon as it can
be, and in part if its supplier accepts that. It may be paid sooner for any of the usual reasons, and
takes any discount that it earns. Its due date and the price of deferring it don't change.

A payment's reason is "was promised" (`promised` in the CSV) if the next payment day would be too
late, unless it keeps deliveries coming. A promise never gets the cushion or payroll's money, and
doesn't get a disputed bill paid. Each bill that's still owed at the end of its promised date gets a
warning, which doesn't change the exit code.

    Oven Repair 1094 was promised by 2027-01-07, and isn't paid by then.

A promise for the first payment day after the plan, or later, changes nothing and gets no warning.

### Receipts that may come late or short

`latest` is the last day that a receipt may come, by default its date. `at_least` is the least that
will come, by default its amount, and may be 0. At its *worst*, a receipt brings `at_least` on
`latest`, and it's *doubtful* if that isn't what's expected. The summary counts the doubtful ones.
Check that row, since not every misspelled heading is caught.

Payments come out of *safe cash*. On a payment day, that's the lowest balance from then on, with its
list and the earlier ones paid, taking receipts dated before that day as expected, and all others at
their worst. Every payment needs safe cash of at least zero on its own payment day and each later
one. It also has to leave the cushion, unless an essential supplier's deliveries need it. Such a
payment is "from the cushion" if safe cash is below the cushion on any of those days. Printed
balances, the lowest cash, obligations that can't be met and exit codes go by expected receipts.

If every receipt at its worst would leave a list below the cushion (or below zero, if it's all from
the cushion), it names the earlier receipts that may still be missing. In `--csv payments`, its rows
have `counts_on_receipts` true.

    Counts on Hotel: 4,000.00, expected 2027-01-12

**Before you pay a list, check the receipts that it counts on. If one hasn't come in full, plan again
before paying.** Start from that day's real cash. Give what's still to come a new date, and a
`latest` or `at_least` if it's still in doubt.

An obligation is *at risk*, and gets a warning, if it can be met as expected, but its day would end
overdrawn with every receipt at its worst and no supplier paid.

## Limits

- An amount of `5.200` is read as 5.20. Write amounts with no mark between the thousands.
- A receipt that's entered twice is counted twice.
- The order of the rows can change a plan and its cost.
- A plan looks after suppliers only up to the first payment day after its last. It keeps nothing back
  for what they need later, even if they're essential, so make it again each week.
- Late fees and interest aren't paid out of the plan's cash. They're the price of a deferral, and
  become a bill of their own when the supplier charges them.

The planner searches for a good plan, and **doesn't promise the best one**. A plan for large books may
cost several percent more than it could, and much more if cash is very tight. It can also use the
cushion, or report a stop, a broken promise or an overlong wait, where some other plan doesn't. Expect
that in these cases:

- Cash fits one particular choice of whole bills or discounts almost to the cent. Under a credit limit,
  it doesn't try every choice among more than 10 bills.
- Many essential suppliers can't all be paid. They're traded at random, so it can miss a choice with
  cheaper stops, or an equal one that keeps more promises.
- There isn't cash for every promise or overlong wait. It takes promises smallest first and waits
  oldest first, and then trades a few bills at a time, so another mix may do better.
- A large book misses very many of those, such as hundreds in 2,000 bills or dozens in 20,000. The rest
  still get any cash that only saved money, but it tries less hard to make room for them.

The same books, in the same order, always get the same plan. Over 13 weeks, 200 to 2,000 bills take
about 2 to 15 seconds, and 20,000 take up to two minutes. Even over 520 weeks, 200 bills take under
half a minute.

## The library

Add it to a Stet project with `stet add THIS_FOLDER local/bills_to_pay`. Then fill in a `Books`
(src/books.stet), and make a `Plan` of it (src/plan.stet):

```stet
import local/bills_to_pay { Bill, Books, Plan, Policy, Supplier }
import time { Date }

fn main() {
  start = Date.of(2027, 1, 8) else panic("that's a date")
  var books = Books(Policy { start, weeks: 4, cash: 1500, cushion: 500, wait_limit: 60 })
  books.add_supplier(Supplier { name: "Mill", discount: 2, discount_days: 10 })
  books.add_bill(Bill { supplier: "Mill", invoice: "M-1", issued: start, amount: 1000 })

  for week in Plan(books).weeks {
    for listed in week.payments {
      Console.print("{week.date}: {listed.payment.amount} {listed.reason.text}")
    }
  }
}
```

That prints `2027-01-15: 980.00 takes the discount`. A `Receipt` may have a `latest` and an
`at_least`. Then check `week.counts_on` before paying, and `plan.risks` for obligations at risk. A
`Bill` may have a `promised` date, and `plan.broken_promises` lists those that aren't kept.

## What's proved, and what's only tested

The proofs say that a plan's payments are safe, and that the plan describes them truly. They don't say
that the right bills are paid, since a plan that paid nobody would meet them all. Cash here leaves out
the late fees and interest that the plan runs up.

**These rules are checked on every plan.** The planner only proposes payments. The ledger checks them,
and if they fail, the program panics and gives no plan. It's proved that when they pass:
- Projected cash and safe cash are at least zero from each payment on, after all of the listed
  obligations. They're at least the cushion, unless the payment is marked as using it.
- A payment has that mark only if an essential supplier would stop delivering without it. Unless it
  takes a discount, it couldn't be a week later, or a cent less where partial payments are accepted.
- No bill is paid while it's disputed or before it's issued. Partial payments go only to suppliers who
  accept them, and a discount is taken only as the supplier's terms offer it.
- For each bill, what's paid, discounted and deferred adds up to it exactly.

**These are proved** of the library's `Books` and `Plan`, and of the command:
- The books hold each item that they accept as it was entered.
- The weekly lists hold each payment once. Their balances, deferrals, prices and stops follow from the
  payments and the suppliers' terms. A payment does what its reason says, though the interest that it
  avoids may be under a cent. The reason "is due" is only tested.
- The plan lists just the obligations that can't be met, those at risk and the broken promises.
- If the receipts that a list of payments counts on have come in full, and no other does worse than its
  worst, paying it and the earlier lists never overdraws the account on that day or later. Unless the
  list is all from the cushion, it keeps the cushion too.
- Once the books are read, the command exits with 1 if an obligation can't be met and with 0 if they
  all can, unless its output is lost.

**The rest is only tested,** mostly on random books and against a separate day-by-day model:
- The choice of payments, which is items 2 to 6 at the top of this page, is compared with every other
  plan on small books, and with plans that are known to be right on larger ones.
- Tests check that the planner finishes, that its payments pass the ledger's check, and that one is
  marked as using the cushion only if safe cash is below it.
- Tests also cover reading the CSV files, refusing bad input, the plan's total cost, and all that's
  printed, including the warnings.

To run the proofs and the tests, use `stet prove --thorough` and `stet test --thorough --scripts`.

## The code

| In src/ | What it does |
|-|-|
| books, terms, cash, debts | These hold the books, and work out prices, balances and what's owed. |
| planner | This runs two stages, essentials and remainder, which change a draft by means of deadlines, search, deliveries, moves and cover. |
| ledger | This checks every plan's payments against the rules. |
| plan | This gathers weekly, shortfalls, risk and promises, which are worked out from the ledger alone. What's proved of it is in its claims, weekly_spec and guarantees. |
| main, input, report, export | These are the command, whose tests are in main.tests and command/. |
| samples, drawn, sheets, model | These help the tests. The first three make books, and the last is the slow model. |
