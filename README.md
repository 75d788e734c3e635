# Which Bills to Pay

A library, and a command that drives it, for a business with more bills than cash. It chooses whom to
pay each week, and prices each deferral. Cash goes, in this order, to:

1. payrolls and other fixed obligations, however far ahead they're listed;
2. the least that keeps essential suppliers delivering, which may use the cushion;
3. bills that were promised by a date;
4. bills that would otherwise wait beyond the limit;
5. whatever avoids the most in lost discounts, late fees, interest and stopped deliveries;
6. any other bill, as it falls due.

What can't be protected is listed in warnings at the top of the plan. NOTES.md has the finer rules.

## The command

    stet build
    tmp/main example --start 2027-01-08 --cash 6500 --cushion 2000 --weeks 4 --wait-limit 45

That prints [example/plan.txt](example/plan.txt). `--start` is the first payment day, `--cash` is the
balance as that day begins, and `--wait-limit` is in days past due. Without the last two options, it
plans 8 weeks with a limit of 60 days. Add `--csv payments` or `--csv deferrals` to print just that
list, with the warnings on standard error.

It exits with 1 if it printed a plan in which a payroll or another obligation can't be met, with 2 for
bad input, and with 3 if standard output couldn't be written.

The folder has four files, like those in [example/](example). Every column but `promised`, `latest`
and `at_least` has to be there, and others are ignored. A column marked ? may have blank cells. Write
dates as 2027-01-08, amounts as 1234.50, and yes or no for the rest.

| File | Columns |
|-|-|
| suppliers.csv | `name`, `net_days`, `discount_percent`?, `discount_days`?, `late_fee`?, `monthly_interest_percent`?, `credit_limit`?, `stop_after_days`?, `stop_cost`?, `essential`?, `accepts_partial`? |
| bills.csv | `supplier`, `invoice`, `issued`, `due`?, `amount`, `disputed`?, `promised`? |
| receipts.csv | `name`, `date`, `amount`, `latest`?, `at_least`? |
| obligations.csv | `name`, `date`, `amount`, `payroll`? |

A heading may be in any case, with spaces around it. One that's nearly an optional column's is refused
as bad input, with the right spelling. Taking only its letters, and ignoring case, it's refused if:
- the bills have no `promised` column, and it contains "promise";
- the receipts have no `latest` column, and it contains "latest";
- the receipts have no `at_least` column, and it contains "atleast".

So "Promise date" and "At least" are caught. **Other misspellings go unnoticed:** a column that's
headed `promsed` or `minimum` is ignored like any other extra one.

A supplier stops delivering while it's owed more than `credit_limit`, or while a bill is more than
`stop_after_days` past due. `stop_cost` is what a week of that costs the business. A blank `due` is
`net_days` after `issued`. Give each payroll a row of its own, including the first one after the last
payment day, since only those that are listed are protected.

## Promises

If you've told a supplier "You'll have it by the 20th", put that date in the bill's `promised`. It
can't be before the bill's issue. The plan settles the bill by the last payment day on or before that
date, even if it isn't due. If there's no such day, or no cash by then, it's paid as soon as it can
be, and in part if its supplier accepts that. It may be paid sooner for any of the usual reasons, and
takes any discount that it earns. Its due date and the price of deferring it don't change.

A payment's reason is "was promised" (`promised` in the CSV) if the next payment day would be too
late, unless it keeps deliveries coming. A promise never gets the cushion or payroll's money, and
doesn't get a disputed bill paid. Each bill that's still owed at the end of its promised date gets a
warning, which doesn't change the exit code.

    Oven Repair 1094 was promised by 2027-01-07, and isn't paid by then.

A promise for the first payment day after the plan, or later, changes nothing and gets no warning.

## Receipts that may come late or short

`latest` is the last day that a receipt may come, by default its date. `at_least` is the least that
will come, by default its amount, and may be 0. At its *worst*, a receipt brings `at_least` on
`latest`, and it's *doubtful* if that isn't what's expected. The summary counts the doubtful ones.
Check that row, since not every misspelled heading is caught.

Payments come out of *safe cash*. On a payment day, that's the lowest balance from then on, with its
list and the earlier ones paid, taking receipts dated before that day as expected, and all others at
their worst. Every payment needs safe cash of at least zero on its own payment day and each later
one, and an optional payment needs the cushion. A payment that deliveries need is "from the cushion"
if safe cash is below the cushion on any of those days. Printed balances, the lowest cash,
obligations that can't be met and exit codes go by expected receipts.

If every receipt at its worst would leave a list below the cushion (or below zero, if it's all from
the cushion), it names the earlier receipts that may still be missing. In `--csv payments`, its rows
have `counts_on_receipts` true.

    Counts on Hotel: 4,000.00, expected 2027-01-12

**Before you pay a list, check the receipts that it counts on. If one hasn't come in full, plan again
before paying.** Start from that day's real cash. Give what's still to come a new date, and a
`latest` or `at_least` if it's still in doubt.

An obligation is *at risk*, and gets a warning, if it can be met as expected, but its day would end
overdrawn with every receipt at its worst and no supplier paid.

## Limits

- An amount of `5.200` is read as 5.20. Write amounts with no mark between the thousands.
- A receipt that's entered twice is counted twice.
- The order of the rows can change a plan and its cost.
- A plan looks after suppliers only up to the first payment day after its last. It keeps nothing back
  for what they need later, even if they're essential, so make it again each week.
- Late fees and interest aren't paid out of the plan's cash. They're the price of a deferral, and
  become a bill of their own when the supplier charges them.

## The library

Add it to a Stet project with `stet add THIS_FOLDER local/bills_to_pay`. Then fill in a `Books`
(src/books.stet), and make a `Plan` of it (src/plan.stet):

```stet
import local/bills_to_pay { Bill, Books, Plan, Policy, Supplier }
import time { Date }

fn main() {
  start = Date.of(2027, 1, 8) else panic("that's a date")
  var books = Books(Policy { start, weeks: 4, cash: 1500, cushion: 500, wait_limit: 60 })
  books.add_supplier(Supplier { name: "Mill", discount: 2, discount_days: 10 })
  books.add_bill(Bill { supplier: "Mill", invoice: "M-1", issued: start, amount: 1000 })

  for week in Plan(books).weeks {
    for listed in week.payments {
      Console.print("{week.date}: {listed.payment.amount} {listed.reason.text}")
    }
  }
}
```

That prints `2027-01-15: 980.00 takes the discount`. A `Receipt` may have a `latest` and an
`at_least`. Then check `week.counts_on` before paying, and `plan.risks` for obligations at risk. A
`Bill` may have a `promised` date, and `plan.broken_promises` lists those that aren't kept.

The planner (planner, deadlines, search, moves, cover and draft) only proposes payments. The ledger
holds the rules, and every plan's payments pass through it. The weekly lists are worked out from the
ledger alone.

## What's proved, and what isn't
The proofs say that a plan's payments are safe, and that the plan describes them truly. They don't say
that the right bills are paid: a plan that paid nobody would meet them all. So items 2 to 6 at the top
of this page are only tested, as is that the program finishes and doesn't panic. Cash, in every rule
below, leaves out the late fees and interest that the plan runs up.

**Checked on every plan.** The ledger checks the payments, and if they fail, the program panics and
gives no plan. It's proved that for payments which pass:
- Projected cash is at least zero on the day of each payment and on every later day, after all of
  the listed payrolls and obligations.
- So is safe cash, on that payment day and each later one.
- Both are at least the cushion on those days, unless the payment is marked as using the cushion.
- A payment has that mark only if an essential supplier would stop delivering without it. Unless it
  takes a discount, it couldn't be a week later, or a cent less where partial payments are accepted.
  A plan that paid other bills might still use less of the cushion.
- No disputed bill is paid, and no bill is paid before it's issued.
- A supplier who refuses partial payments gets only payments that settle a whole bill.
- A discount is the supplier's percentage of the bill, rounded down. It's taken only within the
  discount days, and only if the whole bill is settled by then.
- For each bill, what's paid, discounted and deferred adds up to it exactly, and it isn't overpaid.

**Proved,** of the library's `Books` and `Plan`:
- The books hold each item that they accept as it was entered. A bill is held under the one supplier
  that it names, and is due on its own date or else by that supplier's terms. Which names count as
  the same is left to Stet's `unicode.name_key`.
- The weekly lists hold each of the ledger's payments once, on its own day, and no others. What's
  still owed on a bill and the day's balance are right, and so is the plan's lowest balance.
- A payment that's said to keep deliveries coming, take a discount or avoid late charges does so, and
  one that "can't wait any longer" is for a bill that would be over the limit by the next payment day.
  The interest that's avoided may be less than a cent.
- A payment's reason is "was promised" only if the next payment day is after its bill's promised
  date. Every such payment has that reason, or else "keeps deliveries coming".
- Every promise that falls before the plan ends is either kept by the weekly lists or listed as
  broken, and never both. Nothing else is listed as broken, and the list is in the order entered.
- Each week lists just the undisputed bills that are left unpaid while they're past due or lose a
  discount. For each, the amount, lost discount, late fee, interest, days late and mark for the
  waiting limit follow the supplier's terms and the policy. A bill's fee and lost discount are each
  in one week's price at most.
- Each week lists just the suppliers who stop delivering, with their stop costs.
- An obligation is listed as a shortfall just when the account is overdrawn at the end of its day.
  That much would be missing even if no supplier were paid.
- Each list names just the receipts that it counts on (see "Receipts that may come late or short").
  If those have come in full, and no other does worse than its worst, paying it and the earlier lists
  never overdraws the account on that day or later. Unless the list is all from the cushion, it keeps
  the cushion too. This says nothing of a week with no payments.
- Just the obligations that are at risk are listed as such, each with what could be missing.

**Proved,** of the command: the list of warnings begins with a line for each shortfall, and then one
for each obligation at risk. It has a line for each broken promise. Once the books are read, it exits
with 1 if there's a shortfall and with 0 if there's none, or with 3 if the output is lost. What those
lines say, and that they're printed, is only tested. So are the warnings about the cushion, essential
stops and the waiting limit.

**Only tested,** mostly on random books and against a separate day-by-day model:
- That the planner's payments pass the check, and that one is marked as using the cushion only if
  safe cash is below it.
- That books with no doubtful receipt are planned by their expected balances alone.
- That a promise is kept if there's cash for it after all that the plan pays to essential suppliers
  and on other promised bills. That a kept one gets no line in the warnings.
- That no bill waits beyond the limit for cash that goes to a bill with no promise, essential supplier
  or limit of its own to meet.
- That a promise for after the plan changes no payment. In a single run on 20,000 random books with
  no other promises, the command printed just what it did before there were any.
- The order of the receipts that a list counts on, and of the obligations at risk.
- That a payment is given its weightiest reason, so that one which this week's deliveries need says
  so. That a bill which "is due" is. The plan's total cost.
- Reading the CSV files, which headings are refused, and which other items the books accept or refuse.
- Printing. The command is run on random books, and its lists and warnings are compared with the plan
  and the model. The summary, the reasons and the table of every bill are compared only on fixed
  books.
- The choice of payments. It's a search, and **doesn't promise the best plan**.
  - The tests try every plan on 1,500 small books, and find none that's better: 500 of whole bills,
    500 of a few cents that are split in every way, and 500 that are split in round amounts. Where
    deliveries need the cushion, they compare only the essential stops. On 300 more, no plan of whole
    bills uses less of the cushion. The 500 of whole bills are tried with doubtful receipts too.
    Those and the 500 of a few cents are also tried with promises.
  - On books of up to 24 bills with no credit limits, deliveries, promises and the waiting limit are
    kept when there's just cash enough for that with no discounts, or with all of them.
  - On about 200 books of up to 70 bills, with their rows shuffled, it finds a plan that's known
    to be right. They try which bills meet a credit limit, which of up to 6 essential suppliers stop,
    and promises and the waiting limit against cheaper bills and against discounts over 60 weeks.
  - **It can still report a stop, a broken promise or an overlong wait that some other plan avoids,**
    or use the cushion where that plan doesn't. These are the places to expect it:
    - Cash fits one particular choice of whole bills almost to the cent. Under a credit limit, it
      doesn't try every choice among more than 10 bills. With no cent to spare, about 7 in 10 such
      books used the cushion, by a few dollars at most. With 5.00 to spare, none did.
    - Cash fits one particular choice of discounts. If that was to the cent, runs by hand saw a stop
      or a wait in up to 8 of 10 books. With 0.5% more cash, that was under 1 in 100.
    - Many essential suppliers can't all be paid. They're traded at random, so a choice with cheaper
      stops can be missed, though runs by hand on up to 12 suppliers saw none. Between choices whose
      stops cost the same, it may not find the one that keeps more promises.
    - There isn't cash for every promise or overlong wait. It takes promises smallest first and waits
      oldest first, and then trades a few bills at a time, so another mix may do better.
    - A large book misses very many of those: some hundreds in 2,000 bills, or some dozens in 20,000.
      The rest still get any cash that only saved money, but no discounts are taken for them, and they
      may not take the place of other bills under a credit limit.
  - A single run on 60,000 small books with partial payments found a cheaper plan for 2. On books of
    200 to 1,000 bills, a much longer search has saved up to 6% more. Where cash barely meets the
    waiting limit, a plan has cost half as much again as another that met it.

The same books always get the same plan. Over 13 weeks, 200 to 2,000 bills take 2 to 15 seconds, and
20,000 take 30 to 110. Longer plans of 200 bills have mostly taken under 10 seconds, even for 520
weeks, and up to 20. Over 520 weeks, 4,000 doubtful receipts add half a second, and 100,000 add 15 to 20.
