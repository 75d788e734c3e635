# Reviews

## 2027-01-08, of cf5cc20

Two bugs, both of which break a promise that there's cash to keep. The warning is given each time.
Nothing was found that touches payroll, the cushion, disputed bills or the sums.

### What was tried
- 200,000 random books of up to 20 bills, through the command, against a separate model: safe cash,
  the cushion mark, discounts and the warnings of promises, and the total cost for a tenth of them.
  No plan was bettered by moving one bill, nor, on the smallest books, by any plan of whole bills.
- 4,000 books with no promise before the plan's end print what they did before the ticket.
- Books built from a known good plan, of up to 260 bills. These found the bugs.
- Promises at each edge of the issue date, the start, a week and the plan's end.
- Odd CSV: a byte order mark, line ends, repeated rows and headings, short and long rows, quotes,
  formulas, control characters, and the largest amounts and dates. There was no panic.
- 2,000 bills over 13 weeks took up to 4 s, and 20,000 took 48 s. The library was called from another
  project.

### Bugs
README.md said that the search can break a promise that another plan keeps, and cited 1,000 bills with
no cash to spare. These count as bugs all the same: there's just one promise, the books are small, and
the right plan is simply to pay it. Below are the files' rows, with columns in README.md's order.
Files that aren't shown have only their headings.

**1. An essential supplier's small bills are paid in place of the large one that it was promised.**

    suppliers.csv  Mill,30,,,,,3050,,1000,yes,no
    bills.csv      Mill,M1,2027-01-01,,100,,          (30 of these, M1 to M30)
                   Mill,BIG,2027-01-04,,3050,,2027-01-11
    --start 2027-01-08 --cash 4050 --cushion 1000 --weeks 2

- Right: pay BIG on 01-08. That keeps the promise, the credit limit and the cushion. The ticket says
  that a promised bill is settled in time, and NOTES.md that the plan breaks as few as it can. It's
  what the program does if Mill isn't essential.
- Seen: it pays the 30 small bills on 01-08, though none is due or promised. It never pays BIG, and
  warns "Mill BIG was promised by 2027-01-11, and isn't paid by then."
- Cash needn't be exact. Mill was given 20 bills of 50 to 500, with BIG and the limit 5% above their
  sum. With 40 bills from others, and spare cash 10% above BIG, the promise broke in 20 of 20 books.
  With 80 from others, it broke in 20 of 20 at 30% above, and in 13 of 20 at 50%.

**2. In a long plan, an essential supplier's discounts come ahead of a promise and the waiting limit.**

    suppliers.csv  Mill,14,3,10,,,,0,1000,yes,no
                   Oven,30,,,,,,,,no,no
    bills.csv      Mill,M1,2027-01-01,,100,,          (60 of these, M1 to M60)
                   Oven,1094,2027-01-04,,6000,,2027-01-11
    receipts.csv   Hotel,2027-01-15,50000,,
    --start 2027-01-08 --cash 7000 --cushion 1000 --weeks 52

- Right: pay Oven on 01-08, and Mill in full on 01-15. Nobody stops, and the cushion is whole. A
  promise comes "ahead of the waiting limit and of any cost". It's what the program does with
  `--weeks 8` or `26`.
- Seen: it spends on Mill's bills on 01-08 ("takes the discount"), pays Oven on 01-15, and warns that
  the promise is broken.
- With Oven's row as `Oven,1094,2026-10-12,,6000,,` it does the same, and warns that Oven waits beyond
  the limit. NOTES.md says that the limit "outranks any cost, however large".

### Known gaps, for the owner to decide
README.md or NOTES.md names each of these, and each was seen. Unless a line says otherwise, cash is
1,000, the cushion is 100, and the plan is for 3 weeks from 2027-01-08.

1. **A misspelled optional heading is ignored, which can put payroll at risk.** A receipt of 1,000 on
   01-12 has 0 under `at least`, and wages of 1,000 fall on 01-15. The plan pays a bill of 900 on 01-08,
   with no warning. Under `at_least`, it waits. A `promised` heading that ends in a no-break space looks
   right, and drops every promise. Should near misses be refused, or ignored columns be named?
2. **Nothing is kept back, or said, for the week after the plan.** A bill of 900 that costs nothing to
   defer takes all the cash. Another 900, promised for 01-29, gets no warning. Nor does one that stops
   an essential supplier in that week.
3. **A promise is broken though keeping it leaves the same lowest cash.** With cash of 1,200 and a
   cushion of 1,000, an essential bill of 500 that was promised by 01-11 is paid from the cushion on
   01-22, when deliveries need it.
4. **A promise that's already broken takes all the cash.** A bill of 5,000, promised by 01-07, gets a
   part payment of 900, while a bill of 100 runs up a late fee of 200. Likewise, a part payment on an
   old 9,000 keeps a bill of 20 beyond the waiting limit.
5. **A distant obligation stops every payment.** With tax of 2,000 on 12-15 and no receipts listed, an
   essential supplier stops for want of 10. Both get warnings, and it exits with 1.
6. **Late fees aren't in projected cash.** A plan that ran up a fee of 200 showed a lowest balance of
   100 after payroll, with no warning.
7. **An essential stop may be avoidable.** With 20 bills, and cash that fitted one choice of discounts
   to the cent, 80 of 100 books had a stop. With 1.00 more, none did.
8. **Smaller things.** `--csv payments` says nothing of a stop that costs 5,000 a week, if its supplier
   isn't essential. With cash of 100.01, a list has a payment of 0.01.
