# Reviews

## 2027-01-08, of cf5cc20

Two bugs, both of which break a promise that there's cash to keep. The warning is given each time.
Nothing was found that touches payroll, the cushion, disputed bills or the sums.

### What was tried
- 200,000 random books of up to 20 bills, through the command, against a separate model: safe cash,
  the cushion mark, discounts and the warnings of promises, and the total cost for a tenth of them.
  No plan was bettered by moving one bill, nor, on the smallest books, by any plan of whole bills.
- 4,000 books with no promise before the plan's end print what they did before the ticket.
- Books built from a known good plan, of up to 260 bills. These found the bugs.
- Promises at each edge of the issue date, the start, a week and the plan's end.
- Odd CSV: a byte order mark, line ends, repeated rows and headings, short and long rows, quotes,
  formulas, control characters, and the largest amounts and dates. There was no panic.
- 2,000 bills over 13 weeks took up to 4 s, and 20,000 took 48 s. The library was called from another
  project.

### Bugs
README.md said that the search can break a promise that another plan keeps, and cited 1,000 bills with
no cash to spare. These count as bugs all the same: there's just one promise, the books are small, and
the right plan is simply to pay it. Below are the files' rows, with columns in README.md's order.
Files that aren't shown have only their headings.

**1. An essential supplier's small bills are paid in place of the large one that it was promised.**

    suppliers.csv  Mill,30,,,,,3050,,1000,yes,no
    bills.csv      Mill,M1,2027-01-01,,100,,          (30 of these, M1 to M30)
                   Mill,BIG,2027-01-04,,3050,,2027-01-11
    --start 2027-01-08 --cash 4050 --cushion 1000 --weeks 2

- Right: pay BIG on 01-08. That keeps the promise, the credit limit and the cushion. The ticket says
  that a promised bill is settled in time, and NOTES.md that the plan breaks as few as it can. It's
  what the program does if Mill isn't essential.
- Seen: it pays the 30 small bills on 01-08, though none is due or promised. It never pays BIG, and
  warns "Mill BIG was promised by 2027-01-11, and isn't paid by then."
- Cash needn't be exact. Mill was given 20 bills of 50 to 500, with BIG and the limit 5% above their
  sum. With 40 bills from others, and spare cash 10% above BIG, the promise broke in 20 of 20 books.
  With 80 from others, it broke in 20 of 20 at 30% above, and in 13 of 20 at 50%.

**2. In a long plan, an essential supplier's discounts come ahead of a promise and the waiting limit.**

    suppliers.csv  Mill,14,3,10,,,,0,1000,yes,no
                   Oven,30,,,,,,,,no,no
    bills.csv      Mill,M1,2027-01-01,,100,,          (60 of these, M1 to M60)
                   Oven,1094,2027-01-04,,6000,,2027-01-11
    receipts.csv   Hotel,2027-01-15,50000,,
    --start 2027-01-08 --cash 7000 --cushion 1000 --weeks 52

- Right: pay Oven on 01-08, and Mill in full on 01-15. Nobody stops, and the cushion is whole. A
  promise comes "ahead of the waiting limit and of any cost". It's what the program does with
  `--weeks 8` or `26`.
- Seen: it spends on Mill's bills on 01-08 ("takes the discount"), pays Oven on 01-15, and warns that
  the promise is broken.
- With Oven's row as `Oven,1094,2026-10-12,,6000,,` it does the same, and warns that Oven waits beyond
  the limit. NOTES.md says that the limit "outranks any cost, however large".

### Known gaps, for the owner to decide
README.md or NOTES.md names each of these, and each was seen. Unless a line says otherwise, cash is
1,000, the cushion is 100, and the plan is for 3 weeks from 2027-01-08.

1. **A misspelled optional heading is ignored, which can put payroll at risk.** A receipt of 1,000 on
   01-12 has 0 under `at least`, and wages of 1,000 fall on 01-15. The plan pays a bill of 900 on 01-08,
   with no warning. Under `at_least`, it waits. A `promised` heading that ends in a no-break space looks
   right, and drops every promise. Should near misses be refused, or ignored columns be named?
2. **Nothing is kept back, or said, for the week after the plan.** A bill of 900 that costs nothing to
   defer takes all the cash. Another 900, promised for 01-29, gets no warning. Nor does one that stops
   an essential supplier in that week.
3. **A promise is broken though keeping it leaves the same lowest cash.** With cash of 1,200 and a
   cushion of 1,000, an essential bill of 500 that was promised by 01-11 is paid from the cushion on
   01-22, when deliveries need it.
4. **A promise that's already broken takes all the cash.** A bill of 5,000, promised by 01-07, gets a
   part payment of 900, while a bill of 100 runs up a late fee of 200. Likewise, a part payment on an
   old 9,000 keeps a bill of 20 beyond the waiting limit.
5. **A distant obligation stops every payment.** With tax of 2,000 on 12-15 and no receipts listed, an
   essential supplier stops for want of 10. Both get warnings, and it exits with 1.
6. **Late fees aren't in projected cash.** A plan that ran up a fee of 200 showed a lowest balance of
   100 after payroll, with no warning.
7. **An essential stop may be avoidable.** With 20 bills, and cash that fitted one choice of discounts
   to the cent, 80 of 100 books had a stop. With 1.00 more, none did.
8. **Smaller things.** `--csv payments` says nothing of a stop that costs 5,000 a week, if its supplier
   isn't essential. With cash of 100.01, a list has a payment of 0.01.

## 2027-01-08, a second review, of 8c9fefd

Three more bugs. Two are in how essential suppliers are kept delivering, and one is in the time taken.
The code hasn't changed since the review above, so its two bugs are still open.

### What was tried
- Books whose right answer is plain: which bills to pay under a credit limit, and which essential
  supplier to let stop. These found bugs 1 and 2.
- 3,000 lifelike books of about 40 bills, each planned again with its rows reordered, and with 5% more
  cash. See gap 4.
- 50,000 small books of up to 52 weeks, with mostly essential suppliers, discounts of up to 99.99%, and
  amounts down to a cent. These looked only for a panic or a hang, and found none.
- Many bills from one supplier, which found bug 3, and 100,000 obligations, which took 4 s.
- The example's files cut short at every byte, doubled, swapped, linked, nested, and replaced by the
  program's output. Other encodings, odd amounts and options, and output to a full disk. A file that's
  a link out of its folder is refused, with exit code 2.

### Bugs
README.md says that the search can report a stop that another plan avoids, or use the cushion where it
doesn't, and cites cash that fits to the cent. Bugs 1 and 2 count all the same: the books are small,
there are thousands to spare, and most books of these shapes go wrong. The plan warns of each stop and
of the cushion, so they look unavoidable. Rows are written as in the review above.

**1. An essential supplier stops, or the cushion is spent, when spare cash would keep it delivering.**

    suppliers.csv  Mill,90,,,,,50000,,1000,yes,no
    bills.csv      Mill,L1,2027-01-04,,5000,,         (10 of these, L1 to L10)
                   Mill,S1,2027-01-05,,100,,          (10 of these, S1 to S10)
    --start 2027-01-08 --cash 4500 --cushion 1000

- Right: pay the ten small bills on 01-08. That takes 1,000 of the 3,500 that's spare, and brings Mill
  within its limit. SPEC.md says that it "pays enough to keep essential suppliers delivering". It's what
  the program does if the small bills are dated 01-03.
- Seen: it pays nothing at all, at a cost of 8,000, and warns "Mill is essential, and won't deliver for
  8 weeks, first on 2027-01-08." If Mill isn't essential, the plan is the same, with no warning.
- With `--cash 10000 --cushion 6000`, the small bills would leave 9,000. It pays L1 instead, "from the
  cushion", and leaves 5,000. NOTES.md says that such a payment is no larger than deliveries need.
- With large bills of 4,600 to 6,000 and small ones of 50 to 150, dated at random, Mill stopped in 87 of
  100 books. With cash of 9,000 and a cushion of 6,000, the cushion was used in 94. None needed either.

**2. Two essential suppliers are stopped to keep one, at nearly twice the cost.**

    suppliers.csv  Mill,30,,,,,,0,1000,yes,no
                   Dairy,30,,,,,,0,900,yes,no
                   Eggs,30,,,,,,0,900,yes,no
    bills.csv      Mill,M1,2026-12-01,,1000,,         (6 of these, M1 to M6)
                   Dairy,D1,2026-12-01,,3000,,
                   Eggs,E1,2026-12-01,,3000,,
    --start 2027-01-08 --cash 8500 --cushion 1000

- Right: pay Dairy and Eggs, so that only Mill stops, for 8,000. NOTES.md says that if they can't all be
  kept delivering, "the plan makes their stop costs least". It's what the program does if Mill's 6,000
  is in one, two or three bills.
- Seen: it pays the same 6,000 to Mill. Dairy and Eggs both stop for all 8 weeks, for 14,400.
- With ten Mill bills of 500 to 700, the others' of 2,700 to 3,300, and cash of 7,700, two suppliers
  stopped in 99 of 100 books.

**3. A client that's far behind with one supplier takes a minute or more to plan.**

    suppliers.csv  Mill,30,,,,,,0,1000,yes,no
    bills.csv      Mill,M1,2026-12-01,,100,,          (200 of these, M1 to M200)
    --start 2027-01-08 --cash 3000 --cushion 1000 --weeks 13

- Right: a few seconds. README.md says that over 13 weeks "200 to 2,000 bills take 2 to 8 seconds, and
  20,000 take 30 to 70". On the same machine, test/large.py's books of 200 and 2,000 took 4 s and 8 s.
- Seen: 55 s, to pay 20 of the bills. 2,000 bills with cash of 21,000 took 79 s, and 20,000 with 201,000
  hadn't finished after 6 minutes. Each ran alone. With cash for them all, the 200 take half a second.

### Gaps, for the owner to decide
Each was seen, and none is in the list above. In the first three, there's one overdue bill of 900, the
cushion is 100, and the plan pays that bill on 01-08 with no warning.

1. **A point between thousands can shrink a payroll.** Wages of `5.200` are read as 5.20, though `5.201`
   and `5,200` are refused. Cash of 5,500 is then paid down to 4,600. Should three decimals be refused?
2. **A receipt that's entered twice is spent twice.** With cash of 1,000 and wages of 1,900 on 01-15,
   the bill waits if `Hotel,2027-01-12,1000` is there once, and is paid if it's there twice. A repeated
   bill is refused. Should identical receipts get a warning?
3. **Payroll can depend on a receipt that comes the same day.** With cash of 1,000, and both wages and a
   receipt of 1,000 on 01-08, the list counts on nothing, as NOTES.md allows. Also, if no payroll is
   listed at all, the summary says so, but `--csv payments` doesn't.
4. **The order of the rows can change a plan a lot.** Of the 3,000 books, reordering changed the cost of
   essential stops in 10. In 8 others, one order cost over 30% more, at worst 2,009 against 575. In 3,
   more cash gave a clearly worse plan, at worst 2,302 against 976. NOTES.md says that a good plan is
   enough, but the worst that README.md cites is half as much again.
