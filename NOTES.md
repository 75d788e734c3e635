# Notes

## Open questions about the spec
None.

## Rules that must always hold
1. No supplier is paid with money that a coming payroll or other fixed obligation needs. Every
   payment needs safe cash (see README.md) of at least zero on its payment day and each later one.
2. No optional payment takes projected cash or safe cash below the cushion, on its own day or any later
   one. A payment is optional unless an essential supplier who delivers would stop without it.
3. A disputed bill is never paid.
4. A supplier who doesn't accept partial payments gets a whole bill at once, or nothing.
5. For every bill, what's paid, the discount taken and what's deferred add up to it, to the cent.
6. Cash goes first to keeping essential suppliers delivering, then to promised bills, then to those who
   would wait beyond the limit, and then to where it avoids the most cost. A stop or an overlong wait
   is always reported.
7. The price shown for a deferral is what the supplier's terms charge for it.
8. A discount is taken only as the supplier's terms offer it.
9. The weekly lists hold each of the plan's payments once, and no others.
10. A payroll or other obligation that can't be met is always reported.
11. If the receipts that a list of payments counts on have come in full, and no other does worse than
    its worst, then paying it and the earlier lists never overdraws the account on that day or later.
    If the list has an optional payment, it keeps the cushion too.
12. Every obligation that's at risk is reported, and no other is called so.
13. Books with no doubtful receipt get the plan that expected cash alone would give them. Allowing for
    doubt changes none of their payments.
14. Every promise that falls before the plan ends is either kept or reported, and never both.
15. Allowing for promises changes nothing in the plan for books that have none.
16. A heading that's nearly an optional column's, by the rule in README.md, never gets a plan.
17. No essential supplier stops, and no cushion is used, where spare cash would plainly keep it
    delivering. README.md says what can be missed.
18. Saving money never comes ahead of a promise or the waiting limit, however long the plan.

## Other rules
- A promise doesn't outrank rules 1 to 4. A promised payment is optional, so it never uses the cushion,
  and a disputed bill isn't paid even if it was promised. The promise is then reported as broken.
- If there isn't cash for every promise, the plan breaks as few as it can. So two small ones come before
  a large one, and one that can still be kept comes before one that's already broken.
- A broken promise still comes ahead of the waiting limit and any cost. Its bill is paid as soon as
  there's cash, and in part if its supplier accepts that.
- Once as few promises as possible are broken, each amount counts by how far past its promise it is.
- The waiting limit outranks any cost, however large, but not the cushion. A bill that can't be paid
  within the limit without using the cushion waits longer, and the plan says so.
- Late fees and interest aren't paid out of the plan's cash. They're the price of a deferral, and
  become a bill of their own when the supplier charges them.
- A good plan is enough, and it needn't be the best.
- A partial payment has no least size, so a plan may list one of 0.01.
- Payments are made once a week. A bill that's left unpaid on one payment day waits until the next, and
  its price, its lateness and its supplier's deliveries are judged by that.
- Cash is judged at the end of each day, so a certain receipt can be spent on the day that it's
  expected. A doubtful one that's dated on a payment day is still taken at its worst on that day.
- A week with no payments counts on nothing, and promises nothing: an obligation may still be at risk,
  or an earlier list may have counted on a receipt.
- A plan looks after suppliers only up to the first payment day after its last. It keeps nothing back
  for what they need later, even if they're essential, so it should be made again each week.
- If an obligation would overdraw the account with no supplier paid, nobody is paid on or before that
  day. The plan never drops one obligation to meet another.
- A payment from the cushion is made in the last week that deliveries allow, and is no larger than they
  need, even if its bill was promised for sooner. One that takes a discount may be sooner, and settles
  its whole bill. Its reason may then be "takes the discount" or "was promised", though deliveries
  depend on it in a later week.
- Use of the cushion is measured by how far each week's lowest balance is below it, added up over the
  weeks. Receipts are taken as they are for that week's safe cash. The last week takes in every later
  day, and so does one whose safe cash, with no supplier paid, is less than the next week's.
- If essential suppliers can't all be kept delivering, the plan makes their stop costs least, and then
  their stopped weeks fewest.
- If the waiting limit can't be met, each amount counts by how far past the limit it is, so the oldest
  debts come first, even if a large one keeps a small one waiting beyond the limit too.
- A discount is on the whole amount that was entered, is rounded down, and is taken by the payment that
  settles the bill within the discount days.
- A late fee is charged once, when a bill goes past due. It isn't counted for a bill that was past due
  before the start.
- Interest is simple, accrues daily on a 30-day month, and is rounded to the cent for each week.
- A disputed bill uses up credit and counts as deferred, but it's never late and never stops deliveries
  by its age.
- A bill that's issued in the future uses up credit from its own week, and can't be paid before its date.
  If it loses its discount or falls due before the next payment day, that's priced as a deferral.
- Only an essential supplier's stop gets a warning. Others are in the weekly lists and in
  `--csv deferrals`, so `--csv payments` doesn't show them.
- Names and invoice numbers are compared without regard to case. A repeated supplier, or a repeated
  invoice for one supplier, is refused.
- A negative amount, such as a credit note, is refused, though the opening cash may be negative. So is
  a receipt or an obligation that's dated before the start.
- So that totals fit in 64 bits, a plan has at most 520 weeks, percentages are under 100, and the amounts
  in the books add up to at most ten trillion.
