# Notes

## Open questions about the spec
None.

## Rules that must always hold
README.md explains safe cash, doubtful receipts and what a list counts on.

1. No supplier is paid with money that a coming payroll or other fixed obligation needs. Every
   payment needs safe cash of at least zero on its payment day and each later one.
2. No optional payment takes projected cash or safe cash below the cushion, on its own day or any later
   one. A payment is optional unless an essential supplier who delivers would stop without it.
3. A disputed bill is never paid.
4. A supplier who doesn't accept partial payments gets a whole bill at once, or nothing.
5. Within rules 1 to 4, cash goes first to keeping essential suppliers delivering, then to promised
   bills (even if the promise is already broken), then to bills that would wait beyond the limit, and
   then to where it avoids the most cost. That order holds however large the cost or long the plan.
   No essential supplier stops, and no cushion is used, where spare cash would plainly keep it
   delivering. README.md says what the search can miss.
6. For every bill, what's paid, the discount taken and what's deferred add up to it, to the cent. The
   weekly lists hold each of the plan's payments once, and no others.
7. A discount is taken only as the supplier's terms offer it, and the price shown for a deferral is
   what those terms charge for it.
8. If the receipts that a list of payments counts on have come in full, and no other does worse than
   its worst, then paying it and the earlier lists never overdraws the account on that day or later.
   If the list has an optional payment, it keeps the cushion too.
9. Every stop, overlong wait and obligation that can't be met is reported. So is every obligation
   that's at risk, and no other is called so. Every promise that falls before the plan ends is either
   kept or reported, and never both.
10. A heading that's nearly an optional column's, by the rule in README.md, never gets a plan.

## Other rules

### When there isn't enough
- If an obligation would overdraw the account with no supplier paid, nobody is paid on or before that
  day. The plan never drops one obligation to meet another.
- If essential suppliers can't all be kept delivering, the plan makes their stop costs least, and then
  their stopped weeks fewest.
- If there isn't cash for every promise, the plan breaks as few as it can. So two small ones come before
  a large one, and one that can still be kept comes before one that's already broken. After that, each
  amount counts by how far past its promise it is.
- If the waiting limit can't be met, each amount counts by how far past the limit it is, so the oldest
  debts come first, even if a large one keeps a small one waiting beyond the limit too.
- A partial payment has no least size, so a plan may list one of 0.01.

### The cushion
- A payment from the cushion is made in the last week that deliveries allow, and is no larger than they
  need, even if its bill was promised for sooner. One that takes a discount may be sooner, and settles
  its whole bill. Its reason may then be "takes the discount" or "was promised", though deliveries
  depend on it in a later week.
- Use of the cushion is measured by how far each week's lowest balance is below it, added up over the
  weeks. Receipts are taken as they are for that week's safe cash. The last week takes in every later
  day, and so does one whose safe cash, with no supplier paid, is less than the next week's.

### Days and weeks
- A bill that's left unpaid on one payment day waits until the next, and its price, its lateness and
  its supplier's deliveries are judged by that.
- Cash is judged at the end of each day, so a certain receipt can be spent on the day that it's
  expected. A doubtful one that's dated on a payment day is still taken at its worst on that day.
- A week with no payments counts on nothing, and promises nothing: an obligation may still be at risk,
  or an earlier list may have counted on a receipt.
- A bill that's issued in the future uses up credit from its own week, and can't be paid before its date.
  If it loses its discount or falls due before the next payment day, that's priced as a deferral.

### Suppliers' terms
- A discount is on the whole amount that was entered, is rounded down, and is taken by the payment that
  settles the bill within the discount days.
- A late fee is charged once, when a bill goes past due. It isn't counted for a bill that was past due
  before the start.
- Interest is simple, accrues daily on a 30-day month, and is rounded to the cent for each week.
- A disputed bill uses up credit and counts as deferred, but it's never late and never stops deliveries
  by its age.

### What's shown
- A payment is given its weightiest reason: this week's deliveries, a promise, the waiting limit, a
  discount, late charges, or else that it's due.
- Only an essential supplier's stop gets a warning. Others are in the weekly lists and in
  `--csv deferrals`, so `--csv payments` doesn't show them.
- The warnings begin with the obligations that can't be met, and then those at risk. Those, and the
  receipts that a list counts on, are in order of date. Broken promises are in the order entered.

### What's refused
- Names and invoice numbers are compared without regard to case. A repeated supplier, or a repeated
  invoice for one supplier, is refused.
- A negative amount, such as a credit note, is refused, though the opening cash may be negative. So is
  a receipt or an obligation that's dated before the start.
- So that totals fit in 64 bits, a plan has at most 520 weeks, percentages are under 100, and the amounts
  in the books add up to at most ten trillion.
