# Notes

## Open questions about the spec
- **Which payments are "optional"?** Taken to be all but those that an essential supplier needs in
  order to keep delivering. Only those may use the cushion, and even they never overdraw the account.
- **Does the waiting limit outrank the cushion?** Taken as no. A bill that can't be paid within the
  limit without using the cushion waits longer, and the plan says so.
- **Are late fees and interest paid out of the plan's cash?** Taken as no, since paid and deferred
  amounts have to equal the bills exactly. They're the price of a deferral, and become a bill of
  their own when the supplier charges them.
- **Does the waiting limit outrank cost, however large?** Taken as yes. On one book of 200 bills, the
  plan costs 5,000 more so that one bill of under 1,000 stays within the limit. The alternative is a
  price for each day beyond it.
- **If the limit can't be met for everyone, who waits?** Taken to be the newer debts. So 50,000 that's
  already beyond it takes every spare cent in partial payments, while a bill for 20 goes beyond it
  too. The alternative is to keep as many suppliers as possible within it.
- **Should cash be kept for what essential suppliers need after the plan's last week?** Taken as no,
  since the receipts that would pay them may not be listed. So a one-week plan can spend on an
  ordinary bill what next week's deliveries need. The alternative is to protect those bills as
  payrolls are, and pay others less.
- **Is a good plan enough?** Taken as yes. README.md says what the search can miss. The alternative is
  a longer or an exact search, which could take minutes or far more.
- **Should a partial payment have a least size?** Taken as no, so a plan may list one of 0.01.

## Rules that must always hold
1. No supplier is paid with money that a coming payroll or other fixed obligation needs.
2. No optional payment takes projected cash below the cushion, on its own day or any later one. A
   payment is optional unless an essential supplier who delivers would stop without it.
3. A disputed bill is never paid.
4. A supplier who doesn't accept partial payments gets a whole bill at once, or nothing.
5. For every bill, what's paid, the discount taken and what's deferred add up to it, to the cent.
6. Cash goes first to keeping essential suppliers delivering, then to those who would wait beyond the
   limit, and then to where it avoids the most cost. A stop or an overlong wait is always reported.
7. The price shown for a deferral is what the supplier's terms charge for it.
8. A discount is taken only as the supplier's terms offer it.
9. The weekly lists hold each of the plan's payments once, and no others.
10. A payroll or other obligation that can't be met is always reported.

## Other rules
- Payments are made once a week. A bill that's left unpaid on one payment day waits until the next, and
  its price, its lateness and its supplier's deliveries are judged by that.
- Cash is judged at the end of each day, so a receipt can be spent on the day that it's expected.
- A plan looks after suppliers only up to the first payment day after its last. It keeps nothing back
  for what they need later, so it should be made again each week.
- If an obligation would overdraw the account with no supplier paid, nobody is paid on or before that
  day. The plan never drops one obligation to meet another.
- A payment from the cushion is made in the last week that deliveries allow, and is no larger than they
  need. One that takes a discount may be sooner, and settles its whole bill. Its reason may then be
  "takes the discount", though deliveries depend on it in a later week.
- Use of the cushion is measured by how far each week's lowest balance is below it, added up over the
  weeks. The last week takes in every day after the plan.
- If essential suppliers can't all be kept delivering, the plan makes their stop costs least, and then
  their stopped weeks fewest.
- If the waiting limit can't be met, each amount counts by how far past the limit it is, so the oldest
  debts come first.
- A discount is on the whole amount that was entered, is rounded down, and is taken by the payment that
  settles the bill within the discount days.
- A late fee is charged once, when a bill goes past due. It isn't counted for a bill that was past due
  before the start.
- Interest is simple, accrues daily on a 30-day month, and is rounded to the cent for each week.
- A disputed bill uses up credit and counts as deferred, but it's never late and never stops deliveries
  by its age.
- A bill that's issued in the future uses up credit from its own week, and can't be paid before its date.
  If it loses its discount or falls due before the next payment day, that's priced as a deferral.
- Only an essential supplier's stop gets a warning. Others are in the weekly lists and in
  `--csv deferrals`, so `--csv payments` doesn't show them.
- Names and invoice numbers are compared without regard to case. A repeated supplier, or a repeated
  invoice for one supplier, is refused.
- A negative amount, such as a credit note, is refused, though the opening cash may be negative. So is
  a receipt or an obligation that's dated before the start.
- So that totals fit in 64 bits, a plan has at most 520 weeks, percentages are under 100, and the amounts
  in the books add up to at most ten trillion.
