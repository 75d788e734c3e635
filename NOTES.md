# Notes

## Open questions about the spec
- **Which payments are "optional"?** Taken to be all but those that an essential supplier needs in
  order to keep delivering. Only those may use the cushion, and even they never overdraw the account.
- **Does the waiting limit outrank the cushion?** Taken as no. A bill that can't be paid within the
  limit without using the cushion waits longer, and the plan says so.
- **Are late fees and interest paid out of the plan's cash?** Taken as no, since paid and deferred
  amounts have to equal the bills exactly. They're the price of a deferral, and become a bill of
  their own when the supplier charges them.

## Rules that must always hold
1. No supplier is paid with money that a coming payroll or other fixed obligation needs.
2. No optional payment takes projected cash below the cushion, on its own day or any later one.
3. A disputed bill is never paid.
4. A supplier who doesn't accept partial payments gets a whole bill at once, or nothing.
5. For every bill, what's paid, the discount taken and what's deferred add up to it, to the cent.
6. Cash goes first to keeping essential suppliers delivering, then to those who would wait beyond the
   limit, and then to where it avoids the most cost. A stop or an overlong wait is always reported.
7. The price shown for a deferral is what the supplier's terms charge for it.
