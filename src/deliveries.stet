// Pays a supplier what it needs in order to deliver.

import ./cover { Offer }
import ./draft { Draft }
import ./moves

// Which of a supplier's bills are paid first, to bring it within its credit limit.
pub type Choice =
  | oldest
  | in_order([Size])
  | cheapest                 // Those that take least cash.
  | cheapest_for(week: Int)  // The same for a later week, as one large bill may do until then.
  | cheapest_after([Size])   // These bills, and then the cheapest of the rest.

// Ends each of a supplier's stops before the week `end`, or in the whole plan, where that's
// affordable and makes a better plan.
pub fn try_to_end_stops(edit draft: Draft, supplier: Size, choice: Choice, end: Int? = none) {
  at_each_stop(edit draft, supplier, end else draft.policy.weeks, (stopped, week) => {
    if may_afford(stopped, supplier, week) {
      _ = stopped.attempt(trial => restore(edit trial, supplier, week, choice))
    }
  })
}

// Makes a change to a supplier's payments, and then ends each stop that the change caused, whether
// or not there's cash for that.
pub fn without_new_stops(
  edit draft: Draft,
  supplier: Size,
  choice: Choice,
  change: fn(edit Draft),
) {
  before = copy draft.accounts[supplier]
  change(edit draft)
  at_each_stop(edit draft, supplier, draft.policy.weeks, (stopped, week) => {
    if not before.is_stopped(week) { restore(edit stopped, supplier, week, choice) }
  })

  moves.postpone_all(edit draft, supplier, :deliveries_and_deadlines)
}

// Goes through the open weeks before `end`, and acts in each where the supplier is still stopped.
fn at_each_stop(edit draft: Draft, supplier: Size, end: Int, act: fn(edit Draft, Int)) {
  for week in draft.first_open_week..end {
    if draft.accounts[supplier].is_stopped(week) { act(edit draft, week) }
  }
}

// Has a supplier deliver in one week, whether or not there's cash for it.
pub fn restore(edit draft: Draft, supplier: Size, week: Int, choice: Choice) {
  bills = match choice {
    :in_order(listed) => return restore_from(edit draft, supplier, week, listed)
    :oldest => copy draft.accounts[supplier].bills
    :cheapest => cheapest_bills(draft, supplier, week)
    :cheapest_for(later) => cheapest_bills(draft, supplier, max(week, later))
    :cheapest_after(favored) => cheapest_bills(draft, supplier, week, favored)
  }

  restore_from(edit draft, supplier, week, bills)
}

// Settles those of these bills that are too late, and then pays them in order, until the supplier
// is within its credit limit.
fn restore_from(edit draft: Draft, supplier: Size, week: Int, bills: [Size]) {
  for at in bills {
    if draft.items[at].terms.stops_deliveries(week) { moves.pay_down(edit draft, at, week) }
  }

  accepts_partial = draft.accounts[supplier].supplier.accepts_partial
  var paid = List<Size>()
  for at in bills {
    left = draft.accounts[supplier].credit_left(week) else break
    if left >= 0 { break }
    owed = draft.items[at].owed[week]
    if owed == 0 { continue }
    moves.pay_down(edit draft, at, week, if accepts_partial { max(0, owed + left) } else { 0 })
    paid.push(at)
  }

  // A large bill may have made the smaller ones before it unnecessary.
  if not accepts_partial and draft.stage is :essentials {
    for at in reverse paid { moves.postpone(edit draft, at, :deliveries) }
  }
}

// The bills to restore a supplier's deliveries from, in the order that takes least cash. Those that
// are paid anyway come first, and then any that are favored.
fn cheapest_bills(draft: Draft, supplier: Size, week: Int, favored: [Size] = []) -> List<Size> {
  account = draft.accounts[supplier]
  var bills = account.bills.filter(at => {
    item = draft.items[at]
    item.terms.stops_deliveries(week) or item.settled_week() < draft.policy.weeks
  })

  bills.extend(favored)
  if account.supplier.accepts_partial { return bills + account.bills }

  var over_limit = -(account.credit_left(week) else return bills), offers = List<Offer>()
  listed = Set.of(bills)
  for at in account.bills {
    item = draft.items[at]
    clears = item.owed[week]
    if clears == 0 or not item.terms.is_payable(week) { continue }
    if listed.has(at) {
      over_limit -= clears
    } else {
      offers.push(Offer { bill: at, clears, costs: clears - item.terms.discount_in(week) })
    }
  }

  bills + cover.cheapest(offers, over_limit)
}

// Whether there's cash for the least that a stopped supplier could need in this week. Paying its
// bills to find that out would go through every week for each of them.
fn may_afford(draft: Draft, supplier: Size, week: Int) -> Bool {
  if least_to_restore(draft, supplier, week, week) > draft.spare[week] - draft.floor() {
    return false
  }

  tightest = week + (draft.spare[week..].find_min_by(cents => cents) else panic("that's a week"))
  least_to_restore(draft, supplier, week, tightest) <= draft.spare[tightest] - draft.floor()
}

// Restoring deliveries in a week adds at least this much to what's paid by the week `until`.
fn least_to_restore(draft: Draft, supplier: Size, week: Int, until: Int) -> Int {
  account = draft.accounts[supplier]
  var too_late = 0, payable = 0, paid_anyway = 0, discounts = 0
  for at in account.bills {
    item = draft.items[at]
    if item.owed[week] == 0 or not item.terms.is_payable(week) { continue }
    if item.terms.stops_deliveries(week) { too_late += item.owed[until] }
    payable += item.owed[week]
    paid_anyway += item.owed[week] - item.owed[until]
    discounts += item.terms.discount_in(week)
  }

  over_limit = min(payable, -(account.credit_left(week) else 0))
  max(too_late, over_limit - paid_anyway) - discounts
}
