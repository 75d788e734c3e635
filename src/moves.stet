// The changes that the planner makes to a draft. None of them touches a week that's closed.

import ./cover { Offer }
import ./draft { Draft }

// What a bill's payments have to go on achieving when they're put off. Each column is one thing
// that's kept: its promised date, the waiting limit, its due date, its discount or its supplier's
// deliveries.
pub table Keep             | promised: Bool | limit: Bool | due: Bool | discount: Bool | delivering: Bool {
  nothing                  | false          | false       | false     | false          | false
  promise                  | true           | false       | false     | false          | false
  deadlines                | true           | true        | false     | false          | false
  deliveries               | false          | false       | false     | false          | true
  deliveries_and_discount  | false          | false       | false     | true           | true
  deliveries_and_deadlines | true           | true        | false     | false          | true
  everything               | true           | true        | true      | true           | true
}

// Puts a bill's payments off for as long as they still achieve what's to be kept.
pub fn postpone(edit draft: Draft, at: Size, keep: Keep) {
  item = draft.items[at]
  first = draft.first_open_week
  accepts_partial = draft.accounts[item.supplier].supplier.accepts_partial
  var owed = item.owed, most = if first == 0 { item.terms.amount } else { item.owed[first - 1] }
  for week in first..owed.size {
    most = min(most, most_owed(draft, at, week, keep))
    owed[week] = if accepts_partial or most == item.terms.amount { most } else { 0 }
  }

  draft.reschedule(at, owed)
}

// Does the same for each of a supplier's bills.
pub fn postpone_all(edit draft: Draft, supplier: Size, keep: Keep) {
  for at in copy draft.accounts[supplier].bills { postpone(edit draft, at, keep) }
}

// The most that could be owed on a bill in one week, without losing what's to be kept.
fn most_owed(draft: Draft, at: Size, week: Int, keep: Keep) -> Int {
  terms = draft.items[at].terms
  owed = draft.items[at].owed[week]
  loses_discount = owed == 0 and terms.discount_in(week) > terms.discount_in(week + 1)
  if keep.promised and terms.days_past_promise(week) > 0 { return owed }
  if keep.limit and terms.days_over_limit(week) > 0 { return owed }
  if keep.due and terms.days_late(week) > 0 { return owed }
  if keep.discount and loses_discount { return owed }

  account = draft.accounts[draft.items[at].supplier]
  if not keep.delivering or account.is_stopped(week) { return terms.amount }
  if terms.stops_deliveries(week) { return 0 }
  if terms.uses_credit(week) and account.credit_left(week) is some(left) { return owed + left }
  terms.amount
}

// Leaves only those of a bill's payments that deliveries depend on.
pub fn trim(edit draft: Draft, at: Size) {
  if draft.attempt(trial => postpone(edit trial, at, :deliveries)) { return }

  // There may be cash for the bill only with its discount, and then it can't wait as long.
  _ = draft.attempt(trial => postpone(edit trial, at, :deliveries_and_discount))
}

// Pays a bill as soon as there's cash for it, from this week on, but no sooner than does any good.
pub fn pay_when_possible(edit draft: Draft, at: Size, from: Int = 0, may_split: Bool = true) {
  item = draft.items[at]
  splits = may_split and draft.accounts[item.supplier].supplier.accepts_partial

  // A payment is missed in every later week, so this goes backward and keeps the tightest bound.
  var owed = item.owed, affordable = item.terms.amount
  for week in reverse max(from, draft.first_open_week)..owed.size {
    if not item.terms.is_payable(week) { break }
    affordable = min(affordable, cash_for(draft, at, week))
    if affordable >= item.terms.amount - item.terms.discount_in(week) {
      owed[week] = 0
    } else if splits {
      owed[week] = min(owed[week], item.terms.amount - affordable)
    }
  }

  draft.reschedule(at, owed)
  postpone(edit draft, at, :everything)
}

// Pays a bill down to `most` by this week, whether or not there's cash for it.
pub fn pay_down(edit draft: Draft, at: Size, week: Int, most: Int = 0) {
  item = draft.items[at]
  if item.owed[week] <= most or not item.terms.is_payable(week) { return }
  var owed = item.owed
  for edit cents in owed[week..] { cents = min(cents, most) }
  draft.reschedule(at, owed)
}

// Settles a bill on the last payment day for its discount, whether or not there's cash for it.
// Returns false if there's no such day.
pub fn take_discount(edit draft: Draft, at: Size) -> Bool {
  week = discount_week(draft, at) else return false
  pay_down(edit draft, at, week)
  true
}

// If a bill is settled too late for its discount, and there's cash in the weeks between, settles it
// in time. That leaves more for every later week.
pub fn settle_early(edit draft: Draft, at: Size) {
  item = draft.items[at]
  settled = item.settled_week()
  if settled == draft.policy.weeks { return }
  early = discount_week(draft, at) else return
  for week in early..settled {
    if cash_for(draft, at, week) < item.terms.amount - item.terms.discount { return }
  }

  pay_down(edit draft, at, early)
}

fn discount_week(draft: Draft, at: Size) -> Int? {
  terms = draft.items[at].terms
  for week in reverse draft.first_open_week..draft.policy.weeks {
    if terms.is_payable(week) and terms.discount_in(week) > 0 { return week }
  }

  none
}

// The most that could have gone to a bill by this week, without leaving that week short.
fn cash_for(draft: Draft, at: Size, week: Int) -> Int {
  draft.spare[week] - draft.floor() + draft.items[at].paid_by(week)
}

// Pays what a supplier needs in order to deliver this week, whether or not there's cash for it.
// If it's over its credit limit, that's paid off from these bills, in this order.
pub fn restore_deliveries(edit draft: Draft, supplier: Size, week: Int, bills: [Size]) {
  for at in bills {
    if draft.items[at].terms.stops_deliveries(week) { pay_down(edit draft, at, week) }
  }

  accepts_partial = draft.accounts[supplier].supplier.accepts_partial
  var paid = List<Size>()
  for at in bills {
    left = draft.accounts[supplier].credit_left(week) else break
    if left >= 0 { break }
    owed = draft.items[at].owed[week]
    if owed == 0 { continue }
    pay_down(edit draft, at, week, if accepts_partial { max(0, owed + left) } else { 0 })
    paid.push(at)
  }

  // A large bill may have made the smaller ones before it unnecessary.
  if not accepts_partial and draft.stage is :essentials {
    for at in reverse paid { postpone(edit draft, at, :deliveries) }
  }
}

// Restores a supplier's deliveries in each week where that's affordable and makes a better plan.
pub fn keep_delivering(edit draft: Draft, supplier: Size, bills: [Size]) {
  for week in draft.first_open_week..draft.policy.weeks {
    if may_restore(draft, supplier, week) {
      _ = draft.attempt(trial => restore_deliveries(edit trial, supplier, week, bills))
    }
  }
}

// Does the same with the bills that take least cash, up to any `end`. Until the week `ahead`, it
// picks from those that will take least then, since one large bill may do for several weeks.
pub fn deliver_cheaply(edit draft: Draft, supplier: Size, ahead: Int = 0, end: Int? = none) {
  for week in draft.first_open_week..(end else draft.policy.weeks) {
    if not may_restore(draft, supplier, week) { continue }
    bills = cheapest_bills(draft, supplier, max(week, ahead))
    _ = draft.attempt(trial => restore_deliveries(edit trial, supplier, week, bills))
  }
}

// Makes a change to a supplier's payments, and then has it deliver in each week that it did before,
// whether or not there's cash for that.
pub fn pay_afresh(edit draft: Draft, supplier: Size, favored: [Size], change: fn(edit Draft)) {
  before = copy draft.accounts[supplier]
  change(edit draft)
  for week in draft.first_open_week..draft.policy.weeks {
    if draft.accounts[supplier].is_stopped(week) and not before.is_stopped(week) {
      bills = cheapest_bills(draft, supplier, week, favored)
      restore_deliveries(edit draft, supplier, week, bills)
    }
  }

  postpone_all(edit draft, supplier, :deliveries_and_deadlines)
}

// The bills to restore a supplier's deliveries from, in the order that takes least cash. Those that
// are paid anyway come first, and then any that are favored.
fn cheapest_bills(draft: Draft, supplier: Size, week: Int, favored: [Size] = []) -> List<Size> {
  account = draft.accounts[supplier]
  var bills = account.bills.filter(at => {
    item = draft.items[at]
    item.terms.stops_deliveries(week) or item.settled_week() < draft.policy.weeks
  })

  bills.extend(favored)
  if account.supplier.accepts_partial { return bills + account.bills }

  var over_limit = -(account.credit_left(week) else return bills), offers = List<Offer>()
  listed = Set.of(bills)
  for at in account.bills {
    item = draft.items[at]
    clears = item.owed[week]
    if clears == 0 or not item.terms.is_payable(week) { continue }
    if listed.has(at) {
      over_limit -= clears
    } else {
      offers.push(Offer { bill: at, clears, costs: clears - item.terms.discount_in(week) })
    }
  }

  bills + cover.cheapest(offers, over_limit)
}

// Whether a supplier is stopped in a week that has cash for the least that it could need. Paying
// its bills to find that out would go through every week for each of them.
fn may_restore(draft: Draft, supplier: Size, week: Int) -> Bool {
  if not draft.accounts[supplier].is_stopped(week) { return false }
  if least_to_restore(draft, supplier, week, week) > draft.spare[week] - draft.floor() {
    return false
  }

  tightest = week + (draft.spare[week..].find_min_by(cents => cents) else panic("that's a week"))
  least_to_restore(draft, supplier, week, tightest) <= draft.spare[tightest] - draft.floor()
}

// Restoring deliveries in a week adds at least this much to what's paid by the week `until`.
fn least_to_restore(draft: Draft, supplier: Size, week: Int, until: Int) -> Int {
  account = draft.accounts[supplier]
  var too_late = 0, payable = 0, paid_anyway = 0, discounts = 0
  for at in account.bills {
    item = draft.items[at]
    if item.owed[week] == 0 or not item.terms.is_payable(week) { continue }
    if item.terms.stops_deliveries(week) { too_late += item.owed[until] }
    payable += item.owed[week]
    paid_anyway += item.owed[week] - item.owed[until]
    discounts += item.terms.discount_in(week)
  }

  over_limit = min(payable, -(account.credit_left(week) else 0))
  max(too_late, over_limit - paid_anyway) - discounts
}
