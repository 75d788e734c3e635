// The changes that the planner makes to a bill's payments. None touches a week that's closed.

import ./draft { Draft }

// What a bill's payments have to go on achieving when they're put off. Each column is one thing
// that's kept: its promised date, the waiting limit, its due date, its discount or its supplier's
// deliveries.
pub table Keep             | promised: Bool | limit: Bool | due: Bool | discount: Bool | delivering: Bool {
  nothing                  | false          | false       | false     | false          | false
  promise                  | true           | false       | false     | false          | false
  deadlines                | true           | true        | false     | false          | false
  deliveries               | false          | false       | false     | false          | true
  deliveries_and_discount  | false          | false       | false     | true           | true
  deliveries_and_deadlines | true           | true        | false     | false          | true
  everything               | true           | true        | true      | true           | true
}

// Puts a bill's payments off for as long as they still achieve what's to be kept.
pub fn postpone(edit draft: Draft, at: Size, keep: Keep) {
  item = draft.items[at]
  first = draft.first_open_week
  accepts_partial = draft.accounts[item.supplier].supplier.accepts_partial
  var owed = item.owed, most = if first == 0 { item.terms.amount } else { item.owed[first - 1] }
  for week in first..owed.size {
    if most > 0 { most = min(most, most_owed(draft, at, week, keep)) }
    owed[week] = if accepts_partial or most == item.terms.amount { most } else { 0 }
  }

  draft.reschedule(at, owed)
}

// Does the same for each of a supplier's bills.
pub fn postpone_all(edit draft: Draft, supplier: Size, keep: Keep) {
  for at in copy draft.accounts[supplier].bills { postpone(edit draft, at, keep) }
}

// The most that could be owed on a bill in one week, without losing what's to be kept.
fn most_owed(draft: Draft, at: Size, week: Int, keep: Keep) -> Int {
  terms = draft.items[at].terms
  owed = draft.items[at].owed[week]
  if keep.promised and terms.days_past_promise(week) > 0 { return owed }
  if keep.limit and terms.days_over_limit(week) > 0 { return owed }
  if keep.due and terms.days_late(week) > 0 { return owed }
  if keep.discount and owed == 0 and terms.discount_lost(week) > 0 { return owed }

  account = draft.accounts[draft.items[at].supplier]
  if not keep.delivering or account.is_stopped(week) { return terms.amount }
  if terms.stops_deliveries(week) { return 0 }
  if terms.uses_credit(week) and account.credit_left(week) is some(left) { return owed + left }
  terms.amount
}

// Leaves only those of a bill's payments that deliveries depend on.
pub fn trim(edit draft: Draft, at: Size) {
  if draft.attempt(trial => postpone(edit trial, at, :deliveries)) { return }

  // There may be cash for the bill only with its discount, and then it can't wait as long.
  _ = draft.attempt(trial => postpone(edit trial, at, :deliveries_and_discount))
}

// Pays a bill as soon as there's cash for it, from this week on, but no sooner than does any good.
pub fn pay_when_possible(edit draft: Draft, at: Size, from: Int = 0, may_split: Bool = true) {
  item = draft.items[at]
  splits = may_split and draft.accounts[item.supplier].supplier.accepts_partial

  // A payment is missed in every later week, so this goes backward and keeps the tightest bound.
  var owed = item.owed, affordable = item.terms.amount
  for week in reverse max(from, draft.first_open_week)..owed.size {
    if not item.terms.is_payable(week) { break }
    affordable = min(affordable, cash_for(draft, at, week))
    if affordable >= item.terms.amount - item.terms.discount_in(week) {
      owed[week] = 0
    } else if splits {
      owed[week] = min(owed[week], item.terms.amount - affordable)
    }
  }

  draft.reschedule(at, owed)
  postpone(edit draft, at, :everything)
}

// Pays a bill down to `most` by this week, whether or not there's cash for it.
pub fn pay_down(edit draft: Draft, at: Size, week: Int, most: Int = 0) {
  item = draft.items[at]
  if item.owed[week] <= most or not item.terms.is_payable(week) { return }
  var owed = item.owed
  for edit cents in owed[week..] { cents = min(cents, most) }
  draft.reschedule(at, owed)
}

// Settles a bill on the last payment day for its discount, whether or not there's cash for it.
// Returns false if there's no such day.
pub fn take_discount(edit draft: Draft, at: Size) -> Bool {
  week = discount_week(draft, at) else return false
  pay_down(edit draft, at, week)
  true
}

// If a bill is settled too late for its discount, and there's cash in the weeks between, settles it
// in time. That leaves more for every later week.
pub fn settle_early(edit draft: Draft, at: Size) {
  item = draft.items[at]
  settled = item.settled_week()
  if settled == draft.policy.weeks { return }
  early = discount_week(draft, at) else return
  for week in early..settled {
    if cash_for(draft, at, week) < item.terms.amount - item.terms.discount { return }
  }

  pay_down(edit draft, at, early)
}

fn discount_week(draft: Draft, at: Size) -> Int? {
  terms = draft.items[at].terms
  for week in reverse draft.first_open_week..draft.policy.weeks {
    if terms.is_payable(week) and terms.discount_in(week) > 0 { return week }
  }

  none
}

// The most that could have gone to a bill by this week, without leaving that week short.
fn cash_for(draft: Draft, at: Size, week: Int) -> Int {
  draft.spare[week] - draft.floor() + draft.items[at].paid_by(week)
}
