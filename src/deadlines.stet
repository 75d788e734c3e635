// Finds cash for bills that have a deadline, which is a promise or the waiting limit.

import ./draft { Draft }
import ./moves

// Sets cash aside for each bill on the last payment day for its promise, and then on the last one
// within the limit, oldest first. That leaves the most for other uses, so bills are paid sooner
// only if their discounts keep more promises or shorten the waits.
pub fn meet(edit draft: Draft) {
  bills = List.filled_by(draft.items.size, at => Size(at))

  // Each discount on a bill that's already settled makes room for those that are settled later.
  var discounted = draft
  for at in bills.sorted_by(at => draft.items[at].settled_week()) {
    moves.settle_early(edit discounted, at)
  }

  // Taking the smallest first keeps the most promises. Any others are then paid when they can be.
  for at in bills.sorted_by(at => draft.items[at].terms.amount) {
    week = first_week(draft, each => draft.items[at].terms.is_promised_in(each)) else continue
    _ = draft.attempt(trial => moves.pay_down(edit trial, at, week))
    settle_with_discount(edit discounted, at, week)
  }

  for at in bills.sorted_by(at => -draft.items[at].terms.days_past_promise(draft.policy.weeks)) {
    week =
      first_week(draft, each => draft.items[at].terms.days_past_promise(each) > 0) else continue
    set_aside(edit draft, edit discounted, at, week)
  }

  for at in bills.sorted_by(at => draft.items[at].terms.due) {
    week = first_week(draft, each => draft.items[at].terms.days_over_limit(each) > 0) else continue
    set_aside(edit draft, edit discounted, at, week)
  }

  if discounted.protects_more(draft) { draft = discounted }
}

// Has both drafts pay a bill by this week, or else as soon as there's cash for it.
fn set_aside(edit draft: Draft, edit discounted: Draft, at: Size, week: Int) {
  _ = draft.attempt(trial => moves.pay_when_possible(edit trial, at, from: week))
  settle_with_discount(edit discounted, at, week)
  if discounted.items[at].owed[week] > 0 {
    _ = discounted.attempt(trial => moves.pay_when_possible(edit trial, at, from: week))
  }
}

// If there's cash for it, settles a bill by this week, or sooner for its discount.
fn settle_with_discount(edit draft: Draft, at: Size, week: Int) {
  _ = draft.attempt(trial => {
    moves.pay_down(edit trial, at, week)
    moves.settle_early(edit trial, at)
  })
}

// The first open week that passes a test.
fn first_week(draft: Draft, is_wanted: fn(Int) -> Bool) -> Int? {
  for week in draft.first_open_week..draft.policy.weeks {
    if is_wanted(week) { return week }
  }

  none
}
