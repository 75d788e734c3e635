// Finds cash for bills that have a deadline, which is a promise or the waiting limit.

import ./deliveries { Choice }
import ./draft { Draft }
import ./moves { Keep }
import ./terms { Terms }

// A bill should be settled by this week.
data Deadline { bill: Size, week: Int, kind: Kind }

// A promise is kept in time or not at all. If it's missed, its bill has a later turn as a broken
// promise. That and the waiting limit get worse each week, so a late payment still helps.
table Kind       | helps_if_late: Bool {
  promise        | false
  broken_promise | true
  wait_limit     | true
}

// A large book may miss thousands of deadlines. Once it has gone through this many bills to make
// room for them, the rest get only the cash that's spare.
const max_effort = 1_000_000
const effort_to_rechoose = 10  // Each bill counts as this many when `rechoose` goes through it.

// Sets cash aside for each deadline. Paying on its last day leaves the most for other uses, so
// bills are paid sooner only if their discounts keep more promises or shorten the waits.
pub fn meet(edit draft: Draft) {
  deadlines = by_priority(draft)
  var discounted = draft
  meet_with_discounts(edit discounted, deadlines)
  meet_on_last_days(edit draft, deadlines)
  if discounted.protects_more(draft) { draft = discounted }
}

// Promises come first, and taking the smallest first keeps the most of them. Any that are broken
// come next, and then the waiting limit, each with the oldest first.
fn by_priority(draft: Draft) -> List<Deadline> {
  weeks = draft.policy.weeks
  of_kind(draft, :promise, terms => terms.amount)
    + of_kind(draft, :broken_promise, terms => -terms.days_past_promise(weeks))
    + of_kind(draft, :wait_limit, terms => terms.due)
}

// The deadlines of one kind, in the order of a key. Each is in the first open week that it can be.
fn of_kind(draft: Draft, kind: Kind, key: fn(Terms) -> Int) -> List<Deadline> {
  var deadlines = List<Deadline>()
  for bill, item in draft.items {
    for week in draft.first_open_week..draft.policy.weeks {
      if not kind.applies(item.terms, week) { continue }
      deadlines.push(Deadline { bill, week, kind })
      break
    }
  }

  deadlines.sorted_by(deadline => key(draft.items[deadline.bill].terms))
}

fn Kind.applies(self, terms: Terms, week: Int) -> Bool {
  match self {
    :promise => terms.is_promised_in(week)
    :broken_promise => terms.days_past_promise(week) > 0
    :wait_limit => terms.days_over_limit(week) > 0
  }
}

// Settles each bill by its deadline if there's cash for that, and sooner for its discount.
fn meet_with_discounts(edit draft: Draft, deadlines: [Deadline]) {
  // Each discount on a bill that's already settled makes room for those that are settled later.
  bills = List.filled_by(draft.items.size, at => Size(at))
  for at in bills.sorted_by(at => draft.items[at].settled_week()) {
    moves.settle_early(edit draft, at)
  }

  for deadline in deadlines {
    _ = draft.attempt(trial => {
      settle(edit trial, deadline)
      moves.settle_early(edit trial, deadline.bill)
    })

    if deadline.kind.helps_if_late and not is_met(draft, deadline) {
      pay_late(edit draft, deadline)
    }
  }
}

// Settles each bill on the last day for its deadline, if there's cash for it or room can be made.
fn meet_on_last_days(edit draft: Draft, deadlines: [Deadline]) {
  var effort_left = max_effort
  for deadline in deadlines {
    if not is_met(draft, deadline) and draft.items[deadline.bill].terms.is_payable(deadline.week) {
      has_cash = draft.attempt(trial => settle(edit trial, deadline))
      if not has_cash and effort_left > 0 { effort_left -= make_room(edit draft, deadline) }
    }

    if deadline.kind.helps_if_late { pay_late(edit draft, deadline) }
  }
}

fn is_met(draft: Draft, deadline: Deadline) -> Bool {
  draft.items[deadline.bill].owed[deadline.week] == 0
}

// Meets a deadline, whether or not there's cash for it.
fn settle(edit draft: Draft, deadline: Deadline) {
  moves.pay_down(edit draft, deadline.bill, deadline.week)
}

// Pays a bill as soon after its deadline as there's cash for it.
fn pay_late(edit draft: Draft, deadline: Deadline) {
  _ = draft.attempt(trial => moves.pay_when_possible(edit trial, deadline.bill, deadline.week))
}

// Looks for the cash for a deadline in other bills' discounts, and then in what its own supplier is
// paid to meet a credit limit. Returns the effort that this took.
fn make_room(edit draft: Draft, deadline: Deadline) -> Int {
  is_settled = attempt_with_discounts(edit draft, trial => settle(edit trial, deadline))
  supplier = draft.items[deadline.bill].supplier
  account = draft.accounts[supplier]
  has_choice = account.supplier.is_essential and account.supplier.credit_limit is not none
  if is_settled or not has_choice { return draft.items.size }

  effort = draft.items.size + effort_to_rechoose * account.bills.size
  if not rechoose(edit draft, supplier, :cheapest, meeting: deadline) {
    // Small bills may replace a large one only together, and a late one may wait for its cash.
    favored = [deadline.bill] + urgent_bills(draft, supplier, deadline.week)
    _ = rechoose(edit draft, supplier, :cheapest_after(favored))
  }

  effort
}

// Has a supplier's credit limit met from its bills that have deadlines, if that makes a better
// plan.
pub fn favor_urgent(edit draft: Draft, supplier: Size) {
  favored = urgent_bills(draft, supplier, draft.policy.weeks - 1)
  _ = rechoose(edit draft, supplier, :cheapest_after(favored))
}

// A supplier's promised bills, smallest first, and then those that are over the limit in this week.
fn urgent_bills(draft: Draft, supplier: Size, week: Int) -> List<Size> {
  bills = draft.accounts[supplier].bills
  promised = bills.filter(at => draft.items[at].terms.days_past_promise(draft.policy.weeks - 1) > 0)
  promised.sorted_by(at => draft.items[at].terms.amount)
    + bills.filter(at => draft.items[at].terms.days_over_limit(week) > 0)
}

// Takes back all that a supplier is paid except for its promises, meets any given deadline, and
// chooses again which bills keep it delivering. That's kept only if it makes a better plan.
fn rechoose(edit draft: Draft, supplier: Size, choice: Choice, meeting: Deadline? = none) -> Bool {
  attempt_with_discounts(edit draft, trial => {
    deliveries.without_new_stops(edit trial, supplier, choice, inner => {
      moves.postpone_all(edit inner, supplier, :promise)
      if meeting is some(deadline) { settle(edit inner, deadline) }
    })
  })
}

// Attempts a change, with just enough discounts to make up for any cash that it lacks.
fn attempt_with_discounts(edit draft: Draft, change: fn(edit Draft)) -> Bool {
  draft.attempt(trial => {
    change(edit trial)
    var short = trial.short_week() else return
    for at in 0..trial.items.size {
      if trial.items[at].terms.discount_in(0) == 0 or trial.items[at].owed[short] > 0 { continue }
      moves.settle_early(edit trial, at)
      short = trial.short_week() else return
    }
  })
}

// Takes back all that's paid just to save money, and offers the cash to the deadlines. If that
// meets them better, it returns the new draft, with each old payment that there's still cash for.
pub fn meet_better(draft: Draft) -> Draft? {
  if draft.protects_all() { return none }

  // Starting afresh lets a deadline displace lesser ones, but loses the search's fit of the others.
  keeps: List<(Keep, Keep)> = [(:nothing, :deliveries), (:deadlines, :deliveries_and_deadlines)]
  for (keep, keep_if_essential) in keeps {
    var bare = stripped(draft, keep, keep_if_essential)
    meet(edit bare)
    if not bare.protects_more(draft) { continue }
    for at, item in draft.items { _ = bare.attempt(trial => trial.reschedule(at, item.owed)) }
    return bare
  }

  none
}

// Pays only for what's to be kept, and as late as there's cash for.
fn stripped(take draft: Draft, keep: Keep, keep_if_essential: Keep) -> Draft {
  // Giving up a discount takes more cash later, which there may be only once the rest are put off.
  for _ in 0..2 {
    for at in 0..draft.items.size {
      is_essential = draft.accounts[draft.items[at].supplier].supplier.is_essential
      kept = if is_essential { keep_if_essential } else { keep }
      draft.free_cash(trial => moves.postpone(edit trial, at, kept))
    }
  }

  // The bills that meet a credit limit may have been chosen for what they save.
  for supplier in draft.essential_suppliers() {
    draft.free_cash(trial => {
      deliveries.without_new_stops(edit trial, supplier, :cheapest, inner => {
        moves.postpone_all(edit inner, supplier, keep)
      })
    })
  }

  draft
}
