// Finds cash for bills that have a deadline, which is a promise or the waiting limit.

import ./deliveries
import ./draft { Draft }
import ./moves { Keep }

// A large book may miss thousands of deadlines. Once it has gone through this many bills to make
// room for them, `meet` gives the rest only the cash that's spare.
const max_effort = 1_000_000
const effort_afresh = 10  // Each bill counts as this many when its supplier is paid afresh.

// Takes back all that's paid just to save money, and offers the cash to the deadlines. If that
// meets them better, it returns the new draft, with each old payment that there's still cash for.
pub fn meet_better(draft: Draft) -> Draft? {
  if draft.protects_all() { return none }

  // Starting afresh lets a deadline displace lesser ones, but loses the search's fit of the others.
  for keep in [Keep.nothing, :deadlines] {
    var bare = stripped(draft, keep)
    meet(edit bare)
    if not bare.protects_more(draft) { continue }
    for at, item in draft.items { _ = bare.attempt(trial => trial.reschedule(at, item.owed)) }
    return bare
  }

  none
}

// Pays only for essential deliveries and for what's to be kept, and as late as there's cash for.
fn stripped(take draft: Draft, keep: Keep) -> Draft {
  with_deliveries: Keep = if keep is :nothing { :deliveries } else { :deliveries_and_deadlines }

  // Giving up a discount takes more cash later, which there may be only once the rest are put off.
  for _ in 0..2 {
    for at in 0..draft.items.size {
      is_essential = draft.accounts[draft.items[at].supplier].supplier.is_essential
      kept = if is_essential { with_deliveries } else { keep }
      draft.free_cash(trial => moves.postpone(edit trial, at, kept))
    }
  }

  // The bills that meet a credit limit may have been chosen for what they save.
  for supplier in draft.essential_suppliers() {
    draft.free_cash(trial => {
      deliveries.without_new_stops(edit trial, supplier, :cheapest, inner => {
        moves.postpone_all(edit inner, supplier, keep)
      })
    })
  }

  draft
}

// Sets cash aside for each bill on the last payment day for its promise, and then on the last one
// within the limit, oldest first. That leaves the most for other uses, so bills are paid sooner
// only if their discounts keep more promises or shorten the waits.
pub fn meet(edit draft: Draft) {
  bills = List.filled_by(draft.items.size, at => Size(at))

  // Each discount on a bill that's already settled makes room for those that are settled later.
  var discounted = draft, effort_left = max_effort
  for at in bills.sorted_by(at => draft.items[at].settled_week()) {
    moves.settle_early(edit discounted, at)
  }

  // Taking the smallest first keeps the most promises. Any others are then paid when they can be.
  for at in bills.sorted_by(at => draft.items[at].terms.amount) {
    week = first_week(draft, each => draft.items[at].terms.is_promised_in(each)) else continue
    insist(edit draft, at, week, edit effort_left)
    settle_with_discount(edit discounted, at, week)
  }

  for at in bills.sorted_by(at => -draft.items[at].terms.days_past_promise(draft.policy.weeks)) {
    week =
      first_week(draft, each => draft.items[at].terms.days_past_promise(each) > 0) else continue
    insist(edit draft, at, week, edit effort_left)
    set_aside(edit draft, edit discounted, at, week)
  }

  for at in bills.sorted_by(at => draft.items[at].terms.due) {
    week = first_week(draft, each => draft.items[at].terms.days_over_limit(each) > 0) else continue
    insist(edit draft, at, week, edit effort_left)
    set_aside(edit draft, edit discounted, at, week)
  }

  if discounted.protects_more(draft) { draft = discounted }
}

// Settles a bill by this week, if there's cash for it or room can be made.
fn insist(edit draft: Draft, at: Size, week: Int, edit effort_left: Int) {
  if draft.items[at].owed[week] == 0 or not draft.items[at].terms.is_payable(week) { return }
  if draft.attempt(trial => moves.pay_down(edit trial, at, week)) or effort_left <= 0 { return }

  effort_left -= draft.items.size
  _ = draft.attempt(trial => {
    moves.pay_down(edit trial, at, week)
    take_discounts(edit trial)
  })

  // Under a credit limit, the bill may take the place of others that its supplier is paid.
  supplier = draft.items[at].supplier
  account = draft.accounts[supplier]
  has_choice = account.supplier.is_essential and account.supplier.credit_limit is not none
  if draft.items[at].owed[week] == 0 or not has_choice { return }

  effort_left -= effort_afresh * account.bills.size
  is_settled = draft.attempt(trial => {
    deliveries.without_new_stops(edit trial, supplier, :cheapest, inner => {
      moves.postpone_all(edit inner, supplier, :promise)
      moves.pay_down(edit inner, at, week)
    })

    take_discounts(edit trial)
  })

  if not is_settled {
    favor(edit draft, supplier, [at] + urgent_bills(draft, supplier, week))
  }
}

// Has a supplier's credit limit met from these bills before any others, if that makes a better
// plan. Small ones may replace a large one only together, and one that's late may be paid when cash
// comes.
pub fn favor(edit draft: Draft, supplier: Size, bills: [Size]) {
  _ = draft.attempt(trial => {
    deliveries.without_new_stops(edit trial, supplier, :cheapest_after(bills), inner => {
      moves.postpone_all(edit inner, supplier, :promise)
    })

    take_discounts(edit trial)
  })
}

// A supplier's promised bills, smallest first, and then those that are over the limit in this week.
pub fn urgent_bills(draft: Draft, supplier: Size, week: Int) -> List<Size> {
  bills = draft.accounts[supplier].bills
  promised = bills.filter(at => draft.items[at].terms.days_past_promise(draft.policy.weeks - 1) > 0)
  promised.sorted_by(at => draft.items[at].terms.amount)
    + bills.filter(at => draft.items[at].terms.days_over_limit(week) > 0)
}

// If a draft is short of cash, takes just enough discounts to make up for that.
fn take_discounts(edit draft: Draft) {
  var short = draft.short_week() else return
  for at in 0..draft.items.size {
    if draft.items[at].terms.discount_in(0) == 0 or draft.items[at].owed[short] > 0 { continue }
    moves.settle_early(edit draft, at)
    short = draft.short_week() else return
  }
}

// Has both drafts pay a bill by this week, or else as soon as there's cash for it.
fn set_aside(edit draft: Draft, edit discounted: Draft, at: Size, week: Int) {
  _ = draft.attempt(trial => moves.pay_when_possible(edit trial, at, from: week))
  settle_with_discount(edit discounted, at, week)
  if discounted.items[at].owed[week] > 0 {
    _ = discounted.attempt(trial => moves.pay_when_possible(edit trial, at, from: week))
  }
}

// If there's cash for it, settles a bill by this week, or sooner for its discount.
fn settle_with_discount(edit draft: Draft, at: Size, week: Int) {
  _ = draft.attempt(trial => {
    moves.pay_down(edit trial, at, week)
    moves.settle_early(edit trial, at)
  })
}

// The first open week that passes a test.
fn first_week(draft: Draft, is_wanted: fn(Int) -> Bool) -> Int? {
  for week in draft.first_open_week..draft.policy.weeks {
    if is_wanted(week) { return week }
  }

  none
}
