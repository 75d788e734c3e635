// The first stage of planning, which pays essential suppliers as little and as late as keeps them
// delivering. It may use the cushion.

import ./deadlines
import ./deliveries { Choice }
import ./draft { Draft }
import ./moves
import ./search

// Makes a first choice, and searches for a better one. The search trades a few bills at a time, and
// it may take many to end a stop or to spare the cushion. So if either is left, it thinks again.
pub fn pay(edit draft: Draft) {
  pay_by_stop_cost(edit draft)
  search.improve(edit draft)
  polish(edit draft)
  if draft.protects_all() { return }

  before = draft
  rethink(edit draft)
  if draft.protects_more(before) { search.improve(edit draft, :brief) }
  polish(edit draft)
}

// If there isn't enough for all of the suppliers, those whose stop costs most come first.
fn pay_by_stop_cost(edit draft: Draft) {
  suppliers = draft.essential_suppliers().sorted_by(at => -draft.accounts[at].supplier.stop_cost)
  var discounted = draft
  deliver_with_discounts(edit discounted, suppliers)
  for supplier in suppliers { deliveries.try_to_end_stops(edit draft, supplier, :oldest) }

  if discounted.protects_more(draft) { draft = discounted }
}

// Cash may go round only with many discounts, though no one of them helps by itself. This goes a
// week at a time, so that a discount never takes cash that an earlier week needs.
fn deliver_with_discounts(edit draft: Draft, suppliers: [Size]) {
  for week in draft.first_open_week..draft.policy.weeks {
    for supplier in suppliers {
      if not draft.accounts[supplier].is_stopped(week) { continue }
      bills = copy draft.accounts[supplier].bills
      _ = draft.attempt(trial => {
        deliveries.restore(edit trial, supplier, week, :in_order(bills))
        for at in bills { moves.settle_early(edit trial, at) }
      })
    }
  }
}

// Leaves only the payments that deliveries depend on, and takes each discount that spares the
// cushion.
fn polish(edit draft: Draft) {
  var has_improved = true
  while has_improved {
    for at in 0..draft.items.size { moves.trim(edit draft, at) }

    has_improved = false
    for at in 0..draft.items.size {
      if draft.attempt(trial => { _ = moves.take_discount(edit trial, at) }) { has_improved = true }
    }
  }
}

// Chooses each supplier's payments afresh, and then, if any had a stop, which suppliers are paid.
fn rethink(edit draft: Draft) {
  suppliers = draft.essential_suppliers()
  has_stops = suppliers.any(supplier => draft.accounts[supplier].has_stop())
  for supplier in suppliers {
    for choice in [Choice.cheapest, :cheapest_for(draft.policy.weeks - 1)] {
      _ = draft.attempt(trial => {
        moves.postpone_all(edit trial, supplier, :nothing)
        deliveries.try_to_end_stops(edit trial, supplier, choice)
      })
    }

    // Bills with deadlines may use no more of the cushion than others do.
    deadlines.favor_urgent(edit draft, supplier)
  }

  if has_stops { search.trade_suppliers(edit draft) }
}
