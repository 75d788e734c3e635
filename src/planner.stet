// Chooses the payments.

import ./books { Books }
import ./deadlines
import ./deliveries { Choice }
import ./draft { Draft }
import ./ledger { Ledger }
import ./moves
import ./search

pub fn choose(books: Books) -> Ledger {
  claim identical(result.books, books)

  var draft = Draft(books)
  plan_essentials(edit draft)
  search.improve(edit draft)
  polish_essentials(edit draft)
  rethink_essentials(edit draft)

  draft.begin(:remainder)
  deadlines.meet(edit draft)
  spend_by_yield(edit draft)
  search.improve(edit draft)
  polish(edit draft)
  if put_deadlines_first(edit draft) {
    search.improve(edit draft, :brief)
    polish(edit draft)
    _ = put_deadlines_first(edit draft)
  }

  spare_cushion(edit draft, books)

  Ledger(books, draft.payments()) catch breach {
    panic("the planner broke a rule: {breach.message}")
  }
}

// Pays essential suppliers as little and as late as keeps them delivering. If there isn't enough
// for all of them, those whose stop costs most come first.
fn plan_essentials(edit draft: Draft) {
  suppliers = draft.essential_suppliers().sorted_by(at => -draft.accounts[at].supplier.stop_cost)
  var discounted = draft
  deliver_with_discounts(edit discounted, suppliers)
  for supplier in suppliers { deliveries.try_to_end_stops(edit draft, supplier, :oldest) }

  if discounted.protects_more(draft) { draft = discounted }
}

// Cash may go round only with many discounts, though no one of them helps by itself. This goes a
// week at a time, so that a discount never takes cash that an earlier week needs.
fn deliver_with_discounts(edit draft: Draft, suppliers: [Size]) {
  for week in draft.first_open_week..draft.policy.weeks {
    for supplier in suppliers {
      if not draft.accounts[supplier].is_stopped(week) { continue }
      bills = copy draft.accounts[supplier].bills
      _ = draft.attempt(trial => {
        deliveries.restore(edit trial, supplier, week, :in_order(bills))
        for at in bills { moves.settle_early(edit trial, at) }
      })
    }
  }
}

// Leaves only the payments that deliveries depend on, and takes each discount that spares the
// cushion.
fn polish_essentials(edit draft: Draft) {
  var has_improved = true
  while has_improved {
    for at in 0..draft.items.size { moves.trim(edit draft, at) }

    has_improved = false
    for at in 0..draft.items.size {
      if draft.attempt(trial => { _ = moves.take_discount(edit trial, at) }) { has_improved = true }
    }
  }
}

// The search trades a few bills at a time, and it may take many to end a stop or to spare the
// cushion. So if either is left, this chooses each supplier's payments afresh, and then who is
// paid.
fn rethink_essentials(edit draft: Draft) {
  if draft.protects_all() { return }
  before = draft
  for supplier in before.essential_suppliers() {
    for choice in [Choice.cheapest, :cheapest_for(before.policy.weeks - 1)] {
      _ = draft.attempt(trial => {
        moves.postpone_all(edit trial, supplier, :nothing)
        deliveries.try_to_end_stops(edit trial, supplier, choice)
      })
    }

    // Bills with deadlines may use no more of the cushion than others do.
    deadlines.favor_urgent(edit draft, supplier)
  }

  if before.accounts.any(account => account.supplier.is_essential and account.has_stop()) {
    search.trade_suppliers(edit draft)
  }

  if draft.protects_more(before) { search.improve(edit draft, :brief) }
  polish_essentials(edit draft)
}

// Something that spare cash could go to.
type Use = bill(Size) | deliveries(Size)

fn all_uses(draft: Draft) -> List<Use> {
  List.filled_by(draft.accounts.size, at => Use.deliveries(at))
    + List.filled_by(draft.items.size, at => Use.bill(at))
}

fn spend_on(edit draft: Draft, use: Use) {
  match use {
    :bill(at) => moves.pay_when_possible(edit draft, at)
    :deliveries(supplier) => {
      deliveries.try_to_end_stops(edit draft, supplier, :oldest)
      deliveries.try_to_end_stops(edit draft, supplier, :cheapest)
    }
  }
}

// Spends what's left, starting where a dollar avoids the most cost.
fn spend_by_yield(edit draft: Draft) {
  var ranked = List<(F64, Use)>()
  for use in all_uses(draft) {
    ranked.push((draft.yield_of(trial => spend_on(edit trial, use)), use))
  }

  ranked.sort_by(each => -each.0)
  for (_, use) in ranked { _ = draft.attempt(trial => spend_on(edit trial, use)) }
}

// Goes on until no one bill or supplier could be paid any better.
fn polish(edit draft: Draft) {
  var has_improved = true
  while has_improved {
    has_improved = false
    for use in all_uses(draft) {
      if draft.attempt(trial => spend_on(edit trial, use)) { has_improved = true }
    }
  }
}

// Goes on until no deadline is met any better by taking back the cash that only saves money.
// Returns whether that changed the draft.
fn put_deadlines_first(edit draft: Draft) -> Bool {
  var has_improved = false
  while deadlines.meet_better(draft) is some(better) {
    draft = better
    spend_by_yield(edit draft)
    polish(edit draft)
    has_improved = true
  }

  has_improved
}

// An essential payment may be made early, for its discount. If the remainder has since paid its
// supplier enough in some other way, it's no longer essential, so it's given up.
fn spare_cushion(edit draft: Draft, books: Books) {
  while ledger.needless(books, draft.payments()).first() is some(payment) {
    draft.begin(:essentials)
    is_given_up = draft.attempt(trial => moves.postpone(edit trial, payment.bill, :deliveries))
    if not is_given_up { panic("giving up a needless payment makes a better plan") }

    draft.begin(:remainder)
    deadlines.meet(edit draft)
    spend_by_yield(edit draft)
    polish(edit draft)
    _ = put_deadlines_first(edit draft)
  }
}
