// Improves a draft by trading payments for one another. Fitting whole bills into limited cash is a
// knapsack problem, where taking the best-looking bill first can go badly wrong, and trying every
// plan takes too long. So this tries many random trades, and keeps those that help.

import random { Rng }
import ./deliveries { Choice }
import ./draft { Draft }
import ./moves { Keep }

// The seed is fixed, and effort is counted in bills that are rescheduled and not in time. So the
// same books always get the same plan.
const seed = 1

// The pairs to trade grow with the square of the number of bills, and so does the effort, until
// that takes a few seconds. Every bill gets a fair share however many there are.
const effort_per_pair = 100
const max_effort_for_pairs = 4_000_000
const effort_per_bill = 3000

fn effort_for(bills: Size) -> Int {
  max(effort_per_bill * bills, min(effort_per_pair * bills * bills, max_effort_for_pairs))
}

// A draft that has been searched already, and then changed in part, gets less of that effort, or
// none.
pub table Length | percent: Int {
  full           | 100
  brief          | 15
  skipped        | 0
}

// Restoring deliveries goes through a supplier's bills again for each week, so in a long plan it
// counts for more. Otherwise time would grow with the square of the weeks.
const weeks_per_effort = 13

// Whole suppliers are traded this often for each pair of them, as far as the effort lasts. A long
// plan would use that up in a few trades, so the first ones are made regardless.
const trades_per_pair = 30
const sure_trades = 400

const max_picks = 60  // How many bills a trade looks at for the cash that it needs.

// The odds of each choice that a trade makes. The plans of large books depend on them.
const odds_of_putting_off_another = 0.5  // Before any cash is known to be short.
const odds_of_several_discounts = 0.2
const odds_of_settling_one_bill = 0.5  // In place of ending a run of its supplier's stops.
const odds_of_ending_inessential_stops = 0.5
const odds_of_splitting_first = 0.5
const odds_of_cheapest_now = 0.5  // In place of the bills that are cheapest for a later week.

type Search {
  rng: Rng,
  bills: List<Size>,  // Those that this stage may pay.
  effort_left: Int,
}

fn Search.new(draft: Draft, length: Length) -> Search {
  var bills = List<Size>()
  for at, item in draft.items {
    is_in_stage = draft.stage is :remainder or draft.accounts[item.supplier].supplier.is_essential
    if is_in_stage and item.terms.is_payable(draft.policy.weeks - 1) { bills.push(at) }
  }

  effort_left = effort_for(bills.size) * length.percent / 100
  Search { rng: random.new(seed), effort_left, bills }
}

pub fn improve(edit draft: Draft, length: Length = :full) {
  if draft.first_open_week == draft.policy.weeks { return }
  var search = Search(draft, length)
  while search.effort_left > 0 { _ = draft.attempt(trial => search.trade(edit trial)) }
}

// Makes a payment whether or not there's cash for it, puts others off until there is, and then
// spends whatever is left over.
fn Search.trade(edit self, edit draft: Draft) {
  wanted = @any_bill()
  var displaced = List<Size>()
  while @rng.chance(odds_of_putting_off_another) {
    displaced.push(@put_off(edit draft, @any_bill()))
  }

  // An essential supplier's deliveries may be affordable only with several discounts at once.
  if draft.stage is :essentials and @rng.chance(odds_of_several_discounts) {
    bills = @shuffled_bills(draft, draft.items[wanted].supplier)
    for at in bills[..@rng.between(1, bills.size)] {
      if moves.take_discount(edit draft, at) { displaced.push(at) }
    }
  }

  @force(edit draft, wanted)

  for _ in 0..max_picks {
    week = draft.short_week() else break
    at = @any_bill()
    if at != wanted and draft.items[at].paid_by(week) > 0 {
      displaced.push(@put_off(edit draft, at))
    }
  }

  @effort_left -= 1

  // If there's no cash for all of the bill, a part of it may still be worth more than what's paid
  // now.
  accepts_partial = draft.accounts[draft.items[wanted].supplier].supplier.accepts_partial
  if accepts_partial and draft.short_week() is not none {
    moves.postpone(edit draft, wanted, :nothing)
  }

  if draft.short_week() is not none { return }

  displaced.extend([wanted, @any_bill(), @any_bill()])
  @rng.shuffle(edit displaced)
  @refill(edit draft, displaced)
}

fn Search.any_bill(edit self) -> Size { @bills[@rng.below(@bills.size)] }

fn Search.put_off(edit self, edit draft: Draft, at: Size) -> Size {
  @effort_left -= 1
  keep = @rng.choice([Keep.nothing, :deliveries, :deliveries_and_deadlines])
    else panic("there are choices")
  moves.postpone(edit draft, at, keep)
  at
}

// Settles a bill, or has its supplier deliver for a run of weeks.
fn Search.force(edit self, edit draft: Draft, at: Size) {
  supplier = draft.items[at].supplier
  first = @rng.between(draft.first_open_week, draft.policy.weeks - 1)
  if not draft.accounts[supplier].is_stopped(first) or @rng.chance(odds_of_settling_one_bill) {
    return moves.pay_down(edit draft, at, first)
  }

  bills = @shuffled_bills(draft, supplier)
  for week in first..=@rng.between(first, draft.policy.weeks - 1) {
    deliveries.restore(edit draft, supplier, week, :in_order(bills))
  }
}

fn Search.refill(edit self, edit draft: Draft, bills: [Size]) {
  @effort_left -= bills.size
  for at in bills {
    supplier = draft.items[at].supplier
    account = draft.accounts[supplier]
    if not account.has_stop() { continue }
    if account.supplier.is_essential or @rng.chance(odds_of_ending_inessential_stops) {
      shuffled = @shuffled_bills(draft, supplier)
      deliveries.try_to_end_stops(edit draft, supplier, :in_order(shuffled))
    }
  }

  if draft.stage is :essentials {
    for at in bills { moves.trim(edit draft, at) }
    return
  }

  // A partial payment takes any cash that there is, so whole bills often get the first turn.
  may_split = @rng.chance(odds_of_splitting_first)
  for at in bills {
    moves.pay_when_possible(edit draft, at, may_split: may_split)
  }

  if not may_split {
    for at in bills { moves.pay_when_possible(edit draft, at) }
  }
}

fn Search.shuffled_bills(edit self, draft: Draft, supplier: Size) -> List<Size> {
  var bills = copy draft.accounts[supplier].bills
  @count_restoring(draft, supplier)
  @rng.shuffle(edit bills)
  bills
}

// Improves the choice of which essential suppliers deliver. Giving up one of a supplier's bills
// stops it as surely as giving up them all, so trades of a few bills seldom change that choice.
pub fn trade_suppliers(edit draft: Draft) {
  suppliers = draft.essential_suppliers()
  var search = Search(draft, :brief)
  for done in 0..trades_per_pair * suppliers.size * suppliers.size {
    if done >= sure_trades and search.effort_left <= 0 { break }
    _ = draft.attempt(trial => search.trade_whole(edit trial, suppliers))
  }
}

// Pays some suppliers nothing, and then offers the cash to all who are stopped, in a random order.
fn Search.trade_whole(edit self, edit draft: Draft, take suppliers: List<Size>) {
  @effort_left -= suppliers.size
  @rng.shuffle(edit suppliers)
  for supplier in suppliers[..@rng.between(1, @rng.between(1, suppliers.size))] {
    moves.postpone_all(edit draft, supplier, :nothing)
  }

  // It may be best for several to deliver at first, so each has a turn at the early weeks.
  @rng.shuffle(edit suppliers)
  weeks = draft.policy.weeks
  for end in [@rng.between(1, weeks), weeks] {
    for supplier in suppliers {
      if not draft.accounts[supplier].has_stop() { continue }
      @count_restoring(draft, supplier)
      choice: Choice = if @rng.chance(odds_of_cheapest_now) {
        :cheapest
      } else {
        :cheapest_for(@rng.below(end))
      }

      deliveries.try_to_end_stops(edit draft, supplier, choice, end)
    }
  }
}

fn Search.count_restoring(edit self, draft: Draft, supplier: Size) {
  @effort_left -= draft.accounts[supplier].bills.size
    * draft.policy.weeks.ceil_div(weeks_per_effort)
}
