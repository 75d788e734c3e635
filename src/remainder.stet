// The second stage of planning, which spends the cash above the cushion: first on promises and the
// waiting limit, and then where it avoids the most cost.

import ./deadlines
import ./deliveries
import ./draft { Draft }
import ./moves
import ./search { Length }

// Makes a first choice, and improves it in rounds, each with a search of one of these lengths. A
// round may leave a deadline short of cash that only saves money. Taking that back upsets what the
// search has fitted together, which is the only reason for another round.
pub fn spend(edit draft: Draft, rounds: [Length]) {
  draft.begin(:remainder)
  deadlines.meet(edit draft)
  spend_by_yield(edit draft)
  for length in rounds {
    search.improve(edit draft, length)
    polish(edit draft)
    if not put_deadlines_first(edit draft) { break }
  }
}

// Something that spare cash could go to.
type Use = bill(Size) | deliveries(Size)

fn all_uses(draft: Draft) -> List<Use> {
  List.filled_by(draft.accounts.size, at => Use.deliveries(at))
    + List.filled_by(draft.items.size, at => Use.bill(at))
}

fn spend_on(edit draft: Draft, use: Use) {
  match use {
    :bill(at) => moves.pay_when_possible(edit draft, at)
    :deliveries(supplier) => {
      deliveries.try_to_end_stops(edit draft, supplier, :oldest)
      deliveries.try_to_end_stops(edit draft, supplier, :cheapest)
    }
  }
}

// Spends what's left, starting where a dollar avoids the most cost.
fn spend_by_yield(edit draft: Draft) {
  var ranked = List<(F64, Use)>()
  for use in all_uses(draft) {
    ranked.push((draft.yield_of(trial => spend_on(edit trial, use)), use))
  }

  ranked.sort_by(each => -each.0)
  for (_, use) in ranked { _ = draft.attempt(trial => spend_on(edit trial, use)) }
}

// Goes on until no one bill or supplier could be paid any better.
pub fn polish(edit draft: Draft) {
  var has_improved = true
  while has_improved {
    has_improved = false
    for use in all_uses(draft) {
      if draft.attempt(trial => spend_on(edit trial, use)) { has_improved = true }
    }
  }
}

// Goes on until no deadline is met any better by taking back the cash that only saves money.
// Returns whether that changed the draft.
fn put_deadlines_first(edit draft: Draft) -> Bool {
  var has_improved = false
  while deadlines.meet_better(draft) is some(better) {
    draft = better
    spend_by_yield(edit draft)
    polish(edit draft)
    has_improved = true
  }

  has_improved
}
