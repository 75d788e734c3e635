// Chooses the payments.

import ./books { Books }
import ./draft { Draft }
import ./ledger { Ledger }
import ./moves

pub fn choose(books: Books) -> Ledger {
  claim identical(result.books, books)

  var draft = Draft(books)
  plan_essentials(edit draft)
  draft.begin(:remainder)
  Ledger(books, draft.payments()) catch breach {
    panic("the planner broke a rule: {breach.message}")
  }
}

// Pays essential suppliers as little and as late as keeps them delivering. If there isn't enough
// for all of them, those whose stop costs most come first.
fn plan_essentials(edit draft: Draft) {
  var suppliers = List<Size>()
  for at, account in draft.accounts {
    if account.supplier.is_essential { suppliers.push(at) }
  }

  suppliers.sort_by(at => -draft.accounts[at].supplier.stop_cost)
  for supplier in suppliers {
    bills = copy draft.accounts[supplier].bills
    moves.keep_delivering(edit draft, supplier, bills)
  }
}
