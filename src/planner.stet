// Chooses the payments in two stages, and has the ledger check them. Essential deliveries come
// first, since only they may use the cushion.

import ./books { Books }
import ./draft { Draft }
import ./essentials
import ./ledger { Ledger }
import ./moves
import ./remainder

pub fn choose(books: Books) -> Ledger {
  claim identical(result.books, books)

  var draft = Draft(books)
  essentials.pay(edit draft)
  remainder.spend(edit draft, rounds: [:full, :brief])
  spare_cushion(edit draft, books)

  Ledger(books, draft.payments()) catch breach {
    panic("the planner broke a rule: {breach.message}")
  }
}

// An essential payment may be made early, for its discount. If the remainder has since paid its
// supplier enough in some other way, it's no longer essential. So it's given up, and the cash that
// this frees is spent without another search.
fn spare_cushion(edit draft: Draft, books: Books) {
  while ledger.needless(books, draft.payments()).first() is some(payment) {
    draft.begin(:essentials)
    is_given_up = draft.attempt(trial => moves.postpone(edit trial, payment.bill, :deliveries))
    if not is_given_up { panic("giving up a needless payment makes a better plan") }

    remainder.spend(edit draft, rounds: [:skipped])
  }
}
