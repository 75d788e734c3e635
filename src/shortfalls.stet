// Which obligations can't be met, even with every receipt as expected.

import time { Date }
import ./books { Books, Money, Obligation }
import ./cash { Forecast }
import ./ledger { Ledger, projects }

// An obligation that falls on a day when the account is overdrawn, with no supplier paid before it.
pub data Shortfall { obligation: Obligation, missing: Money }

// Whether that much would be missing even if no supplier were paid.
pub spec fn is_short(books: Books, shortfall: Shortfall) -> Bool {
  books.obligations.has(shortfall.obligation)
    and shortfall.missing > 0
    and shortfall.missing.units == -cash.cents_before_bills(books, shortfall.obligation.date)
}

pub spec fn has_unmet_obligation(books: Books) -> Bool {
  any due in books.obligations { cash.cents_before_bills(books, due.date) < 0 }
}

pub fn find_shortfalls(chosen: Ledger, forecast: Forecast) -> List<Shortfall> {
  proved require projects(forecast, chosen)
  claim every shortfall in result { is_short(chosen.books, shortfall) }
  claim every due in chosen.books.obligations {
    forecast.cents_on(due.date) >= 0 or result.any(shortfall => shortfall.obligation == due)
  }

  claim result.is_empty() == not has_unmet_obligation(chosen.books)

  var balances = Map<Date, Money>(), shortfalls = List<Shortfall>()
  obligations = chosen.books.obligations.sorted_by(each => each.date)
  for done, obligation in obligations {
    invariant every date, balance in balances { balance.units == forecast.cents_on(date) }
    invariant every due in obligations[..done] {
      cash.cents_before_bills(chosen.books, due.date) >= 0 and forecast.cents_on(due.date) >= 0
        or shortfalls.any(shortfall => shortfall.obligation == due)
    }

    proof ledger.never_causes_overdraft(chosen, obligation.date)
    balance = balances.get_or_insert_by(obligation.date, () => forecast.balance_on(obligation.date))
    if balance < 0 { shortfalls.push(Shortfall { obligation, missing: -balance }) }
  }

  shortfalls
}
