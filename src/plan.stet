// The library's answer: weekly payment lists, and the price of each deferral.
//
//     var books = Books(policy)
//     books.add_supplier(…)
//     books.add_bill(…)
//     for week in Plan(books).weeks { … }

import time { Date }
import ./books { Books, Money }
import ./cash { Low }
import ./ledger { Ledger }
import ./planner
import ./promises { BrokenPromise, lists_broken }
import ./risk { Risk, WorstCase, lists_risks }
import ./shortfalls { Shortfall, find_shortfalls, has_unmet_obligation, is_short }
import ./weekly { Week, list_weeks }
import ./weekly_spec { is_week_of, payments_in }

pub type Plan {
  pub readonly ledger: Ledger,
  pub readonly weeks: List<Week>,
  pub readonly shortfalls: List<Shortfall>,
  pub readonly risks: List<Risk>,
  pub readonly broken_promises: List<BrokenPromise>,
  pub readonly low: Low,
}
  claim @weeks.size == @ledger.books.policy.weeks
  claim every number, week in @weeks { is_week_of(@ledger, number, week) }

  // Paying from the lists makes each of the ledger's payments once, and no others.
  claim @weeks.flat_map(week => payments_in(week.payments)) == @ledger.payments

  // No obligation is short without being reported, and none is short because a supplier was paid.
  claim every due in @ledger.books.obligations {
    ledger.cents_on(@ledger.books, @ledger.payments, due.date) >= 0
      or @shortfalls.any(shortfall => shortfall.obligation == due)
  }

  claim every shortfall in @shortfalls { is_short(@ledger.books, shortfall) }
  claim lists_risks(@ledger.books, @risks)
  claim lists_broken(@ledger.books, @ledger.payments, @broken_promises)

  claim @low.date >= @ledger.books.policy.start
    and @low.balance.units == ledger.cents_on(@ledger.books, @ledger.payments, @low.date)
  claim every date: Date {
    if date >= @ledger.books.policy.start {
      @low.balance.units <= ledger.cents_on(@ledger.books, @ledger.payments, date)
    }
  }

pub fn Plan.new(books: Books) -> Plan {
  claim identical(result.ledger.books, books)
  claim result.shortfalls.is_empty() == not has_unmet_obligation(books)

  chosen = planner.choose(books)
  forecast = ledger.forecast_with(books, chosen.payments)
  worst = WorstCase(books)
  Plan {
    ledger: chosen,
    weeks: list_weeks(chosen, forecast, worst),
    shortfalls: find_shortfalls(chosen, forecast),
    risks: worst.risks(),
    broken_promises: promises.find_broken(books, chosen.payments),
    low: forecast.lowest_from(books.policy.start),
  }
}

// What all of the deferrals and stops cost, up to the end of the plan.
pub fn Plan.cost(self) -> Money {
  @weeks.sum(week => {
    week.deferrals.sum(deferral => deferral.price.total()) + week.stops.sum(stop => stop.cost)
  })
}
