// A plan that's being worked on. It keeps running totals, so that changing one bill's payments and
// judging the result takes no longer when there are many bills. Amounts are in cents.

import ./books { Books, Money, Policy, Supplier }
import ./cash { Forecast }
import ./ledger { Payment }
import ./terms { Standing, Terms, parts_per_cent }

// Essential payments are planned first, and may use the cushion. The remainder may not.
pub type Stage = essentials | remainder

// A bill's payments are kept as what's still owed on it after each week's payment day.
pub data Item { terms: Terms, supplier: Size, owed: List<Int> }

pub data Account {
  supplier: Supplier,
  bills: List<Size>,          // Oldest due date first.
  standings: List<Standing>,  // One for each week.
}

// What's bad about a plan, added up over its weeks.
data Harm {
  essential_stops: EssentialStops = EssentialStops {},
  missed: MissedDeadlines = MissedDeadlines {},
  cost: i128 = 0,  // In parts of a cent.
  stops: Int = 0,
  lateness: i128 = 0,  // Amounts times days past due.
}

// The lower a plan's rank, the better it is. In this and each of its parts, a field outweighs all
// of those after it. Each stage leaves the fields that it doesn't weigh at zero.
data Rank {
  unprotected: Unprotected,
  spent_on_essentials: Int = 0,
  missed: MissedDeadlines = MissedDeadlines {},
  cost: i128,
  stops: Int = 0,
  lateness: i128,
  spent: Int = 0,
}

// What a stage has failed to protect. Unlike a plan's cost, this can be judged before the rest of
// the cash is spent.
data Unprotected {
  essential_stops: EssentialStops = EssentialStops {},
  cushion_used: Int = 0,
  missed: MissedDeadlines = MissedDeadlines {},
}

data EssentialStops { cost: Int = 0, weeks: Int = 0 }

data MissedDeadlines {
  broken_promises: Int = 0,  // Those from before the start aren't counted, as no plan keeps them.
  past_promise: i128 = 0,  // Amounts times days past their promised dates.
  overlong: i128 = 0,  // Amounts times days beyond the waiting limit, so the oldest weigh most.
}

Rank is Ordered
Unprotected is Ordered
EssentialStops is Ordered
MissedDeadlines is Ordered

pub type Draft {
  pub readonly policy: Policy,
  pub readonly items: List<Item>,
  pub readonly accounts: List<Account>,
  pub readonly stage: Stage = :essentials,
  // Safe cash is already below the stage's floor in the week before, so no earlier one can change.
  pub readonly first_open_week: Int = 0,
  // The lowest balance that each week can rely on. From any week on, the least of these is the
  // least safe cash.
  pub readonly spare: List<Int>,
  harm: Harm = Harm {},
  history: List<(Size, List<Int>)> = [],  // What to put back if an attempt is given up.
  attempts_open: Int = 0,
}

// Starts with nothing paid.
pub fn Draft.new(books: Books) -> Draft {
  policy = books.policy
  standings = List.filled(policy.weeks, Standing {})
  var draft = Draft {
    policy,
    items: [],
    accounts: books.suppliers.map(supplier => { Account { supplier, bills: [], standings } }),
    spare: spare_before_bills(books),
  }

  for at, bill in books.bills {
    owed = List.filled(policy.weeks, bill.amount.units)
    draft.items.push(Item { terms: Terms(books, bill), supplier: bill.supplier, owed })
    draft.accounts[bill.supplier].bills.push(at)
    for week, amount in owed { draft.count(at, week, 0, amount) }
  }

  for edit account in draft.accounts { account.bills.sort_by(at => books.bills[at].due) }
  draft.begin(:essentials)
  draft
}

// If the next week's safe cash is no higher, it already guards the later days, so a week answers
// only for its own. Otherwise an early discount would seem to use the cushion in every week before
// a payroll.
fn spare_before_bills(books: Books) -> List<Int> {
  expected = Forecast(books, [])
  var spare = List<Int>(), next: Money? = none
  for week in reverse 0..books.policy.weeks {
    today = books.policy.pay_day(week)
    forecast = expected.plus(cash.setbacks(books, today))
    safe_cash = forecast.lowest_from(today).balance
    lowest = if next == safe_cash { lowest_in(forecast, books.policy, week) } else { safe_cash }
    spare.push(lowest.units)
    next = safe_cash
  }

  spare.reversed()
}

fn lowest_in(forecast: Forecast, policy: Policy, week: Int) -> Money {
  days = policy.pay_day(week).through(policy.pay_day(week + 1))[..7]
  days.map(date => forecast.balance_on(date)).min() else panic("a week has days")
}

pub fn Draft.begin(edit self, stage: Stage) {
  @stage = stage
  floor = @floor()
  @first_open_week = if @spare.find_last_where(cents => cents < floor) is some(week) {
    week + 1
  } else {
    0
  }
}

pub fn Draft.floor(self) -> Int {
  if @stage is :essentials { 0 } else { @policy.cushion.units }
}

// The first week by which more is paid than the stage allows.
pub fn Draft.short_week(self) -> Int? {
  for week in @first_open_week..@policy.weeks {
    if @spare[week] < @floor() { return week }
  }

  none
}

pub fn Draft.essential_suppliers(self) -> List<Size> {
  List.filled_by(@accounts.size, at => Size(at)).filter(at => @accounts[at].supplier.is_essential)
}

pub fn Account.credit_left(self, week: Int) -> Int? { @standings[week].credit_left(@supplier) }
pub fn Account.is_stopped(self, week: Int) -> Bool { @standings[week].is_stopped(@supplier) }
pub fn Account.has_stop(self) -> Bool { @standings.any(standing => standing.is_stopped(@supplier)) }

// The cash that has gone to this bill by the end of a week's payment day.
pub fn Item.paid_by(self, week: Int) -> Int {
  if @owed[week] > 0 { return @terms.amount - @owed[week] }
  @terms.amount - @terms.discount_in(@settled_week())
}

// If the plan doesn't settle this bill, that's the week after its last.
pub fn Item.settled_week(self) -> Int { @owed.partition_point(cents => cents > 0) }

fn Draft.rank(self) -> Rank {
  Harm { essential_stops, missed, cost, stops, lateness } = @harm

  // Two plans for the same books differ in spare cash only by what they spend.
  spent = -@spare.sum()
  match @stage {
    :essentials => Rank {
      unprotected: Unprotected { essential_stops, cushion_used: @cushion_used() },
      spent_on_essentials: spent,
      missed,
      cost,
      lateness,
    }
    :remainder => Rank {
      unprotected: Unprotected { essential_stops, missed },
      cost,
      stops,
      lateness,
      spent,
    }
  }
}

fn Draft.cushion_used(self) -> Int { @spare.sum(cents => max(0, @policy.cushion.units - cents)) }

pub fn Draft.protects_all(self) -> Bool { @rank().unprotected == Unprotected {} }

// Compares two drafts of one stage.
pub fn Draft.protects_more(self, other: Draft) -> Bool {
  @rank().unprotected < other.rank().unprotected
}

// Makes a change, and keeps it only if the plan is then affordable and better.
pub fn Draft.attempt(edit self, change: fn(edit Draft)) -> Bool {
  before = @rank()
  @undo_unless(trial => {
    change(edit trial)
    trial.short_week() is none and trial.rank() < before
  })
}

// Makes a change, and keeps it only if the plan is then affordable and leaves more cash in the
// first week that differs, whatever it costs.
pub fn Draft.free_cash(edit self, change: fn(edit Draft)) {
  before = copy @spare
  _ = @undo_unless(trial => {
    change(edit trial)
    trial.short_week() is none and trial.spare > before
  })
}

// The cost that a change would avoid, for each cent that it ties up for a week. It isn't made.
pub fn Draft.yield_of(edit self, change: fn(edit Draft)) -> F64 {
  cost = @harm.cost
  spare = @spare.sum()
  var yield = 0.0
  _ = @undo_unless(trial => {
    change(edit trial)
    yield = F64(cost - trial.harm.cost) / F64(max(1, spare - trial.spare.sum()))
    false
  })

  yield
}

fn Draft.undo_unless(edit self, change: fn(edit Draft) -> Bool) -> Bool {
  mark = @history.size
  @attempts_open += 1
  is_kept = change(edit self)
  @attempts_open -= 1

  while not is_kept and @history.size > mark {
    (at, owed) = @history.pop() else panic("the history isn't empty")
    _ = @replace_owed(at, owed)
  }

  if @attempts_open == 0 { @history.clear() }
  is_kept
}

// Replaces a bill's payments, whether or not there's cash for them.
pub fn Draft.reschedule(edit self, at: Size, take owed: List<Int>) {
  // Once only the discount is left, the bill is settled.
  terms = @items[at].terms
  for week in @first_open_week..owed.size {
    if owed[week] <= terms.discount_in(week) or (week > 0 and owed[week - 1] == 0) {
      owed[week] = 0
    }
  }

  if owed == @items[at].owed { return }
  before = @replace_owed(at, owed)
  @history.push((at, before))
}

fn Draft.replace_owed(edit self, at: Size, take owed: List<Int>) -> List<Int> {
  for week in 0..owed.size {
    @spare[week] += @items[at].paid_by(week)
    before = @items[at].owed[week]
    if owed[week] != before { @count(at, week, before, owed[week]) }
  }

  before = replace(edit @items[at].owed, owed)
  for week in 0..before.size { @spare[week] -= @items[at].paid_by(week) }
  before
}

// Updates the totals for a change in what's owed on one bill in one week.
fn Draft.count(edit self, at: Size, week: Int, before: Int, after: Int) {
  terms = @items[at].terms
  if terms.is_promised_in(week) { @harm.missed.broken_promises += after.sign() - before.sign() }
  @harm.missed.past_promise += i128(after - before) * terms.days_past_promise(week)
  @harm.missed.overlong += i128(after - before) * terms.days_over_limit(week)
  @harm.lateness += i128(after - before) * terms.days_late(week)
  @harm.cost += terms.price_in_parts(week, after) - terms.price_in_parts(week, before)

  edit account = @accounts[@items[at].supplier]
  was_stopped = account.is_stopped(week)
  account.standings[week].change(terms, week, before, after)
  if account.is_stopped(week) == was_stopped { return }

  stops = if was_stopped { -1 } else { 1 }
  stop_cost = account.supplier.stop_cost.units * stops
  @harm.stops += stops
  @harm.cost += i128(stop_cost) * parts_per_cent
  if account.supplier.is_essential {
    @harm.essential_stops.weeks += stops
    @harm.essential_stops.cost += stop_cost
  }
}

// Lists the payments in order of date.
pub fn Draft.payments(self) -> List<Payment> {
  var payments = List<Payment>()
  for week in 0..@policy.weeks {
    for at, item in @items {
      cleared = (if week == 0 { item.terms.amount } else { item.owed[week - 1] }) - item.owed[week]
      if cleared == 0 { continue }
      discount = if item.owed[week] == 0 { item.terms.discount_in(week) } else { 0 }
      payments.push(Payment {
        bill: at,
        date: @policy.pay_day(week),
        amount: Money.units(cleared - discount),
        discount: Money.units(discount),
        is_optional: @stage is :remainder and week >= @first_open_week,
      })
    }
  }

  payments
}
