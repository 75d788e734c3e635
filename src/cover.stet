// Finds the whole bills that clear an amount for the least cash. Amounts are in cents.

// A bill that could be settled. It costs less than it clears if it has a discount.
pub data Offer { bill: Size, clears: Int, costs: Int }

// This is enough to try every choice among 10 bills. With more, it gives the best that it has seen.
const max_steps = 2048

// Returns the bills, largest first, or nothing if even all of them wouldn't clear the amount.
pub fn cheapest(take offers: List<Offer>, amount: Int) -> List<Size> {
  offers.sort_by(offer => (-offer.clears, offer.costs))
  var clears_from = List.filled(offers.size + 1, 0)
  for at, offer in reverse offers { clears_from[at] = clears_from[at + 1] + offer.clears }

  // Takes each bill in turn until they're enough, and then goes on without the last one taken.
  var taken = List<Size>(), next = 0, left = amount, cost = 0
  var best = List<Size>(), best_cost = Int.max_value()
  for _ in 0..max_steps + 2 * offers.size {
    if 0 < left <= clears_from[next] and cost < best_cost {
      taken.push(next)
      left -= offers[next].clears
      cost += offers[next].costs
      next += 1
      continue
    }

    if left <= 0 and cost < best_cost {
      best = taken
      best_cost = cost
    }

    last = taken.pop() else break
    left += offers[last].clears
    cost -= offers[last].costs

    // Another bill of the same amount would do no better in its place.
    next = offers.partition_point(offer => offer.clears >= offers[last].clears)
  }

  best.map(at => offers[at].bill)
}
