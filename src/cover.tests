import random

type FewBills = Int where 0 <= it <= 10

// Bills that are often equal. About half have a discount.
fn any_offers(edit rng: random.Rng, count: Int) -> List<Offer> {
  most = rng.between(1, 1000)
  List.filled_by(count, bill => {
    clears = rng.between(1, most)
    Offer { bill, clears, costs: if rng.chance(0.5) { clears } else { clears - clears / 10 } }
  })
}

// Tries every choice.
fn least_cost(offers: [Offer], amount: Int) -> Int? {
  if amount <= 0 { return 0 }
  first = try offers.first()
  with_it = least_cost(offers[1..], amount - first.clears).map(cost => cost + first.costs)
  [with_it, least_cost(offers[1..], amount)].filter_map(cost => cost).min()
}

test "among a few bills, no other choice clears the amount for less" (seed: u64, count: FewBills) {
  var rng = random.new(seed)
  offers = any_offers(edit rng, count)
  amount = rng.between(-1, offers.sum(offer => offer.clears) + 2)
  expect cheapest(offers, amount).sum(bill => offers[bill].costs)
    == (least_cost(offers, amount) else 0)
}

test "however many bills there are, those chosen clear the amount if any could" (seed: u64) {
  var rng = random.new(seed)
  offers = any_offers(edit rng, each(5, 50, 3000))
  amount = rng.between(0, offers.sum(offer => offer.clears))
  chosen = cheapest(offers, amount)
  expect Set.of(chosen).size == chosen.size
  expect chosen.sum(bill => offers[bill].clears) >= amount
}
