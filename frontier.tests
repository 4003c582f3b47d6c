type Small = Int where -8 <= it <= 8
data Offer { low: Small, high: Small, cost: Small }

fn frontier_of(offers: [Offer]) -> Frontier {
  var frontier = Frontier.empty()
  for offer in offers {
    if offer.low <= offer.high {
      frontier =
        frontier.or_cheaper(Frontier.flat(Range.between(offer.low, offer.high), offer.cost))
    }
  }

  frontier
}

fn cheapest(offers: [Offer], level: Int) -> Int? {
  offers.filter(offer => offer.low <= level <= offer.high).map(offer => Int(offer.cost)).min()
}

test "a dearer offer survives only where the cheaper one doesn't work" {
  frontier = frontier_of([Offer { low: 0, high: 8, cost: 5 }, Offer { low: 2, high: 4, cost: 1 }])
  expect frontier.steps.map(step => (step.from, step.cost))
    == [(0, some(5)), (2, some(1)), (5, some(5)), (9, none)]
}

test "a dominated offer leaves no trace" {
  best = Offer { low: 0, high: 8, cost: 1 }
  expect frontier_of([Offer { low: 2, high: 4, cost: 5 }, best]) == frontier_of([best])
}

test "each level costs what its cheapest offer does" (offers: List<Offer>) {
  frontier = frontier_of(offers)
  for level in -10..=10 { expect frontier.cost_at(level) == cheapest(offers, level) }
  expect frontier.serves_nothing() == offers.all(offer => offer.low > offer.high)
}

test "two branches cost their total, where both are served" (
  left: List<Offer>,
  right: List<Offer>,
) {
  both = frontier_of(left).with_branch(frontier_of(right))
  for level in -10..=10 {
    if cheapest(left, level) is some(a) and cheapest(right, level) is some(b) {
      expect both.cost_at(level) == a + b
    } else {
      expect both.cost_at(level) is none
    }
  }
}

test "a booster moves, trims and prices a frontier" (offers: List<Offer>, gain: Small) {
  before = frontier_of(offers).through(Range.between(-3, 4), gain, 100)
  for level in -10..=10 {
    expected = if -3 <= level <= 4 { cheapest(offers, level + gain) } else { none }
    expect before.cost_at(level) == expected.map(cost => cost + 100)
  }
}

test "one frontier undercuts another where it's cheaper or alone, and not on a tie" (
  left: List<Offer>,
  right: List<Offer>,
) {
  ranges = frontier_of(left).undercuts(frontier_of(right))
  for level in -10..=10 {
    expected =
      cheapest(left, level) is some(a) and a < (cheapest(right, level) else Int.max_value())
    expect ranges.any(range => range.has(level)) == expected
  }
}
